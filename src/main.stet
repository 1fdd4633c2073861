// Bought Together Counts: finds the products that a pet supply chain's customers buy together.
// NOTES.md lists the rules that must always hold, and README.md says how each one is checked.
import cores
import settings
import system
import server/api_keys
import server/auth
import server/config
import server/http
import server/members
import server/saved_state
import ./access
import ./accounts
import ./families
import ./ledger
import ./people
import ./privacy
import ./promotions
import ./registers
import ./reports
import ./reports/gathering
import ./sales
import ./shops
import ./state { database }

// Receipts are only read through the functions that privacy.stet has proofs for.
claim never uses ledger.Ledger.receipt except [sales.receipt_reply]

claim never uses ledger.Ledger.receipts_between except [
  gathering.shop_report,
  gathering.chain_report,
  gathering.region_comparison,
]

// A session that's over ten minutes old can't add or remove a person or a register's key without
// its owner's password.
claim before members.add_account inside people.add { members.confirm_caller returned _ }
claim before members.remove_account inside people.remove { members.confirm_caller returned _ }

claim before api_keys.revoke inside registers.revoke, api_keys.create {
  members.confirm_caller returned _
}

claim before members.confirm_caller(grace: grace) { grace <= 10m }
claim before api_keys.create(password_grace: grace) { grace <= 10m }

// These are the library's other ways to add or remove a key.
claim never uses api_keys.add except [api_keys.create]
claim never uses api_keys.revoke_team_keys

fn add_routes(edit router: http.Router<Text>) {
  accounts.add_routes(edit router)
  families.add_routes(edit router)
  people.add_routes(edit router)
  promotions.add_routes(edit router)
  registers.add_routes(edit router)
  reports.add_routes(edit router)
  sales.add_routes(edit router)
  shops.add_routes(edit router)
  router.health("/healthz", () => true)
}

fn sign_in(request: http.SignInRequest) -> auth.SignIn<Text> {
  members.identify_caller(request, database.members())
}

fn main() {
  system.private_file_modes()  // so that this machine's other users can't read what it saves
  host = settings.host("HOST") else "127.0.0.1"
  port = settings.port("PORT") else 8080
  http_config = http.Config {
    max_body: 65_536,
    staff_role: access.head_office_role,
    logged_params: ["store", "id"],
  }

  // Check the settings first, since opening the data may upgrade it, and that can't be undone.
  http_config.validate(host)
  with saved_state.Store = database.open() {
    members.add_admin_from_env("ADMIN_NAME", "ADMIN_PASSWORD", database, access.head_office_role)
    cores.each(config.core_count(port), _ => {
      http.serve(
        host,
        port,
        http_config,
        sign_in,
        http.coded_errors,
        add_routes,
        store: database.upkeep(),
      )
    })
  }
}
