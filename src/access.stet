// Who may do what. Handlers don't test the caller themselves.
import error
import server/api_keys
import server/http
import server/saved_state { Tx }
import ./codes { Code }
import ./state { Role, State }

// Head office is the server library's staff, so its routes take a `Staff` caller.
pub const head_office_role = 1

pub fn role_of(state: State, member_id: Str, library_role: Int) -> Role? {
  if library_role >= head_office_role { :head_office } else { state.roles.get(member_id) }
}

// A person who is signed in. Only this module can make one.
pub check Viewer { role: Role }

pub fn viewer_for(state: State, caller: http.SignedIn<Text>) -> Viewer {
  claim if succeeds and caller.role < head_office_role { state.roles.row(caller.id) == result.role }

  Viewer { role: role_of(state, caller.id, caller.role) else fail error.forbidden() }
}

pub fn Viewer.may_see(self, shop: Str) -> Bool {
  match @role {
    :head_office | :buyer => true
    :manager(own) => own == shop
  }
}

// Permission to read one store's receipts.
pub check ShopAccess { pub readonly shop: Text }

// Another manager's store gets 404, as if it didn't exist.
pub fn Viewer.open_shop(self, state: State, shop: Str) -> ShopAccess {
  // A manager can open their own store and no other.
  claim if succeeds and @role is :manager(own) { result.shop == own }

  if not (@may_see(shop) and state.shops.has(shop)) { fail error.not_found() }
  ShopAccess { shop }
}

pub type RegionAccess { pub readonly name: Text, pub readonly shops: List<ShopAccess> }

// The regions that are `wanted`, or all of them if none is, in order of name. Managers are refused.
pub fn Viewer.open_regions(self, state: State, wanted: [Code]) -> List<RegionAccess> {
  claim if @role is :manager(_) { fails }

  if @role is :manager(_) { fail error.forbidden() }

  shops = state.shops.all().to_list()
  known = codes.without_repeats(shops.map(((_, shop)) => shop.region)).sorted()
  if not wanted.all(name => known.has(name)) {
    fail error.with_field(error.bad_request("no store is in that region"), "region")
  }

  known.filter(name => wanted.is_empty() or wanted.has(name)).map(name => {
    own = shops.filter(((_, shop)) => shop.region == name)
    RegionAccess { name, shops: own.map(((code, _)) => ShopAccess { shop: code }) }
  })
}

// Shows that the caller is one of this store's registers.
pub check AtRegister { pub readonly shop: Text }

pub fn register_for(tx: Tx, caller: http.SignedIn<Text>) -> AtRegister {
  AtRegister { shop: api_keys.team_of(tx.members, caller) else fail error.forbidden() }
}
