// Who may do what. Handlers don't test the caller themselves.
import error
import server/api_keys
import server/http
import server/saved_state { Tx }
import ./state { Role, State }

// Head office is the server library's staff, so its routes take a `Staff` caller.
pub const head_office_role = 1

pub fn role_of(state: State, member_id: Str, library_role: Int) -> Role? {
  if library_role >= head_office_role { :head_office } else { state.roles.get(member_id) }
}

// A person who is signed in. Only this module can make one.
pub check Viewer { role: Role }

pub fn viewer_for(state: State, caller: http.SignedIn<Text>) -> Viewer {
  Viewer { role: role_of(state, caller.id, caller.role) else fail error.forbidden() }
}

pub fn Viewer.may_see(self, shop: Str) -> Bool {
  match @role {
    :head_office | :buyer => true
    :manager(own) => own == shop
  }
}

// Permission to read one store's receipts.
pub check ShopAccess { pub readonly shop: Text }

// Another manager's store gets 404, as if it didn't exist.
pub fn Viewer.open_shop(self, state: State, shop: Str) -> ShopAccess {
  if not (@may_see(shop) and state.shops.has(shop)) { fail error.not_found() }
  ShopAccess { shop }
}

// Shows that the caller is one of this store's registers.
pub check AtRegister { pub readonly shop: Text }

pub fn register_for(tx: Tx, caller: http.SignedIn<Text>) -> AtRegister {
  AtRegister { shop: api_keys.team_of(tx.members, caller) else fail error.forbidden() }
}
