// Who may do what. Handlers don't test the caller themselves.
import error
import server/http
import ./state { Role, State }

// Head office is the server library's staff, so its routes take a `Staff` caller.
pub const head_office_role = 1

pub fn role_of(state: State, member_id: Str, library_role: Int) -> Role? {
  if library_role >= head_office_role { :head_office } else { state.roles.get(member_id) }
}

// A person who is signed in. Only this module can make one.
pub check Viewer { role: Role }

pub fn viewer_for(state: State, caller: http.SignedIn<Text>) -> Viewer {
  Viewer { role: role_of(state, caller.id, caller.role) else fail error.forbidden() }
}

pub fn Viewer.may_see(self, shop: Str) -> Bool {
  match @role {
    :head_office | :buyer => true
    :manager(own) => own == shop
  }
}
