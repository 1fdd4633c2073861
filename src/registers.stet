// The routes by which head office gives a store's registers their keys, and takes them back. A key
// belongs to the store, so it goes on working when the person who made it leaves.
import error
import json { Json }
import server/account
import server/api_keys
import server/http { Body, Created, Later, Reply, Request, Response, SignedIn, Staff }
import server/members
import server/verbs { Verbs }
import ./access { Removal }
import ./codes { Code }
import ./state { database }

pub fn add_routes(edit router: http.Router<Text>) {
  router.read("GET /stores/:store/registers", list)
  router.with(members.slow, group => {
    group.write("POST /stores/:store/registers", add)
    group.write("DELETE /stores/:store/registers/:id", revoke)
  })
}

data NewRegister is Json { label: Code, password: account.Password? }
data Register is Json { id: Text, label: Text }
data Registers is Json { registers: List<Register> }

fn list(_: Staff<Text>, store: Code) -> Registers {
  if not database.state().shops.has(store) { fail error.not_found() }
  keys = api_keys.list(database.members(), :team(store))
  Registers { registers: keys.map(key => Register { id: key.id, label: key.label }) }
}

// The library adds the key's text to the reply, as "key".
fn add(caller: Staff<Text>, request: Request, store: Code, form: NewRegister) -> Response {
  api_keys.create(
    request,
    http.caller_of_staff(caller),
    form.password,
    form.label,
    database,
    password_grace: access.password_grace,
    (state, _, key) => {
      if not state.shops.has(store) { fail error.not_found() }
      Created(Register { id: key.id, label: key.label }).respond()
    },
    rights: :team(store),
  )
}

fn revoke(
  caller: Staff<Text>,
  request: Request,
  store: Code,
  id: Str,
  body: Body,
  form: Later<Removal>,
) -> Response {
  access.confirm_owner(request, caller, access.password_in(body, form))
  database.write(request, caller, (_, tx) => {
    api_keys.revoke(edit tx, :team(store), id)
    http.empty(204)
  })
}
