// The routes by which head office adds and removes people.
import error
import json { Json }
import server/account
import server/http { Body, Created, Later, Reply, Request, Response, Staff }
import server/members { Member }
import server/verbs { Verbs }
import ./access { Removal }
import ./codes { Code }
import ./state { database, Role, State }

pub fn add_routes(edit router: http.Router<Text>) {
  router.read("GET /people", list)

  // These may hold a password. `members.slow` gives them time to hash it, and marks them as
  // sensitive, so that they aren't kept for a repeat.
  router.with(members.slow, group => {
    group.write("POST /people", add)
    group.write("DELETE /people/:id", remove)
  })
}

type RoleName = head_office | buyer | manager

data NewPerson is Json {
  name: Text,
  password: Text,
  role: RoleName,
  store: Code?,
  your_password: account.Password?,
}

data Person is Json { id: Text, name: Text, role: RoleName, store: Text? = none }
data People is Json { people: List<Person> }

fn NewPerson.checked_role(self, state: State) -> Role {
  match (@role, @store) {
    (:head_office, none) => :head_office
    (:buyer, none) => :buyer
    (:manager, some(shop)) if state.shops.has(shop) => :manager(shop)
    (:manager, _) =>
      fail error.with_field(error.bad_request("a manager needs a known store"), "store")
    (_, some(_)) => fail error.with_field(error.bad_request("only a manager has a store"), "store")
  }
}

fn describe(member: Member, role: Role) -> Person {
  Member { id, name, .. } = member
  match role {
    :head_office => Person { id, name, role: :head_office }
    :buyer => Person { id, name, role: :buyer }
    :manager(store) => Person { id, name, role: :manager, store }
  }
}

fn list(_: Staff<Text>) -> People {
  everyone = database.members().list().items
  state = database.state()

  // Someone who was removed between those two reads has no role any more.
  people = everyone.filter_map(
    member => describe(member, try access.role_of(state, member.id, member.role))
  )
  People { people }
}

fn add(caller: Staff<Text>, request: Request, form: NewPerson) -> Response {
  access.confirm_owner(request, caller, form.your_password)
  password = members.hash_password(form.password, database)
  database.write(request, caller, (state, tx) => {
    role = form.checked_role(state)
    member = members.add_account(edit tx, form.name, password, database).to_member()
    if role is :head_office {
      members.set_role(
        edit tx,
        member.id,
        access.head_office_role,
        members.allowed_by_app(),
        database,
      )
    } else {
      state.roles.insert(member.id, role)
    }

    Created(describe(member, role)).respond()
  })
}

// Anyone at head office may remove anyone but themselves, so one of them is always left.
fn remove(
  caller: Staff<Text>,
  request: Request,
  id: Str,
  body: Body,
  form: Later<Removal>,
) -> Response {
  access.confirm_owner(request, caller, access.password_in(body, form))
  database.write(request, caller, (state, tx) => {
    if id == tx.user_id {
      fail error.conflict("you can't remove yourself", code: "own_account")
    }

    members.remove_account(edit tx, id, members.allowed_by_app(), database)
    state.roles.remove(id)
    http.empty(204)
  })
}
