// Changing a password, and the requests for which an old session has to give one.
import server/scenarios { TestClient, anonymous, as_user, wait }
import ./helpers { add_person, add_store, log_in, open_store, receipt, with_server }

with scenarios

// Adds a buyer, and a store with a register. Returns them, and the paths that remove them.
fn add_callers(office: TestClient, name: Str) -> (TestClient, TestClient, List<Text>) {
  person_id = add_person(office, name, `"role":"buyer"`)
  register = open_store(office, name)
  key_id = office.get("/stores/{name}/registers").text_at("registers.0.id")
  (log_in(name), register, ["/people/{person_id}", "/stores/{name}/registers/{key_id}"])
}

test "a person changes their password" {
  with_server(() => {
    reply = log_in("office")
      .post("/password", `{"password":"office password","new_password":"a better one"}`)
    expect as_user("office").with_login(reply).get("/people").status() == 200
    expect anonymous().post("/login", "name=office&password=office+password", :form).status() == 401
    expect anonymous().post("/login", "name=office&password=a+better+one", :form).status() == 200
  })
}

test "over ten minutes after logging in, adding a person needs the caller's password" {
  with_server(() => {
    office = log_in("office")
    add_store(office, "york", "north")
    wait(9m)
    _ = add_person(office, "ben", `"role":"buyer"`)
    wait(2m)
    _ = log_in("office")  // The owner's new session doesn't vouch for the old one.

    for at, role in [`"role":"buyer"`, `"role":"head_office"`, `"role":"manager","store":"york"`] {
      listed = office.get("/people").body
      form = `{"name":"eve` + "{at}" + `","password":"eve password",` + role
      for refused in ["", `,"your_password":null`, `,"your_password":"eve password"`] {
        expect office.post("/people", form + refused + "}").status() == 403
        expect office.get("/people").body == listed
      }

      expect office.post("/people", form + `,"your_password":"office password"}`).status() == 201
      expect anonymous().post("/login", "name=eve{at}&password=eve+password", :form).status() == 200
    }
  })
}

test "adding a person is refused just as making a register's key is" {
  (age, password) = (each(0m, 11m), each("null", `""`, `"a guess"`))
  with_server(() => {
    office = log_in("office")
    add_store(office, "york", "north")
    wait(age)
    key = office.post("/stores/york/registers", `{"label":"front","password":` + password + "}")
    form = `{"name":"eve","password":"eve password","role":"buyer","your_password":` + password
    person = office.post("/people", form + "}")
    expect person.status() == key.status()
    if key.status() != 201 { expect person.body == key.body }
  })
}

test "over ten minutes after logging in, removing a person or a key needs the caller's password" {
  with_server(() => {
    office = log_in("office")
    (_, _, first_paths) = add_callers(office, "hull")
    (buyer, register, paths) = add_callers(office, "york")
    wait(9m)
    for path in first_paths { expect office.delete(path).status() == 204 }
    wait(2m)
    _ = log_in("office")  // The owner's new session doesn't vouch for the old one.

    for path in paths {
      for body in ["", "\{}", `{"your_password":"york password"}`] {
        reply = office.call("DELETE", path, body)
        expect reply.status() == 403 and reply.text_at("error") == "bad_password"
      }
    }

    expect buyer.get("/pairings").status() == 200
    expect register.post("/receipts", receipt("1", "hay")).status() == 201
    for path in paths {
      expect office.call("DELETE", path, `{"your_password":"office password"}`).status() == 204
    }

    expect buyer.get("/pairings").status() == 401
    expect register.post("/receipts", receipt("2", "hay")).status() == 401
  })
}

test "removing a person or a key is refused just as adding a person is" {
  (age, password) = (each(0m, 11m), each("null", `""`, `"a guess"`, "7"))
  with_server(() => {
    office = log_in("office")
    (_, _, paths) = add_callers(office, "york")
    wait(age)
    field = `"your_password":` + password + "}"
    added =
      office.post("/people", `{"name":"eve","password":"eve password","role":"buyer",` + field)
    for path in paths {
      removed = office.call("DELETE", path, "\{" + field)
      if added.status() == 201 {
        expect removed.status() == 204
      } else {
        expect removed.status() == added.status() and removed.body == added.body
      }
    }
  })
}

test "an old session is asked for its password before a removal gets 404 or 409" {
  with_server(() => {
    office = log_in("office")
    add_store(office, "york", "north")
    refusals = [
      ("/people/nobody", 404, "not_found"),
      ("/stores/york/registers/nothing", 404, "not_found"),
      ("/people/{office.get("/people").text_at("people.0.id")}", 409, "own_account"),
    ]

    for (path, status, code) in refusals {
      reply = office.delete(path)
      expect reply.status() == status and reply.text_at("error") == code
    }

    wait(11m)
    for (path, status, code) in refusals {
      reply = office.delete(path)
      expect reply.status() == 403 and reply.text_at("error") == "bad_password"
      confirmed = office.call("DELETE", path, `{"your_password":"office password"}`)
      expect confirmed.status() == status and confirmed.text_at("error") == code
    }
  })
}

test "a removal may hold a password, so it isn't kept for a repeat" {
  with_server(() => {
    office = log_in("office")
    (_, _, paths) = add_callers(office, "york")
    for at, path in paths {
      keyed = office.with_header("idempotency-key", "removal-{at}")
      expect keyed.delete(path).status() == 204
      expect keyed.delete(path).text_at("error") == "already_done"
    }
  })
}
