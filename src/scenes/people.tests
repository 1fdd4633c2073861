// Stores, the people who work for the chain, and registers' keys.
import tasks
import server/scenarios { anonymous, wait }
import ./helpers {
  add_person, add_register, add_store, log_in, manager_of, open_store, receipt, with_server,
}

with scenarios

test "head office puts a store in a region" {
  with_server(() => {
    office = log_in("office")
    expect office.put("/stores/leeds", `{"region":"north"}`).text_at("region") == "north"
    expect office.put("/stores/leeds", `{"region":""}`).status() == 400
    expect anonymous().put("/stores/leeds", `{"region":"south"}`).status() == 401
  })
}

test "a manager sees their own store, and a buyer sees them all" {
  with_server(() => {
    office = log_in("office")
    for store in ["leeds", "york"] { add_store(office, store, "north") }
    _ = add_person(office, "mia", manager_of("york"))
    _ = add_person(office, "ben", `"role":"buyer"`)
    expect log_in("mia").get("/stores").body == `{"stores":[{"store":"york","region":"north"}]}`
    expect log_in("ben").get("/stores").int_at("stores.size") == 2
    expect log_in("ben").put("/stores/york", `{"region":"south"}`).status() == 403
    expect office.get("/people").text_at("people.1.store") == "york"
  })
}

test "a manager needs a store that exists, and nobody else has one" {
  with_server(() => {
    office = log_in("office")
    add_store(office, "york", "north")
    for role in [
      `"role":"manager"`,
      `"role":"manager","store":"hull"`,
      `"role":"buyer","store":"york"`,
    ] {
      reply = office.post("/people", `{"name":"mia","password":"mia password",` + role + "}")
      expect reply.status() == 400 and reply.text_at("field") == "store"
    }
  })
}

// The test of every route, in main.tests, can't try this, since it's the route that makes its
// people.
test "only head office adds people" {
  with_server(() => {
    office = log_in("office")
    add_store(office, "york", "north")
    _ = add_person(office, "mia", manager_of("york"))
    _ = add_person(office, "ben", `"role":"buyer"`)
    form = `{"name":"eve","password":"eve password","role":"buyer"}`
    expect log_in("mia").post("/people", form).status() == 403
    expect log_in("ben").post("/people", form).status() == 403
    expect add_register(office, "york").post("/people", form).status() == 401
    expect office.post("/people", form).status() == 201
  })
}

test "head office can't remove its last member, even when two remove each other" {
  with_server(() => {
    office = log_in("office")
    office_id = office.get("/people").text_at("people.0.id")
    expect office.delete("/people/{office_id}").status() == 409

    hal_id = add_person(office, "hal", `"role":"head_office"`)
    removals = [(office, hal_id), (log_in("hal"), office_id)]
    statuses = simulate(
      only: [],
      () => tasks.map_index(2, i => removals[i].0.delete("/people/{removals[i].1}").status()),
    )
    expect statuses.count(status => status == 204) == 1
  })
}

test "head office issues, lists and revokes a register's key" {
  with_server(() => {
    office = log_in("office")
    for store in ["leeds", "york"] { add_store(office, store, "north") }
    expect office.post("/stores/hull/registers", `{"label":"front"}`).status() == 404
    expect add_register(office, "york").get("/stores").status() == 401  // It isn't a person.

    id = office.get("/stores/york/registers").text_at("registers.0.id")
    expect office.delete("/stores/leeds/registers/{id}").status() == 404
    expect office.delete("/stores/york/registers/{id}").status() == 204
    expect office.get("/stores/york/registers").int_at("registers.size") == 0

    wait(1h)
    expect office.post("/stores/york/registers", `{"label":"back"}`).status() == 403
    with_password = `{"label":"back","password":"office password"}`
    expect office.post("/stores/york/registers", with_password).status() == 201
  })
}

test "a register's key outlasts the person who made it" {
  with_server(() => {
    office = log_in("office")
    hal_id = add_person(office, "hal", `"role":"head_office"`)
    york = open_store(log_in("hal"), "york")
    expect office.delete("/people/{hal_id}").status() == 204
    expect york.post("/receipts", receipt("1", "hay")).status() == 201
  })
}
