// These tests run the real server on a simulated network, disk and clock.
import json
import tasks
import server/access_test { Customer }
import server/request_search
import server/scenarios { TestClient, anonymous, as_user }

with scenarios

fn with_server(scene: fn()) {
  scenarios.run(main, settings: ["ADMIN_NAME=office", "ADMIN_PASSWORD=office password"], scene)
}

fn log_in(name: Str) -> TestClient {
  as_user(name)
    .with_login(anonymous().post("/login", "name={name}&password={name}+password", :form))
}

// Adds a person, and returns their id. `role` is the JSON fields that say what they do.
fn add_person(office: TestClient, name: Str, role: Str) -> Text {
  office.post("/people", `{"name":"` + name + `","password":"` + name + ` password",` + role + "}")
    .text_at("id")
}

fn manager_of(store: Str) -> Text { `"role":"manager","store":"` + store + `"` }

fn add_store(office: TestClient, store: Str, region: Str) {
  expect office.put("/stores/{store}", json.object().put("region", region).finish()).status() == 200
}

test "head office puts a store in a region" {
  with_server(() => {
    office = log_in("office")
    expect office.put("/stores/leeds", `{"region":"north"}`).text_at("region") == "north"
    expect office.put("/stores/leeds", `{"region":""}`).status() == 400
    expect anonymous().put("/stores/leeds", `{"region":"south"}`).status() == 401
  })
}

test "a manager sees their own store, and a buyer sees them all" {
  with_server(() => {
    office = log_in("office")
    for store in ["leeds", "york"] { add_store(office, store, "north") }
    _ = add_person(office, "mia", manager_of("york"))
    _ = add_person(office, "ben", `"role":"buyer"`)
    expect log_in("mia").get("/stores").body == `{"stores":[{"store":"york","region":"north"}]}`
    expect log_in("ben").get("/stores").int_at("stores.size") == 2
    expect log_in("ben").put("/stores/york", `{"region":"south"}`).status() == 403
    expect office.get("/people").text_at("people.1.store") == "york"
  })
}

test "a manager needs a store that exists, and nobody else has one" {
  with_server(() => {
    office = log_in("office")
    add_store(office, "york", "north")
    for role in [
      `"role":"manager"`,
      `"role":"manager","store":"hull"`,
      `"role":"buyer","store":"york"`,
    ] {
      reply = office.post("/people", `{"name":"mia","password":"mia password",` + role + "}")
      expect reply.status() == 400 and reply.text_at("field") == "store"
    }
  })
}

test "a person changes their password" {
  with_server(() => {
    reply = log_in("office")
      .post("/password", `{"password":"office password","new_password":"a better one"}`)
    expect as_user("office").with_login(reply).get("/people").status() == 200
    expect anonymous().post("/login", "name=office&password=office+password", :form).status() == 401
    expect anonymous().post("/login", "name=office&password=a+better+one", :form).status() == 200
  })
}

test "head office can't remove its last member, even when two remove each other" {
  with_server(() => {
    office = log_in("office")
    office_id = office.get("/people").text_at("people.0.id")
    expect office.delete("/people/{office_id}").status() == 409

    hal_id = add_person(office, "hal", `"role":"head_office"`)
    removals = [(office, hal_id), (log_in("hal"), office_id)]
    statuses = simulate(
      only: [],
      () => tasks.map_index(2, i => removals[i].0.delete("/people/{removals[i].1}").status()),
    )
    expect statuses.count(status => status == 204) == 1
  })
}

// To the next two tests a customer is one store, and head office and the buyers are staff. They
// find each route by themselves. If one of them can't make a request work, send that route one
// here.
fn set_up_store(name: Str) -> Customer {
  office = log_in("office")
  add_store(office, name, "north")
  _ = add_person(office, name, manager_of(name))
  _ = add_person(office, "{name}-buyer", `"role":"buyer"`)
  leaver_id = add_person(office, "{name}-leaver", manager_of(name))
  buyer = log_in("{name}-buyer")
  Customer {
    people: [log_in(name)],
    staff: [office, buyer],
    staff_only: ["/people/*", "PUT /stores/:store"],
    refused: [(buyer, "POST PUT DELETE /* except /login /logout /password")],
    leavers: [(log_in("{name}-leaver"), office.new_request("DELETE", "/people/{leaver_id}", ""))],
  }
}

test "each route keeps stores apart" {
  set_time_limit(5m)
  access_test.run(with_server, set_up_store)
}

test "no sequence of requests breaks a rule" (seed: request_search.Seed) {
  request_search.run(with_server, seed, set_up_store)
}
