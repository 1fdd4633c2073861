// These tests run the real server on a simulated network, disk and clock.
import json
import sim
import tasks
import server/access_test { Customer }
import server/request_search
import server/scenarios { Reply, TestClient, anonymous, as_user, wait }
import server/two_worlds

with scenarios

fn with_server(scene: fn()) {
  scenarios.run(main, settings: ["ADMIN_NAME=office", "ADMIN_PASSWORD=office password"], scene)
}

fn log_in(name: Str) -> TestClient {
  as_user(name)
    .with_login(anonymous().post("/login", "name={name}&password={name}+password", :form))
}

// Adds a person, and returns their id. `role` is the JSON fields that say what they do.
fn add_person(office: TestClient, name: Str, role: Str) -> Text {
  office.post("/people", `{"name":"` + name + `","password":"` + name + ` password",` + role + "}")
    .text_at("id")
}

fn manager_of(store: Str) -> Text { `"role":"manager","store":"` + store + `"` }

fn add_store(office: TestClient, store: Str, region: Str) {
  expect office.put("/stores/{store}", json.object().put("region", region).finish()).status() == 200
}

fn add_register(office: TestClient, store: Str) -> TestClient {
  reply = office.post("/stores/{store}/registers", `{"label":"front"}`)
  as_user("{store}-register").with_login(reply, token_at: "key")
}

// A store that's ready to trade. Returns its register.
fn open_store(office: TestClient, store: Str, region: Str = "north") -> TestClient {
  add_store(office, store, region)
  add_register(office, store)
}

// Writes "kibble bowl:2" as the items of a receipt or a return: one kibble and two bowls.
fn items(words: Str) -> Text {
  lines = words.words().map(word => {
    (product, quantity) = word.cut(':')
    `{"product":"` + product + `","quantity":` + (quantity else "1") + "}"
  })

  "[{lines.join(",")}]"
}

fn receipt(id: Str, words: Str, date: Str = "2027-01-04") -> Text {
  `{"id":"` + id + `","date":"` + date + `","items":` + items(words) + "}"
}

fn batch(receipts: [Text]) -> Text { `{"receipts":[` + receipts.join(",") + "]}" }

fn return_of(id: Str, receipt_id: Str, words: Str) -> Text {
  `{"id":"` + id + `","receipt":"` + receipt_id + `","items":` + items(words) + "}"
}

fn put_family(office: TestClient, id: Str, words: Str) -> Reply {
  office.put("/families/{id}", json.object().put("products", words.words().list()).finish())
}

// With no words, the promotion is storewide.
fn put_promotion(
  office: TestClient,
  id: Str,
  first_day: Str,
  last_day: Str,
  words: Str = "",
) -> Reply {
  days = json.object().put("first_day", first_day).put("last_day", last_day)
  form = if words == "" { days } else { days.put("products", words.words().list()) }
  office.put("/promotions/{id}", form.finish())
}

// The products that bring the `i`th receipt of these items up to `size`. They're on no other.
fn fillers(words: Str, i: Int, size: Int) -> List<Text> {
  name = words.replace(" ", "").replace(":", "")
  List.filled_by(max(size - words.words().count(), 0), n => "{name}-{i}-{n}")
}

// Posts receipts with these items, and two of each filler that it takes to reach `size` products.
// Their ids are the date, the items and a number from 0.
fn sell(register: TestClient, times: Int, words: Str, date: Str = "2027-01-04", size: Int = 0) {
  receipts = List.filled_by(times, i => {
    filling = fillers(words, i, size).map(product => " {product}:2").join("")
    receipt("{date} {words} {i}", "{words}{filling}", date)
  })

  expect register.post("/receipts/batch", batch(receipts)).int_at("recorded") == times
}

// The members of a report's pairing, with each family in brackets.
fn members_at(report: Reply, at: Int) -> List<Text> {
  shown = json.decode<ShownCodes>(report.json_at("pairings.{at}"))
  shown.families.map(id => "[{id}]") + shown.products
}

data ShownCodes is json.Json { families: List<Text> = [], products: List<Text> }

// A report's pairings, each as in "collar+lead 5 survives".
fn summary(report: Reply) -> List<Text> {
  List.filled_by(report.int_at("pairings.size"), i => {
    name = members_at(report, i).join("+")
    "{name} {report.int_at("pairings.{i}.all_weeks.together")} {report.text_at("pairings.{i}.verdict")}"
  })
}

// What a report says of one pairing, or a comparison says of it in one region. That's its verdict,
// and then `receipts`, `together`, `expected` and `lift`, in all weeks and in ordinary ones.
fn finding(report: Reply, words: Str, region: Int? = none) -> Text {
  listed = List.filled_by(report.int_at("pairings.size"), i => members_at(report, i).join(" "))
  var path = "pairings.{listed.find(words) else return "not listed"}"
  if region is some(at) { path += ".regions.{at}" }
  figures = ["all_weeks", "ordinary_weeks"].map(weeks => {
    ["receipts", "together", "expected", "lift"]
      .map(name => report.json_at("{path}.{weeks}.{name}"))
      .join(" ")
  })

  "{report.text_at("{path}.verdict")}: {figures.join(", ")}"
}

test "head office puts a store in a region" {
  with_server(() => {
    office = log_in("office")
    expect office.put("/stores/leeds", `{"region":"north"}`).text_at("region") == "north"
    expect office.put("/stores/leeds", `{"region":""}`).status() == 400
    expect anonymous().put("/stores/leeds", `{"region":"south"}`).status() == 401
  })
}

test "a manager sees their own store, and a buyer sees them all" {
  with_server(() => {
    office = log_in("office")
    for store in ["leeds", "york"] { add_store(office, store, "north") }
    _ = add_person(office, "mia", manager_of("york"))
    _ = add_person(office, "ben", `"role":"buyer"`)
    expect log_in("mia").get("/stores").body == `{"stores":[{"store":"york","region":"north"}]}`
    expect log_in("ben").get("/stores").int_at("stores.size") == 2
    expect log_in("ben").put("/stores/york", `{"region":"south"}`).status() == 403
    expect office.get("/people").text_at("people.1.store") == "york"
  })
}

test "a manager needs a store that exists, and nobody else has one" {
  with_server(() => {
    office = log_in("office")
    add_store(office, "york", "north")
    for role in [
      `"role":"manager"`,
      `"role":"manager","store":"hull"`,
      `"role":"buyer","store":"york"`,
    ] {
      reply = office.post("/people", `{"name":"mia","password":"mia password",` + role + "}")
      expect reply.status() == 400 and reply.text_at("field") == "store"
    }
  })
}

// The test of every route, in main.tests, can't try this, since it's the route that makes its
// people.
test "only head office adds people" {
  with_server(() => {
    office = log_in("office")
    add_store(office, "york", "north")
    _ = add_person(office, "mia", manager_of("york"))
    _ = add_person(office, "ben", `"role":"buyer"`)
    form = `{"name":"eve","password":"eve password","role":"buyer"}`
    expect log_in("mia").post("/people", form).status() == 403
    expect log_in("ben").post("/people", form).status() == 403
    expect add_register(office, "york").post("/people", form).status() == 401
    expect office.post("/people", form).status() == 201
  })
}

test "over ten minutes after logging in, adding a person needs the caller's password" {
  with_server(() => {
    office = log_in("office")
    add_store(office, "york", "north")
    wait(9m)
    _ = add_person(office, "ben", `"role":"buyer"`)
    wait(2m)
    _ = log_in("office")  // The owner's new session doesn't vouch for the old one.

    for at, role in [`"role":"buyer"`, `"role":"head_office"`, `"role":"manager","store":"york"`] {
      listed = office.get("/people").body
      form = `{"name":"eve` + "{at}" + `","password":"eve password",` + role
      for refused in ["", `,"your_password":null`, `,"your_password":"eve password"`] {
        expect office.post("/people", form + refused + "}").status() == 403
        expect office.get("/people").body == listed
      }

      expect office.post("/people", form + `,"your_password":"office password"}`).status() == 201
      expect anonymous().post("/login", "name=eve{at}&password=eve+password", :form).status() == 200
    }
  })
}

test "adding a person is refused just as making a register's key is" {
  (age, password) = (each(0m, 11m), each("null", `""`, `"a guess"`))
  with_server(() => {
    office = log_in("office")
    add_store(office, "york", "north")
    wait(age)
    key = office.post("/stores/york/registers", `{"label":"front","password":` + password + "}")
    form = `{"name":"eve","password":"eve password","role":"buyer","your_password":` + password
    person = office.post("/people", form + "}")
    expect person.status() == key.status()
    if key.status() != 201 { expect person.body == key.body }
  })
}

// Adds a buyer, and a store with a register. Returns them, and the paths that remove them.
fn add_callers(office: TestClient, name: Str) -> (TestClient, TestClient, List<Text>) {
  person_id = add_person(office, name, `"role":"buyer"`)
  register = open_store(office, name)
  key_id = office.get("/stores/{name}/registers").text_at("registers.0.id")
  (log_in(name), register, ["/people/{person_id}", "/stores/{name}/registers/{key_id}"])
}

test "over ten minutes after logging in, removing a person or a key needs the caller's password" {
  with_server(() => {
    office = log_in("office")
    (_, _, first_paths) = add_callers(office, "hull")
    (buyer, register, paths) = add_callers(office, "york")
    wait(9m)
    for path in first_paths { expect office.delete(path).status() == 204 }
    wait(2m)
    _ = log_in("office")  // The owner's new session doesn't vouch for the old one.

    for path in paths {
      for body in ["", "\{}", `{"your_password":"york password"}`] {
        reply = office.call("DELETE", path, body)
        expect reply.status() == 403 and reply.text_at("error") == "bad_password"
      }
    }

    expect buyer.get("/pairings").status() == 200
    expect register.post("/receipts", receipt("1", "hay")).status() == 201
    for path in paths {
      expect office.call("DELETE", path, `{"your_password":"office password"}`).status() == 204
    }

    expect buyer.get("/pairings").status() == 401
    expect register.post("/receipts", receipt("2", "hay")).status() == 401
  })
}

test "removing a person or a key is refused just as adding a person is" {
  (age, password) = (each(0m, 11m), each("null", `""`, `"a guess"`, "7"))
  with_server(() => {
    office = log_in("office")
    (_, _, paths) = add_callers(office, "york")
    wait(age)
    field = `"your_password":` + password + "}"
    added =
      office.post("/people", `{"name":"eve","password":"eve password","role":"buyer",` + field)
    for path in paths {
      removed = office.call("DELETE", path, "\{" + field)
      if added.status() == 201 {
        expect removed.status() == 204
      } else {
        expect removed.status() == added.status() and removed.body == added.body
      }
    }
  })
}

test "a removal may hold a password, so it isn't kept for a repeat" {
  with_server(() => {
    office = log_in("office")
    (_, _, paths) = add_callers(office, "york")
    for at, path in paths {
      keyed = office.with_header("idempotency-key", "removal-{at}")
      expect keyed.delete(path).status() == 204
      expect keyed.delete(path).text_at("error") == "already_done"
    }
  })
}

test "a person changes their password" {
  with_server(() => {
    reply = log_in("office")
      .post("/password", `{"password":"office password","new_password":"a better one"}`)
    expect as_user("office").with_login(reply).get("/people").status() == 200
    expect anonymous().post("/login", "name=office&password=office+password", :form).status() == 401
    expect anonymous().post("/login", "name=office&password=a+better+one", :form).status() == 200
  })
}

test "head office can't remove its last member, even when two remove each other" {
  with_server(() => {
    office = log_in("office")
    office_id = office.get("/people").text_at("people.0.id")
    expect office.delete("/people/{office_id}").status() == 409

    hal_id = add_person(office, "hal", `"role":"head_office"`)
    removals = [(office, hal_id), (log_in("hal"), office_id)]
    statuses = simulate(
      only: [],
      () => tasks.map_index(2, i => removals[i].0.delete("/people/{removals[i].1}").status()),
    )
    expect statuses.count(status => status == 204) == 1
  })
}

test "head office issues, lists and revokes a register's key" {
  with_server(() => {
    office = log_in("office")
    for store in ["leeds", "york"] { add_store(office, store, "north") }
    expect office.post("/stores/hull/registers", `{"label":"front"}`).status() == 404
    expect add_register(office, "york").get("/stores").status() == 401  // It isn't a person.

    id = office.get("/stores/york/registers").text_at("registers.0.id")
    expect office.delete("/stores/leeds/registers/{id}").status() == 404
    expect office.delete("/stores/york/registers/{id}").status() == 204
    expect office.get("/stores/york/registers").int_at("registers.size") == 0

    wait(1h)
    expect office.post("/stores/york/registers", `{"label":"back"}`).status() == 403
    with_password = `{"label":"back","password":"office password"}`
    expect office.post("/stores/york/registers", with_password).status() == 201
  })
}

test "a register's key outlasts the person who made it" {
  with_server(() => {
    office = log_in("office")
    hal_id = add_person(office, "hal", `"role":"head_office"`)
    york = open_store(log_in("hal"), "york")
    expect office.delete("/people/{hal_id}").status() == 204
    expect york.post("/receipts", receipt("1", "hay")).status() == 201
  })
}

test "a receipt is recorded once, and its id can't be used for another sale" {
  with_server(() => {
    office = log_in("office")
    (york, leeds) = (open_store(office, "york"), open_store(office, "leeds"))
    expect york.post("/receipts", receipt("1/7", "kibble bowl kibble:2")).status() == 201
    expect york.post("/receipts", receipt("1/7", "bowl kibble:3")).status() == 200
    expect york.post("/receipts", receipt("1/7", "bowl kibble")).status() == 409
    expect york.post("/receipts", receipt("1/7", "bowl kibble:3", "2027-01-05")).status() == 409
    expect leeds.post("/receipts", receipt("1/7", "hay")).status() == 201

    saved = office.get("/stores/york/receipts/1%2F7")
    expect saved.int_at("items.size") == 2 and saved.text_at("date") == "2027-01-04"
    expect saved.text_at("items.1.product") == "kibble" and saved.int_at("items.1.bought") == 3
  })
}

test "a receipt needs a register's key, a real date and positive quantities" {
  with_server(() => {
    office = log_in("office")
    york = open_store(office, "york")
    expect office.post("/receipts", receipt("1", "hay")).status() == 401
    for bad in [
      receipt("1", ""),
      receipt("1", "hay:0"),
      receipt("1", "hay:-1"),
      receipt("", "hay"),
      receipt("1", "hay", "2027-02-30"),
    ] {
      expect york.post("/receipts", bad).status() == 400
    }

    key_id = office.get("/stores/york/registers").text_at("registers.0.id")
    expect office.delete("/stores/york/registers/{key_id}").status() == 204
    expect york.post("/receipts", receipt("1", "hay")).status() == 401
  })
}

test "a batch is saved whole or not at all" {
  with_server(() => {
    office = log_in("office")
    york = open_store(office, "york")
    first = york.post("/receipts/batch", batch([
      receipt("1", "hay"),
      receipt("1", "hay"),
      receipt("2", "bowl"),
    ]))
    expect first.body == `{"recorded":2,"repeated":1}`

    refused = york.post("/receipts/batch", batch([receipt("3", "hay"), receipt("2", "lead")]))
    expect refused.status() == 409 and refused.text_at("field") == "receipts[1].id"
    expect office.get("/stores/york/receipts/3").status() == 404
  })
}

test "when registers send one receipt at the same time, just one of them records it" {
  with_server(() => {
    york = open_store(log_in("office"), "york")
    statuses = simulate(
      only: [],
      () => tasks.map_index(3, _ => york.post("/receipts", receipt("1", "hay")).status()),
    )
    expect statuses.sorted() == [200, 200, 201]
  })
}

// This runs many times, with a crash, a power loss or a failed write at each step in turn.
test "whatever fails, an accepted receipt is kept, and the others can be sent again" {
  with_server(() => {
    office = log_in("office")
    york = open_store(office, "york")
    replies = simulate(() => tasks.map_index(3, i => york.post("/receipts", receipt("{i}", "hay"))))
    for i, reply in replies {
      again = york.post("/receipts", receipt("{i}", "hay")).status()
      if reply.end is :status(201) { expect again == 200 }
      expect office.get("/stores/york/receipts/{i}").int_at("items.0.bought") == 1
    }
  })
}

test "whatever fails, a batch is kept whole or not at all, and no report sees a part of it" {
  with_server(() => {
    office = log_in("office")
    york = open_store(office, "york")
    form = batch(List.filled_by(3, i => receipt("{i}", "hay")))
    replies = simulate(() => tasks.map_index(2, i => {
      if i == 0 { york.post("/receipts/batch", form) } else { office.get("/pairings") }
    }))

    if replies[1].end is :status(200) { expect replies[1].int_at("receipts") is 0 | 3 }
    repeated = york.post("/receipts/batch", form).int_at("repeated")
    expect repeated == 3 or (repeated == 0 and replies[0].end is not :status(200))
    expect office.get("/pairings").int_at("receipts") == 3
  })
}

test "a return is applied once, and only to what's left on its receipt" {
  with_server(() => {
    office = log_in("office")
    york = open_store(office, "york")
    expect york.post("/returns", return_of("r1", "1", "hay")).text_at("error") == "unknown_receipt"
    _ = york.post("/receipts", receipt("1", "hay:3 bowl"))
    expect york.post("/returns", return_of("r1", "1", "hay")).status() == 201
    expect york.post("/returns", return_of("r1", "1", "hay")).status() == 200
    expect york.post("/returns", return_of("r1", "1", "bowl")).text_at("error") == "id_reused"
    for words in ["hay:3", "hay:2 hay", "hay lead"] {
      expect york.post("/returns", return_of("r2", "1", words)).text_at("error")
        == "too_many_returned"
    }

    // Sending the receipt again doesn't undo its return.
    expect york.post("/receipts", receipt("1", "hay:3 bowl")).status() == 200
    expect office.get("/stores/york/receipts/1").json_at("items")
      == `[{"product":"bowl","bought":1,"returned":0},{"product":"hay","bought":3,"returned":1}]`
  })
}

test "an item can go back to another store" {
  with_server(() => {
    office = log_in("office")
    (york, leeds) = (open_store(office, "york"), open_store(office, "leeds"))
    for register in [york, leeds] { _ = register.post("/receipts", receipt("1", "hay")) }
    form = `{"id":"r1","receipt":"1","sold_at":"york","items":[{"product":"hay","quantity":1}]}`
    expect leeds.post("/returns", form).status() == 201
    expect office.get("/stores/york/receipts/1").int_at("items.0.returned") == 1
    expect office.get("/stores/leeds/receipts/1").int_at("items.0.returned") == 0
  })
}

test "when three registers take back two units at the same time, one is refused" {
  with_server(() => {
    york = open_store(log_in("office"), "york")
    _ = york.post("/receipts", receipt("1", "hay:2"))
    statuses = simulate(
      only: [],
      () => tasks.map_index(3, i => york.post("/returns", return_of("r{i}", "1", "hay")).status()),
    )
    expect statuses.sorted() == [201, 201, 409]
  })
}

test "when one return is sent three times at once, it's applied once" {
  with_server(() => {
    office = log_in("office")
    york = open_store(office, "york")
    _ = york.post("/receipts", receipt("1", "hay:9"))
    statuses = simulate(
      only: [],
      () => tasks.map_index(3, _ => york.post("/returns", return_of("r1", "1", "hay")).status()),
    )
    expect statuses.sorted() == [200, 200, 201]
    expect office.get("/stores/york/receipts/1").int_at("items.0.returned") == 1
  })
}

test "whatever fails, an accepted return is kept, and none is applied twice" {
  with_server(() => {
    office = log_in("office")
    york = open_store(office, "york")
    _ = york.post("/receipts", receipt("1", "hay:9"))
    replies =
      simulate(() => tasks.map_index(3, i => york.post("/returns", return_of("r{i}", "1", "hay"))))
    for i, reply in replies {
      again = york.post("/returns", return_of("r{i}", "1", "hay")).status()
      if reply.end is :status(201) { expect again == 200 }
    }

    expect office.get("/stores/york/receipts/1").int_at("items.0.returned") == 3
  })
}

test "head office keeps the families, and a product is in at most one" {
  with_server(() => {
    office = log_in("office")
    expect put_family(office, "kibble", "small large small").json_at("products")
      == `["small","large"]`
    expect put_family(office, "kibble", "").status() == 400
    expect put_family(office, "treats", "chew large").text_at("error") == "in_another_family"
    expect put_family(office, "kibble", "small").status() == 200
    expect put_family(office, "treats", "chew large").status() == 200
    expect office.delete("/families/kibble").status() == 204
    expect office.delete("/families/kibble").status() == 404
    expect office.get("/families").body
      == `{"families":[{"id":"treats","products":["chew","large"]}]}`
  })
}

test "when three families take one product at the same time, just one gets it" {
  with_server(() => {
    office = log_in("office")
    statuses = simulate(
      only: [],
      () => tasks.map_index(3, i => put_family(office, "f{i}", "hay own-{i}").status()),
    )
    expect statuses.sorted() == [200, 409, 409]
    expect office.get("/pairings").status() == 200
  })
}

test "head office keeps the promotion dates" {
  with_server(() => {
    office = log_in("office")
    expect put_promotion(office, "a", "2027-01-05", "2027-01-04").text_at("field") == "last_day"
    expect put_promotion(office, "a", "2027-01-04", "2027-01-04", "hay hay").json_at("products")
      == `["hay"]`
    expect put_promotion(office, "b", "2027-02-01", "2027-02-14").status() == 200
    expect office.delete("/promotions/a").status() == 204
    expect office.delete("/promotions/a").status() == 404
    expect office.get("/promotions").json_at("promotions")
      == `[{"id":"b","first_day":"2027-02-01","last_day":"2027-02-14"}]`

    // An empty list could be meant as no products or as all of them.
    no_products = `{"first_day":"2027-01-04","last_day":"2027-01-04","products":[]}`
    expect office.put("/promotions/c", no_products).status() == 400
  })
}

test "families and promotions are listed 200 at a time" {
  with_server(() => {
    office = log_in("office")
    for i in 100..=300 {
      _ = put_family(office, "{i}", "p{i}")
      _ = put_promotion(office, "{i}", "2027-01-04", "2027-01-04")
    }

    for list in ["families", "promotions"] {
      first = office.get("/{list}")
      last = office.get("/{list}?cursor={first.text_at("next")}")
      expect first.int_at("{list}.size") == 200 and last.int_at("{list}.size") == 1
      expect last.text_at("{list}.0.id") == "300" and not last.contains("next")
    }
  })
}

test "a store's report counts receipts and not quantities, and compares them with chance" {
  with_server(() => {
    office = log_in("office")
    york = open_store(office, "york")
    expect office.get("/stores/york/pairings").body
      == `{"receipts":0,"min_count":5,"min_lift":1.50,"total":0,"pairings":[]}`

    sell(york, 6, "lead:4 collar:9 lead")
    sell(york, 2, "lead")
    sell(york, 12, "hay", "2027-01-11")
    _ = put_promotion(office, "winter", "2027-01-17", "2027-01-20", "lead")
    expect office.get("/stores/york/pairings").json_at("pairings")
      == `[{"products":["collar","lead"],"verdict":"popularity",`
        + `"all_weeks":{"receipts":20,"together":6,"expected":6.00,"lift":1.00},`
        + `"ordinary_weeks":{"receipts":8,"together":6,"expected":6.00,"lift":1.00}}]`
  })
}

// On these 20 receipts, a filter and a net meet just as often as chance gives.
fn sell_aquatics(register: TestClient) {
  for words in ["filter net", "filter", "net", "hay"] { sell(register, 5, words) }
}

test "products that meet by chance in the one store that stocks them don't survive" {
  with_server(() => {
    office = log_in("office")
    sell_aquatics(open_store(office, "york"))
    sell(open_store(office, "leeds"), 20, "hay")
    by_chance = "popularity: 40 5 5.00 1.00, 40 5 5.00 1.00"
    expect finding(office.get("/pairings"), "filter net") == by_chance
    expect finding(office.get("/comparison"), "filter net", region: 0) == by_chance
  })
}

test "chance is worked out for each week, from Monday to Sunday" {
  (hay_day, answer) = each(
    ("2027-01-11", "popularity: 40 5 5.00 1.00, 40 5 5.00 1.00"),
    ("2027-01-10", "survives: 40 5 2.50 2.00, 40 5 2.50 2.00"),
  )

  with_server(() => {
    office = log_in("office")
    york = open_store(office, "york")
    sell_aquatics(york)
    sell(york, 20, "hay", hay_day)
    expect finding(office.get("/pairings"), "filter net") == answer
    expect finding(office.get("/stores/york/pairings"), "filter net") == answer
    expect finding(office.get("/comparison"), "filter net", region: 0) == answer

    // A week that's cut short has only the receipts that the report counts.
    expect finding(office.get("/pairings?to=2027-01-09"), "filter net")
      == "popularity: 20 5 5.00 1.00, 20 5 5.00 1.00"
  })
}

const unrelated: List<Text> = ["a:2 b:2", "a:2", "b:2", "c:2"]

// On these 20 receipts of one size, a and b meet just as often as chance gives.
fn sell_unrelated(register: TestClient, size: Int) {
  for words in unrelated { sell(register, 5, words, size: size) }
}

const sizes_apart = "popularity: 40 5 5.00 1.00, 40 5 5.00 1.00"
const sizes_pooled = "survives: 40 5 2.50 2.00, 40 5 2.50 2.00"

test "products that meet by chance on the larger receipts don't survive, in any report" {
  with_server(() => {
    office = log_in("office")
    york = open_store(office, "york")
    sell_unrelated(york, 5)
    sell(york, 20, "hay:2")
    expect finding(office.get("/pairings"), "a b") == sizes_apart
    expect finding(office.get("/stores/york/pairings"), "a b") == sizes_apart
    expect finding(office.get("/comparison"), "a b", region: 0) == sizes_apart
  })
}

test "a receipt is small with 1 to 4 products, medium with 5 to 9, and large with more" {
  (size, hay_size, answer) = each(
    (5, 4, sizes_apart),
    (9, 10, sizes_apart),
    (4, 1, sizes_pooled),
    (5, 9, sizes_pooled),
    (10, 30, sizes_pooled),
  )

  with_server(() => {
    office = log_in("office")
    york = open_store(office, "york")
    sell_unrelated(york, size)
    sell(york, 20, "hay:2", size: hay_size)
    expect finding(office.get("/pairings"), "a b") == answer
  })
}

test "a receipt's size goes by the products that it still has" {
  with_server(() => {
    office = log_in("office")
    york = open_store(office, "york")
    sell_unrelated(york, 5)
    sell(york, 20, "hay:2")
    for unit, answer in [sizes_apart, "popularity: 40 5 6.67 0.75, 40 5 6.67 0.75"] {
      for i in 0..5 {
        expect york.post("/returns", return_of("r{unit}-{i}", "2027-01-04 c:2 {i}", "c")).status()
          == 201
      }

      expect finding(office.get("/pairings"), "a b") == answer
    }
  })
}

test "by family, a receipt's size still counts its products" {
  with_server(() => {
    office = log_in("office")
    york = open_store(office, "york")
    sell_unrelated(york, 5)
    sell(york, 20, "hay:2")
    all = unrelated.flat_map(words => [0, 1, 2, 3, 4].flat_map(i => fillers(words, i, 5)))
    expect put_family(office, "misc", all.join(" ")).status() == 200
    for path in [by_family, "{by_family}&separate={all[0]}"] {
      expect finding(office.get(path), "a b") == sizes_apart
    }
  })
}

test "a pair that beats chance in each class of size survives, though pooling would hide it" {
  with_server(() => {
    office = log_in("office")
    york = open_store(office, "york")
    for (times, words) in [(3, "a b"), (17, "a"), (20, "hay")] { sell(york, times, words) }
    for (times, words) in [(3, "a:2 b:2"), (17, "b:2"), (20, "hay:2")] {
      sell(york, times, words, size: 5)
    }

    expect finding(office.get("/pairings"), "a b") == "survives: 80 6 3.00 2.00, 80 6 3.00 2.00"
  })
}

test "ordinary weeks leave out what chance gives in the promotional ones" {
  with_server(() => {
    office = log_in("office")
    york = open_store(office, "york")
    sell_aquatics(york)
    sell(open_store(office, "leeds"), 20, "hay")
    sell(york, 10, "filter net", "2027-01-11")
    sell(york, 30, "hay", "2027-01-11")
    _ = put_promotion(office, "nets", "2027-01-11", "2027-01-17", "net")
    expect finding(office.get("/pairings"), "filter net")
      == "promotion: 80 15 7.50 2.00, 40 5 5.00 1.00"
  })
}

test "each store's part is rounded down, so a pair that's just at the threshold survives" {
  with_server(() => {
    office = log_in("office")
    (york, leeds) = (open_store(office, "york"), open_store(office, "leeds"))
    for words in ["collar lead", "collar", "hay"] { sell(york, 5, words) }
    expect finding(office.get("/pairings"), "collar lead")
      == "survives: 15 5 3.33 1.50, 15 5 3.33 1.50"

    sell(leeds, 2, "collar lead")
    sell(leeds, 4, "hay")
    expect finding(office.get("/pairings"), "collar lead")
      == "survives: 21 7 4.00 1.75, 21 7 4.00 1.75"
  })
}

test "chance gives a triple the largest of its three splits' sums" {
  with_server(() => {
    office = log_in("office")
    (york, leeds) = (open_store(office, "york"), open_store(office, "leeds"))
    for (times, words) in [(5, "a b c"), (5, "a"), (10, "hay")] { sell(york, times, words) }
    for (times, words) in [(5, "a b c"), (3, "b"), (2, "hay")] { sell(leeds, times, words) }
    expect finding(office.get("/pairings"), "a b c") == "survives: 30 10 5.25 1.90, 30 10 5.25 1.90"
  })
}

test "a triple can survive though a different split explains it in each store" {
  with_server(() => {
    office = log_in("office")
    for (store, best_seller) in [("york", "a"), ("leeds", "b")] {
      register = open_store(office, store)
      sell(register, 5, "a b c")
      sell(register, 15, best_seller)
      expect finding(office.get("/stores/{store}/pairings"), "a b c")
        == "popularity: 20 5 5.00 1.00, 20 5 5.00 1.00"
    }

    expect finding(office.get("/pairings"), "a b c") == "survives: 40 10 6.25 1.60, 40 10 6.25 1.60"
  })
}

// Chews are on promotion in the first week, and aren't sold in the second.
fn launch_chews(office: TestClient, register: TestClient) {
  _ = put_promotion(office, "launch", "2027-01-04", "2027-01-10", "chew")
  for words in ["chew toy", "hay"] { sell(register, 5, words) }
  for words in ["toy", "hay"] { sell(register, 5, words, "2027-01-11") }
}

test "a launch is inconclusive until its product is sold in an ordinary week" {
  with_server(() => {
    office = log_in("office")
    york = open_store(office, "york")
    launch_chews(office, york)
    at_launch = "inconclusive: 20 5 2.50 2.00, 10 0 0.00 null"
    expect finding(office.get("/pairings"), "chew toy") == at_launch

    sell(york, 1, "chew", "2027-01-11")
    expect finding(office.get("/pairings"), "chew toy")
      == "promotion: 21 5 2.95 1.69, 11 0 0.45 0.00"

    expect york.post("/returns", return_of("r1", "2027-01-11 chew 0", "chew")).status() == 201
    expect finding(office.get("/pairings"), "chew toy") == at_launch

    // A sale that the report doesn't count makes no difference.
    sell(york, 1, "chew", "2027-01-12")
    expect finding(office.get("/pairings?to=2027-01-11"), "chew toy") == at_launch
  })
}

test "each region's own receipts say whether a product was only sold on promotion" {
  with_server(() => {
    office = log_in("office")
    launch_chews(office, open_store(office, "york"))
    launch_chews(office, open_store(office, "bath", "south"))

    // This store sells no toys, so chance still gives the pair nothing in ordinary weeks.
    sell(open_store(office, "wells", "south"), 1, "chew", "2027-01-11")
    reply = office.get("/comparison")
    expect finding(reply, "chew toy", region: 0) == "inconclusive: 20 5 2.50 2.00, 10 0 0.00 null"
    expect finding(reply, "chew toy", region: 1) == "promotion: 21 5 2.50 2.00, 11 0 0.00 null"
  })
}

test "a report follows returns, families and promotions as they change" {
  with_server(() => {
    office = log_in("office")
    york = open_store(office, "york")
    sell(york, 6, "lead:2 collar")
    sell(york, 12, "hay")
    expect summary(office.get("/pairings")) == ["collar+lead 6 survives"]

    _ = york.post("/returns", return_of("r1", "2027-01-04 lead:2 collar 0", "lead"))
    expect summary(office.get("/pairings")) == ["collar+lead 6 survives"]
    _ = york.post("/returns", return_of("r2", "2027-01-04 lead:2 collar 0", "lead"))
    expect summary(office.get("/pairings")) == ["collar+lead 5 survives"]

    _ = put_promotion(office, "new-year", "2027-01-01", "2027-01-04")
    expect summary(office.get("/pairings")) == ["collar+lead 5 inconclusive"]
    _ = put_family(office, "walking", "lead collar")
    expect summary(office.get("/pairings")) == []
  })
}

test "a report pairs products of different families, by the families that are saved now" {
  with_server(() => {
    office = log_in("office")
    sell(open_store(office, "york"), 5, "small large bowl")
    _ = put_family(office, "kibble", "small large")
    _ = put_family(office, "dishes", "bowl")
    expect summary(office.get("/pairings"))
      == ["bowl+large 5 popularity", "bowl+small 5 popularity"]

    _ = put_family(office, "kibble", "small")
    _ = put_family(office, "dishes", "bowl large")
    expect summary(office.get("/pairings"))
      == ["bowl+small 5 popularity", "large+small 5 popularity"]

    _ = office.delete("/families/dishes")
    expect summary(office.get("/pairings?size=3")) == ["bowl+large+small 5 popularity"]
  })
}

test "a report is ranked, and can be filtered and paged" {
  with_server(() => {
    office = log_in("office")
    york = open_store(office, "york")
    sell(york, 5, "lead collar bag")
    sell(york, 15, "hay bag", "2027-01-05")
    sell(york, 10, "tank pump bag", "2027-01-06")
    all = summary(office.get("/pairings"))
    expect all[..3]
      == ["pump+tank 10 survives", "collar+lead 5 survives", "bag+collar 5 popularity"]
    expect summary(office.get("/pairings?offset=1&limit=2")) == all[1..3]
    expect office.get("/pairings?limit=1").int_at("total") == 9
    expect summary(office.get("/pairings?offset=99")) == []
    expect summary(office.get("/pairings?verdict=survives&min_lift=3.01")) == [all[1]]
    expect summary(office.get("/pairings?size=3&product=tank")) == ["bag+pump+tank 10 popularity"]
    expect summary(office.get("/pairings?size=2&min_count=11")) == ["bag+hay 15 popularity"]
    expect office.get("/pairings?from=2027-01-05&to=2027-01-05").int_at("receipts") == 15
  })
}

test "a report has the receipts of just its own stores and days, however far off those are" {
  with_server(() => {
    office = log_in("office")
    days = ["0000-01-01", "1969-12-31", "1970-01-01", "2027-01-04", "9999-12-31"]
    for (store, region) in [("yor", "nort"), ("york", "north"), ("york2", "north2")] {
      register = open_store(office, store, region)
      for day in days { sell(register, 1, "hay", day) }
    }

    for path in ["/stores/york/pairings?", "/pairings?region=north&"] {
      expect office.get(path).int_at("receipts") == days.size
      for last in 0..days.size {
        for first in 0..=last {
          expect office.get("{path}from={days[first]}&to={days[last]}").int_at("receipts")
            == last - first + 1
        }
      }
    }
  })
}

test "a manager gets their own store's report, and a buyer gets any" {
  with_server(() => {
    office = log_in("office")
    sell(open_store(office, "york"), 5, "lead collar")
    sell(open_store(office, "york2"), 6, "tank pump")
    sell(open_store(office, "bath", "south"), 7, "hay bowl")
    _ = add_person(office, "mia", manager_of("york"))
    _ = add_person(office, "ben", `"role":"buyer"`)
    (mia, ben) = (log_in("mia"), log_in("ben"))
    expect summary(mia.get("/stores/york/pairings")) == ["collar+lead 5 popularity"]
    expect mia.get("/stores/york2/pairings").status() == 404
    expect mia.get("/pairings").status() == 403
      and mia.get("/pairings?region=north").status() == 403
    expect mia.get("/comparison").status() == 403
    expect ben.get("/stores/bath/pairings").int_at("receipts") == 7
    expect ben.get("/pairings?region=north&region=north").int_at("receipts") == 11
    expect ben.get("/pairings").int_at("receipts") == 18
  })
}

test "a comparison judges a pairing in each region, by that region's receipts" {
  with_server(() => {
    office = log_in("office")
    expect office.get("/comparison").int_at("regions.size") == 0
    (york, bath) = (open_store(office, "york"), open_store(office, "bath", "south"))
    add_store(office, "bristol", "west")
    sell(york, 5, "lead collar")
    sell(york, 15, "hay")
    sell(bath, 2, "lead collar")

    // This pair is frequent across the chain, but in no region.
    for register in [york, bath] { sell(register, 3, "tank pump") }

    reply = office.get("/comparison")
    expect reply.json_at("regions")
      == `[{"region":"north","receipts":23},{"region":"south","receipts":5},{"region":"west","receipts":0}]`
    expect reply.int_at("total") == 1
      and reply.json_at("pairings.0.products") == `["collar","lead"]`
    expect [0, 1, 2].map(at => reply.text_at("pairings.0.regions.{at}.verdict"))
      == ["survives", "rare", "rare"]
    expect reply.json_at("pairings.0.regions.1.all_weeks")
      == `{"receipts":5,"together":2,"expected":0.80,"lift":2.50}`
    expect reply.json_at("pairings.0.regions.2.all_weeks")
      == `{"receipts":0,"together":0,"expected":0.00,"lift":null}`
    expect office.get("/comparison?region=south&region=west").int_at("total") == 0
    expect office.get("/comparison?verdict=rare").json_at("pairings") == reply.json_at("pairings")
    expect office.get("/comparison?verdict=rare&region=north").int_at("total") == 0

    // A store takes its past receipts along to its new region.
    add_store(office, "bath", "north")
    expect office.get("/comparison").int_at("total") == 2
  })
}

test "a margin sets a pairing apart as tentative, by each region's own figures" {
  with_families((office, york, hull) => {
    for words in ["f1 b1", "hay"] {
      sell(york, 36, words)
      sell(hull, 35, words)
    }

    (plain, wary) = (office.get("/comparison"), office.get("/comparison?min_margin=3"))
    for (reply, name, in_south) in [
      (plain, "b1 f1", "survives"),
      (wary, "b1 f1", "tentative"),
      (office.get("/comparison?by=family"), "[bowls] [food]", "tentative"),
    ] {
      expect finding(reply, name, region: 0) == "survives: 72 36 18.00 2.00, 72 36 18.00 2.00"
      expect finding(reply, name, region: 1) == "{in_south}: 70 35 17.50 2.00, 70 35 17.50 2.00"
    }

    expect wary.body.contains(`"min_lift":1.50,"min_margin":3,`)
      and not plain.contains("min_margin")
    expect office.get("/comparison?min_margin=0").body == plain.body
    expect summary(office.get("/stores/hull/pairings?min_margin=3&verdict=tentative"))
      == ["b1+f1 35 tentative"]
    expect summary(office.get("/pairings?min_margin=10")) == ["b1+f1 71 tentative"]
  })
}

test "a comparison isn't refused for combinations that are frequent in no region" {
  with_server(() => {
    office = log_in("office")
    words = List.filled_by(150, i => "p{i}").join(" ")
    form = batch(List.filled_by(3, i => receipt("{i}", words)))
    for (store, region) in [("york", "north"), ("bath", "south")] {
      expect open_store(office, store, region).post("/receipts/batch", form).status() == 200
    }

    reply = office.get("/comparison")
    expect reply.status() == 200 and reply.int_at("total") == 0
  })
}

const report_paths: List<Text> = ["/stores/york/pairings", "/pairings", "/comparison"]

const by_family = "/pairings?by=family&min_margin=0"

// Gives the scene head office, and the registers of York in the north and Hull in the south.
fn with_families(scene: fn(TestClient, TestClient, TestClient)) {
  with_server(() => {
    office = log_in("office")
    _ = put_family(office, "food", "f1 f2")
    _ = put_family(office, "bowls", "b1 b2")
    scene(office, open_store(office, "york"), open_store(office, "hull", "south"))
  })
}

// Food and bowls meet on six receipts, but no two of their products are frequent together.
fn sell_food_and_bowls(register: TestClient) {
  for words in ["f1 b1", "f2 b2", "f1 f2 b1"] { sell(register, 2, words) }
  sell(register, 6, "hay")
}

test "a report by family finds a pairing that its products split into rare ones" {
  with_families((office, york, _) => {
    sell_food_and_bowls(york)
    expect office.get(by_family).body
      == `{"receipts":12,"min_count":5,"min_lift":1.50,"total":1,"pairings":[`
        + `{"families":["bowls","food"],"products":[],"verdict":"survives",`
        + `"all_weeks":{"receipts":12,"together":6,"expected":3.00,"lift":2.00},`
        + `"ordinary_weeks":{"receipts":12,"together":6,"expected":3.00,"lift":2.00}}]}`

    wary = office.get("/pairings?by=family")
    expect summary(wary) == ["[bowls]+[food] 6 tentative"] and wary.int_at("min_margin") == 3
    for path in ["/pairings", "/pairings?by=product"] {
      expect office.get(path).body
        == `{"receipts":12,"min_count":5,"min_lift":1.50,"total":0,"pairings":[]}`
    }
  })
}

test "a receipt has a family while it keeps any product of it" {
  with_families((office, york, _) => {
    sell_food_and_bowls(york)
    expect york.post("/returns", return_of("r1", "2027-01-04 f1 f2 b1 0", "f1")).status() == 201
    expect finding(office.get(by_family), "[bowls] [food]")
      == "survives: 12 6 3.00 2.00, 12 6 3.00 2.00"

    expect york.post("/returns", return_of("r2", "2027-01-04 f1 f2 b1 0", "f2")).status() == 201
    expect finding(office.get(by_family), "[bowls] [food]")
      == "survives: 12 5 2.50 2.00, 12 5 2.50 2.00"
  })
}

test "a family and a product with the same code are different members" {
  with_families((office, york, _) => {
    for words in ["f1 food", "b1 b2"] { sell(york, 5, words) }
    reply = office.get(by_family)
    expect reply.int_at("total") == 1
    expect finding(reply, "[food] food") == "survives: 10 5 2.50 2.00, 10 5 2.50 2.00"

    _ = put_family(office, "food", "f1 f2 food")
    expect office.get(by_family).int_at("total") == 0
  })
}

test "a family's promotional weeks include those of a product that's never sold" {
  with_families((office, york, _) => {
    sell_food_and_bowls(york)
    _ = put_family(office, "food", "f1 f2 f3")
    _ = put_promotion(office, "new", "2027-01-06", "2027-01-06", "f3")
    expect finding(office.get(by_family), "[bowls] [food]")
      == "inconclusive: 12 6 3.00 2.00, 0 0 0.00 null"

    for words in ["f2", "b1"] { sell(york, 1, words, "2027-01-11") }
    expect finding(office.get(by_family), "[bowls] [food]")
      == "promotion: 14 6 3.50 1.71, 2 0 0.50 0.00"
  })
}

test "a promotion that lists a family's id is refused, and changes nothing" {
  with_families((office, york, _) => {
    for (times, words) in [(40, "f1 bowl"), (160, "hay")] { sell(york, times, words) }
    for (times, words) in [(40, "f1"), (10, "bowl"), (150, "hay")] {
      sell(york, times, words, "2027-01-11")
    }

    expect put_promotion(office, "p", "2027-01-04", "2027-01-10", "f1").status() == 200
    saved = office.get("/promotions").body
    for words in ["food", "f1 food", "f1 food bowls"] {
      reply = put_promotion(office, "p", "2027-01-04", "2027-01-10", words)
      expect reply.status() == 400 and reply.text_at("field") == "products"
      expect reply.text_at("message").contains("food") and not reply.contains("bowls")
      expect office.get("/promotions").body == saved
      expect summary(office.get("/pairings")) == ["bowl+f1 40 promotion"]
    }

    expect put_promotion(office, "p", "2027-01-04", "2027-01-10", "f1 never-sold").status() == 200
  })
}

test "the refusal of a promoted family has its id just as it was saved" {
  with_server(() => {
    office = log_in("office")
    _ = put_family(office, "12%22-bowls", "b1")
    reply = put_promotion(office, "p", "2027-01-04", "2027-01-10", `12"-bowls`)
    expect reply.text_at("error") == "bad_request"
    expect reply.text_at("message") == `products: 12"-bowls is a family, so list its products`
  })
}

test "a product that shares a family's id can be promoted once any family lists it" {
  with_families((office, _, _) => {
    _ = put_family(office, "hay", "hay")
    _ = put_family(office, "treats", "chew food")
    for code in ["hay", "food", "Bowls"] {
      expect put_promotion(office, "p", "2027-01-04", "2027-01-10", code).status() == 200
    }
  })
}

test "a promotion is checked against just the families that are saved at that moment" {
  with_server(() => {
    office = log_in("office")
    expect put_promotion(office, "p", "2027-01-04", "2027-01-10", "toys").status() == 200
    saved = office.get("/promotions").body
    expect put_family(office, "toys", "ball").status() == 200
    expect office.get("/promotions").body == saved
    expect put_promotion(office, "q", "2027-01-04", "2027-01-10", "ball").status() == 200
    expect put_promotion(office, "p", "2027-01-04", "2027-01-10", "toys").status() == 400

    expect office.delete("/families/toys").status() == 204
    expect put_promotion(office, "p", "2027-01-04", "2027-01-10", "toys").status() == 200
  })
}

test "ties are ranked by families and then by products, and a product asks for its family" {
  with_families((office, york, _) => {
    for words in ["f1 b1 mat", "hay"] { sell(york, 5, words) }
    reply = office.get(by_family)
    names = ["[bowls] mat", "[bowls] [food]", "[bowls] [food] mat", "[food] mat"]
    all = summary(reply)
    expect all == names.map(name => "{name.replace(" ", "+")} 5 survives")
    for name in names {
      expect finding(reply, name) == "survives: 10 5 2.50 2.00, 10 5 2.50 2.00"
    }

    expect summary(office.get("{by_family}&product=f2")) == all[1..]
    expect summary(office.get("{by_family}&product=mat")) == [all[0], all[2], all[3]]
    expect summary(office.get("{by_family}&product=food")) == []
    expect summary(office.get("{by_family}&size=2&offset=1")) == [all[1], all[3]]
  })
}

test "a family keeps the pairings that have it, or one of its products" {
  with_families((office, york, _) => {
    for words in ["f1 b1 mat", "hay"] { sell(york, 5, words) }
    expect summary(office.get("{by_family}&family=bowls&product=mat"))
      == ["[bowls]+mat 5 survives", "[bowls]+[food]+mat 5 survives"]

    reply = office.get("/pairings?family=food")
    expect summary(reply) == ["b1+f1 5 survives", "b1+f1+mat 5 survives", "f1+mat 5 survives"]
    expect finding(reply, "f1 mat") == "survives: 10 5 2.50 2.00, 10 5 2.50 2.00"
    expect not reply.contains("families")

    // The product mat isn't in the family mat.
    _ = put_family(office, "mat", "rug")
    for by in ["product", "family"] {
      expect office.get("/comparison?by={by}&family=mat").int_at("total") == 0
      expect office.get("/comparison?by={by}&family=food").int_at("total") == 3
    }
  })
}

test "a tentative pairing comes after those that survive, even with more receipts beyond chance" {
  with_families((office, york, hull) => {
    for words in ["f1 b1", "hay"] { sell(york, 35, words) }
    for (times, words) in [(12, "collar lead"), (132, "hay")] { sell(hull, times, words) }
    reply = office.get("/pairings?by=family")
    expect summary(reply) == ["collar+lead 12 survives", "[bowls]+[food] 35 tentative"]
    expect reply.json_at("pairings.0.families") == "[]"
    expect finding(reply, "collar lead") == "survives: 214 12 1.00 12.00, 214 12 1.00 12.00"
    expect finding(reply, "[bowls] [food]") == "tentative: 214 35 17.50 2.00, 214 35 17.50 2.00"
    expect summary(office.get("/pairings?by=family&verdict=tentative")) == summary(reply)[1..]
  })
}

test "popularity can explain families whose products survive, in a manager's own report too" {
  with_families((office, york, hull) => {
    for words in ["f1 b1", "f2", "b2", "hay"] { sell(york, 5, words) }
    sell(hull, 20, "hay")
    expect finding(office.get(by_family), "[bowls] [food]")
      == "popularity: 40 5 5.00 1.00, 40 5 5.00 1.00"
    expect finding(office.get("/pairings"), "b1 f1") == "survives: 40 5 1.25 4.00, 40 5 1.25 4.00"

    _ = add_person(office, "mia", manager_of("york"))
    mia = log_in("mia")
    expect finding(mia.get("/stores/york/pairings?by=family"), "[bowls] [food]")
      == "popularity: 20 5 5.00 1.00, 20 5 5.00 1.00"
    expect mia.get("/stores/hull/pairings?by=family").status() == 404
    expect mia.get("/stores/hull/pairings?family=mat").status() == 404
    for path in ["/pairings", "/comparison"] { expect mia.get("{path}?by=family").status() == 403 }
  })
}

// Queries that are refused, under the name that's given in `field`.
const bad_values: List<(Text, List<Text>)> = [
  ("by", ["by=brand", "by="]),
  ("to", ["from=2027-01-05&to=2027-01-04"]),
  ("region", ["region=mars"]),
  ("min_count", ["min_count=0"]),
  ("min_lift", ["min_lift=1"]),
  ("min_margin", ["min_margin=11", "min_margin=-1", "min_margin=1.5", "min_margin=some"]),
  ("size", ["size=4"]),
  ("family", ["family=mat", "family=f1&by=family"]),
  ("verdict", ["verdict=good"]),
  ("offset", ["offset=-1"]),

  // Only a report by family takes a separate product, and only one.
  (
    "separate",
    [
      "separate=f1", "by=product&separate=f1", "by=family&separate=f1&separate=b1",
      "by=family&separate=f1&separate=f1", "by=family&separate=&separate=f1",
    ],
  ),
]

test "each report refuses a bad value, and names its option" {
  with_families((office, york, _) => {
    for words in ["f1 b1", "hay"] { sell(york, 5, words) }
    for path in report_paths {
      for (name, queries) in bad_values {
        for query in queries {
          reply = office.get("{path}?{query}")
          expect reply.status() == 400 and reply.text_at("field") == name
        }
      }
    }
  })
}

test "a report refuses a misspelled option, and names the first" {
  with_families((office, _, _) => {
    for (path, name) in [
      ("/pairings?regions=north", "regions"),
      ("/comparison?by=family&seperate=a&form=2027-01-04", "seperate"),
      ("/pairings?By=family", "By"),
      ("/pairings?x=", "x"),
      ("/pairings?min_count=0&x", "x"),
      ("/pairings?min+count=1", "min count"),
      ("/stores/york/pairings?region=north", "region"),
    ] {
      reply = office.get(path)
      expect reply.status() == 400 and reply.text_at("field") == name
    }

    expect office.get("/pairings?region=north&region=north&min_count=").status() == 200
    expect office.get("/pairings?&min%5Fcount=7&").int_at("min_count") == 7
    expect anonymous().get("/pairings?regions=north").status() == 401
  })
}

// Each option in README.md, with a value that it allows.
const report_options: List<Text> = [
  "by=family", "separate=f1", "from=2027-01-04", "to=2027-01-10", "region=north", "min_count=1",
  "min_lift=2", "min_margin=1", "size=2", "product=f1", "family=food", "verdict=rare", "offset=1",
  "limit=1",
]

test "each report takes its own options, and no other name" (drawn: Text, position: u8) {
  with_families((office, _, _) => {
    known = report_options[position % report_options.size].cut('=').0
    names: List<Text> = [drawn, "{known}{drawn}", known[1..], known.upper_ascii(), "region"]
    for path in report_paths {
      own = report_options.filter(option => option != "region=north" or not path.contains("york"))
      expect office.get("{path}?{own.join("&")}").status() == 200
      expect office.get("{path}?=north").status() == 400
      for name in names {
        if name == "" or own.any(option => option.cut('=').0 == name) { continue }
        var sent = copy own
        sent.insert(Sim.below(own.size + 1), name.percent_encode() + ["", "=", "=1"][Sim.below(3)])
        reply = office.get("{path}?{sent.join("&")}")
        expect reply.status() == 400 and reply.text_at("field") == name
      }
    }
  })
}

const f1_apart = "/pairings?by=family&min_margin=0&separate=f1"
const f2_apart = "/pairings?by=family&min_margin=0&separate=f2"

// f1 goes with bowls, but f2 drowns that in their family.
fn sell_two_flavors(register: TestClient) {
  for words in ["f1 b1", "f1 b2"] { sell(register, 3, words) }
  for words in ["f2", "b2", "hay"] { sell(register, 6, words) }
}

test "a separate product shows a pairing that its family drowns, in that report alone" {
  with_families((office, york, _) => {
    sell_two_flavors(york)
    saved = office.get("/families").body
    expect office.get(f1_apart).body
      == `{"receipts":24,"min_count":5,"min_lift":1.50,"total":1,"pairings":[`
        + `{"families":["bowls"],"products":["f1"],"verdict":"survives",`
        + `"all_weeks":{"receipts":24,"together":6,"expected":3.00,"lift":2.00},`
        + `"ordinary_weeks":{"receipts":24,"together":6,"expected":3.00,"lift":2.00}}]}`
    expect summary(office.get("/pairings?by=family&separate=f1")) == ["[bowls]+f1 6 tentative"]

    whole = office.get(by_family)
    expect whole.int_at("total") == 1
    expect finding(whole, "[bowls] [food]") == "popularity: 24 6 6.00 1.00, 24 6 6.00 1.00"
    expect office.get("/families").body == saved
  })
}

test "a separate product's family goes by its other products" {
  with_families((office, york, _) => {
    sell_two_flavors(york)
    reply = office.get(f2_apart)
    expect reply.int_at("total") == 1
    expect finding(reply, "[bowls] [food]") == "survives: 24 6 3.00 2.00, 24 6 3.00 2.00"

    // With no others, it's on no receipt, but can still be asked for.
    _ = put_family(office, "food", "f1")
    expect summary(office.get("{f1_apart}&family=food&min_count=1")) == ["[bowls]+f1 6 survives"]
  })
}

test "separating nothing, or a product that's in no family, changes nothing" {
  with_families((office, york, _) => {
    sell_two_flavors(york)
    for code in ["hay", "never-sold", "food", ""] {
      expect office.get("{by_family}&separate={code}").body == office.get(by_family).body
    }

    expect office.get("/pairings?separate=").body == office.get("/pairings").body
  })
}

test "a separate product that's returned drops out of its receipt" {
  with_families((office, york, _) => {
    sell_two_flavors(york)
    expect york.post("/returns", return_of("r1", "2027-01-04 f1 b1 0", "f1")).status() == 201
    expect finding(office.get(f1_apart), "[bowls] f1") == "survives: 24 5 2.50 2.00, 24 5 2.50 2.00"
  })
}

test "a separate product doesn't share its promotional weeks with its family" {
  with_families((office, york, _) => {
    sell_two_flavors(york)
    for (promoted, expected) in [
      ("f2", "survives: 24 6 3.00 2.00, 24 6 3.00 2.00"),
      ("f1", "inconclusive: 24 6 3.00 2.00, 0 0 0.00 null"),
    ] {
      _ = put_promotion(office, "new", "2027-01-06", "2027-01-06", promoted)
      expect finding(office.get(f1_apart), "[bowls] f1") == expected
      expect finding(office.get(f2_apart), "[bowls] [food]") == expected
    }
  })
}

test "a separate product is asked for by its own code, or by its family" {
  with_families((office, york, _) => {
    for (times, words) in [(5, "f1 b1"), (5, "f2 mat"), (10, "hay")] { sell(york, times, words) }
    reply = office.get(f1_apart)
    all = summary(reply)
    expect all == ["[bowls]+f1 5 survives", "[food]+mat 5 survives"]
    for name in ["[bowls] f1", "[food] mat"] {
      expect finding(reply, name) == "survives: 20 5 1.25 4.00, 20 5 1.25 4.00"
    }

    expect summary(office.get("{f1_apart}&product=f1")) == [all[0]]
    expect summary(office.get("{f1_apart}&family=bowls")) == [all[0]]
    expect summary(office.get("{f1_apart}&product=f2")) == [all[1]]
    expect summary(office.get("{f1_apart}&family=food")) == all
  })
}

test "no report pairs a separate product with its own family" {
  with_families((office, york, _) => {
    for words in ["f1 f2 b1", "hay"] { sell(york, 5, words) }
    for path in report_paths {
      reply = office.get("{path}?by=family&separate=f1")
      expect reply.int_at("total") == 2
      expect members_at(reply, 0) == ["[bowls]", "f1"]
      expect members_at(reply, 1) == ["[bowls]", "[food]"]
    }
  })
}

test "a comparison and a manager's own report can count a product separately" {
  with_families((office, york, hull) => {
    sell_two_flavors(york)
    for words in ["f1", "b1"] { sell(hull, 5, words) }
    query = "by=family&min_margin=0&separate=f1"
    in_north = "survives: 24 6 3.00 2.00, 24 6 3.00 2.00"
    reply = office.get("/comparison?{query}")
    expect finding(reply, "[bowls] f1", region: 0) == in_north
    expect finding(reply, "[bowls] f1", region: 1) == "rare: 10 0 2.50 0.00, 10 0 2.50 0.00"

    _ = add_person(office, "mia", manager_of("york"))
    mia = log_in("mia")
    expect finding(mia.get("/stores/york/pairings?{query}"), "[bowls] f1") == in_north
    for asked in [query, "separate=f1"] {
      expect mia.get("/stores/hull/pairings?{asked}").status() == 404
      expect mia.get("/pairings?{asked}").status() == 403
    }
  })
}

// Six faults of a query, each with the name that its refusal gives, in the order of those refusals.
const query_faults: List<(Text, Text)> = [
  ("x=1", "x"),
  ("size=4", "size"),
  ("region=mars", "region"),
  ("separate=a", "separate"),
  ("family=none", "family"),
  ("from=2027-01-05&to=2027-01-04", "to"),
]

test "a query with several faults is refused for the same one, in whatever order it's written" {
  with_server(() => {
    office = log_in("office")
    add_store(office, "york", "north")
    for path in report_paths {
      faults = query_faults.filter(((_, name)) => name != "region" or not path.contains("york"))
      for at, (fault, name) in faults {
        left = faults[at..].map(((query, _)) => query).join("&")
        for query in [fault, left, left.split('&').list().reversed().join("&")] {
          reply = office.get("{path}?{query}")
          expect reply.status() == 400 and reply.text_at("field") == name
        }
      }
    }
  })
}

test "a manager is refused a report after its query is read, and before its other faults" {
  with_server(() => {
    office = log_in("office")
    add_store(office, "york", "north")
    add_store(office, "hull", "south")
    _ = add_person(office, "mia", manager_of("york"))
    mia = log_in("mia")
    for (fault, name) in query_faults {
      is_unreadable = name == "x" or name == "size"
      for path in ["/pairings", "/comparison"] {
        expect mia.get("{path}?{fault}").status() == if is_unreadable { 400 } else { 403 }
      }

      if name == "region" { continue }
      for path in ["/stores/hull/pairings", "/stores/none/pairings"] {
        expect mia.get("{path}?{fault}").status() == if is_unreadable { 400 } else { 404 }
      }
    }
  })
}

test "an empty margin, family or product counts as left out" {
  with_server(() => {
    office = log_in("office")
    york = open_store(office, "york")
    for words in ["a b", "hay"] { sell(york, 5, words) }
    reply = office.get("/pairings?by=family&min_margin=&family=&product=")
    expect reply.body == office.get("/pairings?by=family").body
    expect reply.int_at("min_margin") == 3 and summary(reply) == ["a+b 5 tentative"]
  })
}

test "a route that isn't a report ignores a name that it doesn't take" {
  with_server(() => {
    office = log_in("office")
    expect open_store(office, "york").post("/receipts", receipt("1", "a b")).status() == 201
    for path in ["/stores", "/families", "/promotions", "/stores/york/receipts/1"] {
      reply = office.get("{path}?x=1")
      expect reply.status() == 200 and reply.body == office.get(path).body
    }
  })
}

test "a pairing survives by its ordinary weeks, though it doesn't beat chance in all weeks" {
  with_server(() => {
    office = log_in("office")
    york = open_store(office, "york")
    for words in ["a b", "hay"] { sell(york, 5, words) }
    for words in ["a b", "a"] { sell(york, 20, words, "2027-01-11") }
    _ = put_promotion(office, "p", "2027-01-11", "2027-01-11", "a")
    expect finding(office.get("/pairings"), "a b") == "survives: 50 25 22.50 1.11, 10 5 2.50 2.00"
  })
}

test "a promotion removes just its own week, at the start of 1970 and at the end of time" {
  with_server(() => {
    office = log_in("office")
    york = open_store(office, "york")
    for day in ["1969-12-29", "9999-12-31"] { _ = put_promotion(office, day, day, day, "a") }
    for day in ["1969-12-28", "1970-01-04", "1970-01-05", "9999-12-27"] {
      for words in ["a b", "hay"] { sell(york, 5, words, day) }
    }

    expect finding(office.get("/pairings"), "a b") == "survives: 40 20 10.00 2.00, 20 10 5.00 2.00"
  })
}

test "a code's limit is in bytes, and a receipt that no path can name is still counted" {
  with_server(() => {
    office = log_in("office")
    york = open_store(office, "york")
    expect york.post("/receipts", receipt("..", "é".repeat(32))).status() == 201
    too_long = york.post("/receipts", receipt("2", "é".repeat(33)))
    expect too_long.status() == 400 and too_long.text_at("field") == "items[0].product"
    expect office.get("/stores/york/receipts/%2E%2E").status() == 400

    empty = york.post("/receipts/batch", batch([]))
    expect empty.status() == 200 and empty.body == `{"recorded":0,"repeated":0}`
    expect office.get("/pairings").int_at("receipts") == 1
  })
}

test "an old session is asked for its password before a removal gets 404 or 409" {
  with_server(() => {
    office = log_in("office")
    add_store(office, "york", "north")
    refusals = [
      ("/people/nobody", 404, "not_found"),
      ("/stores/york/registers/nothing", 404, "not_found"),
      ("/people/{office.get("/people").text_at("people.0.id")}", 409, "own_account"),
    ]

    for (path, status, code) in refusals {
      reply = office.delete(path)
      expect reply.status() == status and reply.text_at("error") == code
    }

    wait(11m)
    for (path, status, code) in refusals {
      reply = office.delete(path)
      expect reply.status() == 403 and reply.text_at("error") == "bad_password"
      confirmed = office.call("DELETE", path, `{"your_password":"office password"}`)
      expect confirmed.status() == status and confirmed.text_at("error") == code
    }
  })
}

// The secret would make the manager's own pair frequent, and comes back in part at their register.
test "a manager can't tell what another store has sold, or had returned" {
  set_time_limit(5m)
  two_worlds.run(with_server, worlds => {
    office = log_in("office")
    (york, york2) = (open_store(office, "york"), open_store(office, "york2"))
    sell(york, 4, "lead collar")
    sell(york, 5, "hay bowl")
    _ = york.post("/receipts", receipt("own", "hay"))
    _ = put_family(office, "walking", "lead tank")
    _ = add_person(office, "mia", manager_of("york"))
    _ = worlds.secretly(owner: office, outsiders: [log_in("mia")], () => {
      sell(york2, 6, "lead collar tank")
      _ = york2.post("/receipts", receipt("own", "hay"))
      _ = york2.post("/receipts", receipt("secret", "pump:2"))
      york.post(
        "/returns",
        `{"id":"r1","receipt":"own","sold_at":"york2","items":[{"product":"hay","quantity":1}]}`,
      )
    })

    worlds.also_get([
      "/stores/york/pairings?min_count=1",
      "/stores/york/pairings?product=tank",
      "/stores/york/pairings?by=family&min_count=1&product=tank",
      "/stores/york/pairings?by=family&min_count=1&separate=lead",
      "/stores/york/pairings?family=walking",
      "/stores/york2/pairings?from=2027-01-05&to=2027-01-04",
      "/stores/york/receipts/own",
      "/stores/york/receipts/secret",
      "/stores/york2/receipts/secret",
      "/pairings?region=north",
      "/comparison?region=north",
    ])
  })
}

// To the next two tests a customer is one store, and head office and the buyers are staff. They
// find each route by themselves. If one of them can't make a request work, send that route one
// here.
fn set_up_store(name: Str) -> Customer {
  office = log_in("office")
  register = open_store(office, name)
  _ = register.post("/receipts", receipt("{name}-1", "{name}-hay:2 {name}-bowl"))
  _ = register.post("/returns", return_of("{name}-r1", "{name}-1", "{name}-hay"))
  _ = add_person(office, name, manager_of(name))
  _ = add_person(office, "{name}-buyer", `"role":"buyer"`)
  leaver_id = add_person(office, "{name}-leaver", manager_of(name))
  sell(register, 5, "{name}-lead {name}-collar")
  _ = put_family(office, "kibble", "small large")
  _ = put_promotion(office, "spring", "2027-03-01", "2027-03-14", "small")
  buyer = log_in("{name}-buyer")
  manager = log_in(name)
  _ = manager.get("/stores/{name}/receipts/{name}-1")
  Customer {
    people: [manager, register],
    staff: [office, buyer],
    staff_only: [
      "/people/*", "PUT /stores/:store", "/stores/:store/registers/*", "/families/:id",
      "/promotions/:id", "/pairings", "/comparison",
    ],
    refused: [(buyer, "POST PUT DELETE /* except /login /logout /password")],
    leavers: [(log_in("{name}-leaver"), office.new_request("DELETE", "/people/{leaver_id}", ""))],
  }
}

test "each route keeps stores apart" {
  set_time_limit(5m)

  // An item may go back to any store, so a return may name another store's receipt.
  access_test.run(with_server, set_up_store, [
    :shared_input("POST /returns", "sold_at"),
    :shared_input("POST /returns", "receipt"),
  ])
}

test "no sequence of requests breaks a rule" (seed: request_search.Seed) {
  request_search.run(with_server, seed, set_up_store)
}
