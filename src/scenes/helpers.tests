// What the scenes share. A scene runs the real server on a simulated network, disk and clock.
import json
import server/scenarios { Reply, TestClient, anonymous, as_user }
import ../main

pub fn with_server(scene: fn()) {
  scenarios.run(main.main, settings: ["ADMIN_NAME=office", "ADMIN_PASSWORD=office password"], scene)
}

pub fn log_in(name: Str) -> TestClient {
  as_user(name)
    .with_login(anonymous().post("/login", "name={name}&password={name}+password", :form))
}

// Adds a person, and returns their id. `role` is the JSON fields that say what they do.
pub fn add_person(office: TestClient, name: Str, role: Str) -> Text {
  office.post("/people", `{"name":"` + name + `","password":"` + name + ` password",` + role + "}")
    .text_at("id")
}

pub fn manager_of(store: Str) -> Text { `"role":"manager","store":"` + store + `"` }

pub fn add_store(office: TestClient, store: Str, region: Str) {
  expect office.put("/stores/{store}", json.object().put("region", region).finish()).status() == 200
}

pub fn add_register(office: TestClient, store: Str) -> TestClient {
  reply = office.post("/stores/{store}/registers", `{"label":"front"}`)
  as_user("{store}-register").with_login(reply, token_at: "key")
}

// A store that's ready to trade. Returns its register.
pub fn open_store(office: TestClient, store: Str, region: Str = "north") -> TestClient {
  add_store(office, store, region)
  add_register(office, store)
}

pub fn put_family(office: TestClient, id: Str, words: Str) -> Reply {
  office.put("/families/{id}", json.object().put("products", words.words().list()).finish())
}

// With no words, the promotion is storewide.
pub fn put_promotion(
  office: TestClient,
  id: Str,
  first_day: Str,
  last_day: Str,
  words: Str = "",
) -> Reply {
  days = json.object().put("first_day", first_day).put("last_day", last_day)
  form = if words == "" { days } else { days.put("products", words.words().list()) }
  office.put("/promotions/{id}", form.finish())
}

// Gives the scene head office, and the registers of York in the north and Hull in the south.
pub fn with_families(scene: fn(TestClient, TestClient, TestClient)) {
  with_server(() => {
    office = log_in("office")
    _ = put_family(office, "food", "f1 f2")
    _ = put_family(office, "bowls", "b1 b2")
    scene(office, open_store(office, "york"), open_store(office, "hull", "south"))
  })
}

// Writes "kibble bowl:2" as the items of a receipt or a return: one kibble and two bowls.
fn items(words: Str) -> Text {
  lines = words.words().map(word => {
    (product, quantity) = word.cut(':')
    `{"product":"` + product + `","quantity":` + (quantity else "1") + "}"
  })

  "[{lines.join(",")}]"
}

pub fn receipt(id: Str, words: Str, date: Str = "2027-01-04") -> Text {
  `{"id":"` + id + `","date":"` + date + `","items":` + items(words) + "}"
}

pub fn batch(receipts: [Text]) -> Text { `{"receipts":[` + receipts.join(",") + "]}" }

pub fn return_of(id: Str, receipt_id: Str, words: Str) -> Text {
  `{"id":"` + id + `","receipt":"` + receipt_id + `","items":` + items(words) + "}"
}

// The products that bring the `i`th receipt of these items up to `size`. They're on no other.
pub fn fillers(words: Str, i: Int, size: Int) -> List<Text> {
  name = words.replace(" ", "").replace(":", "")
  List.filled_by(max(size - words.words().count(), 0), n => "{name}-{i}-{n}")
}

// Posts receipts with these items, and two of each filler that it takes to reach `size` products.
// Their ids are the date, the items and a number from 0.
pub fn sell(register: TestClient, times: Int, words: Str, date: Str = "2027-01-04", size: Int = 0) {
  receipts = List.filled_by(times, i => {
    filling = fillers(words, i, size).map(product => " {product}:2").join("")
    receipt("{date} {words} {i}", "{words}{filling}", date)
  })

  expect register.post("/receipts/batch", batch(receipts)).int_at("recorded") == times
}

pub const report_paths: List<Text> = ["/stores/york/pairings", "/pairings", "/comparison"]
pub const by_family = "/pairings?by=family&min_margin=0"

data ShownCodes is json.Json { families: List<Text> = [], products: List<Text> }

// The members of a report's pairing, with each family in brackets.
pub fn members_at(report: Reply, at: Int) -> List<Text> {
  shown = json.decode<ShownCodes>(report.json_at("pairings.{at}"))
  shown.families.map(id => "[{id}]") + shown.products
}

// A report's pairings, each as in "collar+lead 5 survives".
pub fn summary(report: Reply) -> List<Text> {
  List.filled_by(report.int_at("pairings.size"), i => {
    name = members_at(report, i).join("+")
    "{name} {report.int_at("pairings.{i}.all_weeks.together")} {report.text_at("pairings.{i}.verdict")}"
  })
}

// What a report says of one pairing, or a comparison says of it in one region. That's its verdict,
// and then `receipts`, `together`, `expected` and `lift`, in all weeks and in ordinary ones.
pub fn finding(report: Reply, words: Str, region: Int? = none) -> Text {
  listed = List.filled_by(report.int_at("pairings.size"), i => members_at(report, i).join(" "))
  var path = "pairings.{listed.find(words) else return "not listed"}"
  if region is some(at) { path += ".regions.{at}" }
  figures = ["all_weeks", "ordinary_weeks"].map(weeks => {
    ["receipts", "together", "expected", "lift"]
      .map(name => report.json_at("{path}.{weeks}.{name}"))
      .join(" ")
  })

  "{report.text_at("{path}.verdict")}: {figures.join(", ")}"
}
