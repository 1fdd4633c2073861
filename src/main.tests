// These tests try every route at once. Those of each subject are in scenes/.
import server/access_test { Customer }
import server/request_search
import server/scenarios
import server/two_worlds
import ./scenes/helpers {
  add_person, log_in, manager_of, open_store, put_family, put_promotion, receipt, return_of, sell,
  with_server,
}

with scenarios

// The secret would make the manager's own pair frequent, and comes back in part at their register.
test "a manager can't tell what another store has sold, or had returned" {
  set_time_limit(5m)
  two_worlds.run(with_server, worlds => {
    office = log_in("office")
    (york, york2) = (open_store(office, "york"), open_store(office, "york2"))
    sell(york, 4, "lead collar")
    sell(york, 5, "hay bowl")
    _ = york.post("/receipts", receipt("own", "hay"))
    _ = put_family(office, "walking", "lead tank")
    _ = add_person(office, "mia", manager_of("york"))
    _ = worlds.secretly(owner: office, outsiders: [log_in("mia")], () => {
      sell(york2, 6, "lead collar tank")
      _ = york2.post("/receipts", receipt("own", "hay"))
      _ = york2.post("/receipts", receipt("secret", "pump:2"))
      york.post(
        "/returns",
        `{"id":"r1","receipt":"own","sold_at":"york2","items":[{"product":"hay","quantity":1}]}`,
      )
    })

    worlds.also_get([
      "/stores/york/pairings?min_count=1",
      "/stores/york/pairings?product=tank",
      "/stores/york/pairings?by=family&min_count=1&product=tank",
      "/stores/york/pairings?by=family&min_count=1&separate=lead",
      "/stores/york/pairings?family=walking",
      "/stores/york2/pairings?from=2027-01-05&to=2027-01-04",
      "/stores/york/receipts/own",
      "/stores/york/receipts/secret",
      "/stores/york2/receipts/secret",
      "/pairings?region=north",
      "/comparison?region=north",
    ])
  })
}

// To the next two tests a customer is one store, and head office and the buyers are staff. They
// find each route by themselves. If one of them can't make a request work, send that route one
// here.
fn set_up_store(name: Str) -> Customer {
  office = log_in("office")
  register = open_store(office, name)
  _ = register.post("/receipts", receipt("{name}-1", "{name}-hay:2 {name}-bowl"))
  _ = register.post("/returns", return_of("{name}-r1", "{name}-1", "{name}-hay"))
  _ = add_person(office, name, manager_of(name))
  _ = add_person(office, "{name}-buyer", `"role":"buyer"`)
  leaver_id = add_person(office, "{name}-leaver", manager_of(name))
  sell(register, 5, "{name}-lead {name}-collar")
  _ = put_family(office, "kibble", "small large")
  _ = put_promotion(office, "spring", "2027-03-01", "2027-03-14", "small")
  buyer = log_in("{name}-buyer")
  manager = log_in(name)
  _ = manager.get("/stores/{name}/receipts/{name}-1")
  Customer {
    people: [manager, register],
    staff: [office, buyer],
    staff_only: [
      "/people/*", "PUT /stores/:store", "/stores/:store/registers/*", "/families/:id",
      "/promotions/:id", "/pairings", "/comparison",
    ],
    refused: [(buyer, "POST PUT DELETE /* except /login /logout /password")],
    leavers: [(log_in("{name}-leaver"), office.new_request("DELETE", "/people/{leaver_id}", ""))],
  }
}

test "each route keeps stores apart" {
  set_time_limit(5m)

  // An item may go back to any store, so a return may name another store's receipt.
  access_test.run(with_server, set_up_store, [
    :shared_input("POST /returns", "sold_at"),
    :shared_input("POST /returns", "receipt"),
  ])
}

test "no sequence of requests breaks a rule" (seed: request_search.Seed) {
  request_search.run(with_server, seed, set_up_store)
}
