// Reports whose members are whole families.
import server/scenarios { TestClient }
import ./helpers {
  add_person, by_family, finding, log_in, manager_of, put_family, put_promotion, return_of, sell,
  summary, with_families,
}

with scenarios

// Food and bowls meet on six receipts, but no two of their products are frequent together.
fn sell_food_and_bowls(register: TestClient) {
  for words in ["f1 b1", "f2 b2", "f1 f2 b1"] { sell(register, 2, words) }
  sell(register, 6, "hay")
}

test "a report by family finds a pairing that its products split into rare ones" {
  with_families((office, york, _) => {
    sell_food_and_bowls(york)
    expect office.get(by_family).body
      == `{"receipts":12,"min_count":5,"min_lift":1.50,"total":1,"pairings":[`
        + `{"families":["bowls","food"],"products":[],"verdict":"survives",`
        + `"all_weeks":{"receipts":12,"together":6,"expected":3.00,"lift":2.00},`
        + `"ordinary_weeks":{"receipts":12,"together":6,"expected":3.00,"lift":2.00}}]}`

    wary = office.get("/pairings?by=family")
    expect summary(wary) == ["[bowls]+[food] 6 tentative"] and wary.int_at("min_margin") == 3
    for path in ["/pairings", "/pairings?by=product"] {
      expect office.get(path).body
        == `{"receipts":12,"min_count":5,"min_lift":1.50,"total":0,"pairings":[]}`
    }
  })
}

test "a receipt has a family while it keeps any product of it" {
  with_families((office, york, _) => {
    sell_food_and_bowls(york)
    expect york.post("/returns", return_of("r1", "2027-01-04 f1 f2 b1 0", "f1")).status() == 201
    expect finding(office.get(by_family), "[bowls] [food]")
      == "survives: 12 6 3.00 2.00, 12 6 3.00 2.00"

    expect york.post("/returns", return_of("r2", "2027-01-04 f1 f2 b1 0", "f2")).status() == 201
    expect finding(office.get(by_family), "[bowls] [food]")
      == "survives: 12 5 2.50 2.00, 12 5 2.50 2.00"
  })
}

test "a family and a product with the same code are different members" {
  with_families((office, york, _) => {
    for words in ["f1 food", "b1 b2"] { sell(york, 5, words) }
    reply = office.get(by_family)
    expect reply.int_at("total") == 1
    expect finding(reply, "[food] food") == "survives: 10 5 2.50 2.00, 10 5 2.50 2.00"

    _ = put_family(office, "food", "f1 f2 food")
    expect office.get(by_family).int_at("total") == 0
  })
}

test "a family's promotional weeks include those of a product that's never sold" {
  with_families((office, york, _) => {
    sell_food_and_bowls(york)
    _ = put_family(office, "food", "f1 f2 f3")
    _ = put_promotion(office, "new", "2027-01-06", "2027-01-06", "f3")
    expect finding(office.get(by_family), "[bowls] [food]")
      == "inconclusive: 12 6 3.00 2.00, 0 0 0.00 null"

    for words in ["f2", "b1"] { sell(york, 1, words, "2027-01-11") }
    expect finding(office.get(by_family), "[bowls] [food]")
      == "promotion: 14 6 3.50 1.71, 2 0 0.50 0.00"
  })
}

test "popularity can explain families whose products survive, in a manager's own report too" {
  with_families((office, york, hull) => {
    for words in ["f1 b1", "f2", "b2", "hay"] { sell(york, 5, words) }
    sell(hull, 20, "hay")
    expect finding(office.get(by_family), "[bowls] [food]")
      == "popularity: 40 5 5.00 1.00, 40 5 5.00 1.00"
    expect finding(office.get("/pairings"), "b1 f1") == "survives: 40 5 1.25 4.00, 40 5 1.25 4.00"

    _ = add_person(office, "mia", manager_of("york"))
    mia = log_in("mia")
    expect finding(mia.get("/stores/york/pairings?by=family"), "[bowls] [food]")
      == "popularity: 20 5 5.00 1.00, 20 5 5.00 1.00"
    expect mia.get("/stores/hull/pairings?by=family").status() == 404
    expect mia.get("/stores/hull/pairings?family=mat").status() == 404
    for path in ["/pairings", "/comparison"] { expect mia.get("{path}?by=family").status() == 403 }
  })
}

test "ties are ranked by families and then by products, and a product asks for its family" {
  with_families((office, york, _) => {
    for words in ["f1 b1 mat", "hay"] { sell(york, 5, words) }
    reply = office.get(by_family)
    names = ["[bowls] mat", "[bowls] [food]", "[bowls] [food] mat", "[food] mat"]
    all = summary(reply)
    expect all == names.map(name => "{name.replace(" ", "+")} 5 survives")
    for name in names {
      expect finding(reply, name) == "survives: 10 5 2.50 2.00, 10 5 2.50 2.00"
    }

    expect summary(office.get("{by_family}&product=f2")) == all[1..]
    expect summary(office.get("{by_family}&product=mat")) == [all[0], all[2], all[3]]
    expect summary(office.get("{by_family}&product=food")) == []
    expect summary(office.get("{by_family}&size=2&offset=1")) == [all[1], all[3]]
  })
}

test "a family keeps the pairings that have it, or one of its products" {
  with_families((office, york, _) => {
    for words in ["f1 b1 mat", "hay"] { sell(york, 5, words) }
    expect summary(office.get("{by_family}&family=bowls&product=mat"))
      == ["[bowls]+mat 5 survives", "[bowls]+[food]+mat 5 survives"]

    reply = office.get("/pairings?family=food")
    expect summary(reply) == ["b1+f1 5 survives", "b1+f1+mat 5 survives", "f1+mat 5 survives"]
    expect finding(reply, "f1 mat") == "survives: 10 5 2.50 2.00, 10 5 2.50 2.00"
    expect not reply.contains("families")

    // The product mat isn't in the family mat.
    _ = put_family(office, "mat", "rug")
    for by in ["product", "family"] {
      expect office.get("/comparison?by={by}&family=mat").int_at("total") == 0
      expect office.get("/comparison?by={by}&family=food").int_at("total") == 3
    }
  })
}
