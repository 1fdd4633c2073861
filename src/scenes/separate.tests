// Reports by family that count one product apart from its family.
import server/scenarios { TestClient }
import ./helpers {
  add_person, by_family, finding, log_in, manager_of, members_at, put_family, put_promotion,
  report_paths, return_of, sell, summary, with_families,
}

with scenarios

const f1_apart = "/pairings?by=family&min_margin=0&separate=f1"
const f2_apart = "/pairings?by=family&min_margin=0&separate=f2"

// f1 goes with bowls, but f2 drowns that in their family.
fn sell_two_flavors(register: TestClient) {
  for words in ["f1 b1", "f1 b2"] { sell(register, 3, words) }
  for words in ["f2", "b2", "hay"] { sell(register, 6, words) }
}

test "a separate product shows a pairing that its family drowns, in that report alone" {
  with_families((office, york, _) => {
    sell_two_flavors(york)
    saved = office.get("/families").body
    expect office.get(f1_apart).body
      == `{"receipts":24,"min_count":5,"min_lift":1.50,"total":1,"pairings":[`
        + `{"families":["bowls"],"products":["f1"],"verdict":"survives",`
        + `"all_weeks":{"receipts":24,"together":6,"expected":3.00,"lift":2.00},`
        + `"ordinary_weeks":{"receipts":24,"together":6,"expected":3.00,"lift":2.00}}]}`
    expect summary(office.get("/pairings?by=family&separate=f1")) == ["[bowls]+f1 6 tentative"]

    whole = office.get(by_family)
    expect whole.int_at("total") == 1
    expect finding(whole, "[bowls] [food]") == "popularity: 24 6 6.00 1.00, 24 6 6.00 1.00"
    expect office.get("/families").body == saved
  })
}

test "a separate product's family goes by its other products" {
  with_families((office, york, _) => {
    sell_two_flavors(york)
    reply = office.get(f2_apart)
    expect reply.int_at("total") == 1
    expect finding(reply, "[bowls] [food]") == "survives: 24 6 3.00 2.00, 24 6 3.00 2.00"

    // With no others, it's on no receipt, but can still be asked for.
    _ = put_family(office, "food", "f1")
    expect summary(office.get("{f1_apart}&family=food&min_count=1")) == ["[bowls]+f1 6 survives"]
  })
}

test "separating nothing, or a product that's in no family, changes nothing" {
  with_families((office, york, _) => {
    sell_two_flavors(york)
    for code in ["hay", "never-sold", "food", ""] {
      expect office.get("{by_family}&separate={code}").body == office.get(by_family).body
    }

    expect office.get("/pairings?separate=").body == office.get("/pairings").body
  })
}

test "a separate product that's returned drops out of its receipt" {
  with_families((office, york, _) => {
    sell_two_flavors(york)
    expect york.post("/returns", return_of("r1", "2027-01-04 f1 b1 0", "f1")).status() == 201
    expect finding(office.get(f1_apart), "[bowls] f1") == "survives: 24 5 2.50 2.00, 24 5 2.50 2.00"
  })
}

test "a separate product doesn't share its promotional weeks with its family" {
  with_families((office, york, _) => {
    sell_two_flavors(york)
    for (promoted, expected) in [
      ("f2", "survives: 24 6 3.00 2.00, 24 6 3.00 2.00"),
      ("f1", "inconclusive: 24 6 3.00 2.00, 0 0 0.00 null"),
    ] {
      _ = put_promotion(office, "new", "2027-01-06", "2027-01-06", promoted)
      expect finding(office.get(f1_apart), "[bowls] f1") == expected
      expect finding(office.get(f2_apart), "[bowls] [food]") == expected
    }
  })
}

test "a separate product is asked for by its own code, or by its family" {
  with_families((office, york, _) => {
    for (times, words) in [(5, "f1 b1"), (5, "f2 mat"), (10, "hay")] { sell(york, times, words) }
    reply = office.get(f1_apart)
    all = summary(reply)
    expect all == ["[bowls]+f1 5 survives", "[food]+mat 5 survives"]
    for name in ["[bowls] f1", "[food] mat"] {
      expect finding(reply, name) == "survives: 20 5 1.25 4.00, 20 5 1.25 4.00"
    }

    expect summary(office.get("{f1_apart}&product=f1")) == [all[0]]
    expect summary(office.get("{f1_apart}&family=bowls")) == [all[0]]
    expect summary(office.get("{f1_apart}&product=f2")) == [all[1]]
    expect summary(office.get("{f1_apart}&family=food")) == all
  })
}

test "no report pairs a separate product with its own family" {
  with_families((office, york, _) => {
    for words in ["f1 f2 b1", "hay"] { sell(york, 5, words) }
    for path in report_paths {
      reply = office.get("{path}?by=family&separate=f1")
      expect reply.int_at("total") == 2
      expect members_at(reply, 0) == ["[bowls]", "f1"]
      expect members_at(reply, 1) == ["[bowls]", "[food]"]
    }
  })
}

test "a comparison and a manager's own report can count a product separately" {
  with_families((office, york, hull) => {
    sell_two_flavors(york)
    for words in ["f1", "b1"] { sell(hull, 5, words) }
    query = "by=family&min_margin=0&separate=f1"
    in_north = "survives: 24 6 3.00 2.00, 24 6 3.00 2.00"
    reply = office.get("/comparison?{query}")
    expect finding(reply, "[bowls] f1", region: 0) == in_north
    expect finding(reply, "[bowls] f1", region: 1) == "rare: 10 0 2.50 0.00, 10 0 2.50 0.00"

    _ = add_person(office, "mia", manager_of("york"))
    mia = log_in("mia")
    expect finding(mia.get("/stores/york/pairings?{query}"), "[bowls] f1") == in_north
    for asked in [query, "separate=f1"] {
      expect mia.get("/stores/hull/pairings?{asked}").status() == 404
      expect mia.get("/pairings?{asked}").status() == 403
    }
  })
}
