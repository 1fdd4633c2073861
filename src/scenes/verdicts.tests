// How promotional weeks, launches and the margin decide a verdict.
import server/scenarios { TestClient }
import ./helpers {
  finding, log_in, open_store, put_promotion, return_of, sell, summary, with_families, with_server,
}

with scenarios

// Chews are on promotion in the first week, and aren't sold in the second.
fn launch_chews(office: TestClient, register: TestClient) {
  _ = put_promotion(office, "launch", "2027-01-04", "2027-01-10", "chew")
  for words in ["chew toy", "hay"] { sell(register, 5, words) }
  for words in ["toy", "hay"] { sell(register, 5, words, "2027-01-11") }
}

test "a pairing survives by its ordinary weeks, though it doesn't beat chance in all weeks" {
  with_server(() => {
    office = log_in("office")
    york = open_store(office, "york")
    for words in ["a b", "hay"] { sell(york, 5, words) }
    for words in ["a b", "a"] { sell(york, 20, words, "2027-01-11") }
    _ = put_promotion(office, "p", "2027-01-11", "2027-01-11", "a")
    expect finding(office.get("/pairings"), "a b") == "survives: 50 25 22.50 1.11, 10 5 2.50 2.00"
  })
}

test "a promotion removes just its own week, at the start of 1970 and at the end of time" {
  with_server(() => {
    office = log_in("office")
    york = open_store(office, "york")
    for day in ["1969-12-29", "9999-12-31"] { _ = put_promotion(office, day, day, day, "a") }
    for day in ["1969-12-28", "1970-01-04", "1970-01-05", "9999-12-27"] {
      for words in ["a b", "hay"] { sell(york, 5, words, day) }
    }

    expect finding(office.get("/pairings"), "a b") == "survives: 40 20 10.00 2.00, 20 10 5.00 2.00"
  })
}

test "a launch is inconclusive until its product is sold in an ordinary week" {
  with_server(() => {
    office = log_in("office")
    york = open_store(office, "york")
    launch_chews(office, york)
    at_launch = "inconclusive: 20 5 2.50 2.00, 10 0 0.00 null"
    expect finding(office.get("/pairings"), "chew toy") == at_launch

    sell(york, 1, "chew", "2027-01-11")
    expect finding(office.get("/pairings"), "chew toy")
      == "promotion: 21 5 2.95 1.69, 11 0 0.45 0.00"

    expect york.post("/returns", return_of("r1", "2027-01-11 chew 0", "chew")).status() == 201
    expect finding(office.get("/pairings"), "chew toy") == at_launch

    // A sale that the report doesn't count makes no difference.
    sell(york, 1, "chew", "2027-01-12")
    expect finding(office.get("/pairings?to=2027-01-11"), "chew toy") == at_launch
  })
}

test "each region's own receipts say whether a product was only sold on promotion" {
  with_server(() => {
    office = log_in("office")
    launch_chews(office, open_store(office, "york"))
    launch_chews(office, open_store(office, "bath", "south"))

    // This store sells no toys, so chance still gives the pair nothing in ordinary weeks.
    sell(open_store(office, "wells", "south"), 1, "chew", "2027-01-11")
    reply = office.get("/comparison")
    expect finding(reply, "chew toy", region: 0) == "inconclusive: 20 5 2.50 2.00, 10 0 0.00 null"
    expect finding(reply, "chew toy", region: 1) == "promotion: 21 5 2.50 2.00, 11 0 0.00 null"
  })
}

test "a margin sets a pairing apart as tentative, by each region's own figures" {
  with_families((office, york, hull) => {
    for words in ["f1 b1", "hay"] {
      sell(york, 36, words)
      sell(hull, 35, words)
    }

    (plain, wary) = (office.get("/comparison"), office.get("/comparison?min_margin=3"))
    for (reply, name, in_south) in [
      (plain, "b1 f1", "survives"),
      (wary, "b1 f1", "tentative"),
      (office.get("/comparison?by=family"), "[bowls] [food]", "tentative"),
    ] {
      expect finding(reply, name, region: 0) == "survives: 72 36 18.00 2.00, 72 36 18.00 2.00"
      expect finding(reply, name, region: 1) == "{in_south}: 70 35 17.50 2.00, 70 35 17.50 2.00"
    }

    expect wary.body.contains(`"min_lift":1.50,"min_margin":3,`)
      and not plain.contains("min_margin")
    expect office.get("/comparison?min_margin=0").body == plain.body
    expect summary(office.get("/stores/hull/pairings?min_margin=3&verdict=tentative"))
      == ["b1+f1 35 tentative"]
    expect summary(office.get("/pairings?min_margin=10")) == ["b1+f1 71 tentative"]
  })
}

test "a tentative pairing comes after those that survive, even with more receipts beyond chance" {
  with_families((office, york, hull) => {
    for words in ["f1 b1", "hay"] { sell(york, 35, words) }
    for (times, words) in [(12, "collar lead"), (132, "hay")] { sell(hull, times, words) }
    reply = office.get("/pairings?by=family")
    expect summary(reply) == ["collar+lead 12 survives", "[bowls]+[food] 35 tentative"]
    expect reply.json_at("pairings.0.families") == "[]"
    expect finding(reply, "collar lead") == "survives: 214 12 1.00 12.00, 214 12 1.00 12.00"
    expect finding(reply, "[bowls] [food]") == "tentative: 214 35 17.50 2.00, 214 35 17.50 2.00"
    expect summary(office.get("/pairings?by=family&verdict=tentative")) == summary(reply)[1..]
  })
}
