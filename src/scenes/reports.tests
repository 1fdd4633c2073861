// Which receipts a report counts, who gets it, and which pairings it shows.
import server/scenarios
import ./helpers {
  add_person, add_store, batch, log_in, manager_of, open_store, put_family, put_promotion, receipt,
  return_of, sell, summary, with_server,
}

with scenarios

test "a store's report counts receipts and not quantities, and compares them with chance" {
  with_server(() => {
    office = log_in("office")
    york = open_store(office, "york")
    expect office.get("/stores/york/pairings").body
      == `{"receipts":0,"min_count":5,"min_lift":1.50,"total":0,"pairings":[]}`

    sell(york, 6, "lead:4 collar:9 lead")
    sell(york, 2, "lead")
    sell(york, 12, "hay", "2027-01-11")
    _ = put_promotion(office, "winter", "2027-01-17", "2027-01-20", "lead")
    expect office.get("/stores/york/pairings").json_at("pairings")
      == `[{"products":["collar","lead"],"verdict":"popularity",`
        + `"all_weeks":{"receipts":20,"together":6,"expected":6.00,"lift":1.00},`
        + `"ordinary_weeks":{"receipts":8,"together":6,"expected":6.00,"lift":1.00}}]`
  })
}

test "a report follows returns, families and promotions as they change" {
  with_server(() => {
    office = log_in("office")
    york = open_store(office, "york")
    sell(york, 6, "lead:2 collar")
    sell(york, 12, "hay")
    expect summary(office.get("/pairings")) == ["collar+lead 6 survives"]

    _ = york.post("/returns", return_of("r1", "2027-01-04 lead:2 collar 0", "lead"))
    expect summary(office.get("/pairings")) == ["collar+lead 6 survives"]
    _ = york.post("/returns", return_of("r2", "2027-01-04 lead:2 collar 0", "lead"))
    expect summary(office.get("/pairings")) == ["collar+lead 5 survives"]

    _ = put_promotion(office, "new-year", "2027-01-01", "2027-01-04")
    expect summary(office.get("/pairings")) == ["collar+lead 5 inconclusive"]
    _ = put_family(office, "walking", "lead collar")
    expect summary(office.get("/pairings")) == []
  })
}

test "a report pairs products of different families, by the families that are saved now" {
  with_server(() => {
    office = log_in("office")
    sell(open_store(office, "york"), 5, "small large bowl")
    _ = put_family(office, "kibble", "small large")
    _ = put_family(office, "dishes", "bowl")
    expect summary(office.get("/pairings"))
      == ["bowl+large 5 popularity", "bowl+small 5 popularity"]

    _ = put_family(office, "kibble", "small")
    _ = put_family(office, "dishes", "bowl large")
    expect summary(office.get("/pairings"))
      == ["bowl+small 5 popularity", "large+small 5 popularity"]

    _ = office.delete("/families/dishes")
    expect summary(office.get("/pairings?size=3")) == ["bowl+large+small 5 popularity"]
  })
}

test "a report has the receipts of just its own stores and days, however far off those are" {
  with_server(() => {
    office = log_in("office")
    days = ["0000-01-01", "1969-12-31", "1970-01-01", "2027-01-04", "9999-12-31"]
    for (store, region) in [("yor", "nort"), ("york", "north"), ("york2", "north2")] {
      register = open_store(office, store, region)
      for day in days { sell(register, 1, "hay", day) }
    }

    for path in ["/stores/york/pairings?", "/pairings?region=north&"] {
      expect office.get(path).int_at("receipts") == days.size
      for last in 0..days.size {
        for first in 0..=last {
          expect office.get("{path}from={days[first]}&to={days[last]}").int_at("receipts")
            == last - first + 1
        }
      }
    }
  })
}

test "a manager gets their own store's report, and a buyer gets any" {
  with_server(() => {
    office = log_in("office")
    sell(open_store(office, "york"), 5, "lead collar")
    sell(open_store(office, "york2"), 6, "tank pump")
    sell(open_store(office, "bath", "south"), 7, "hay bowl")
    _ = add_person(office, "mia", manager_of("york"))
    _ = add_person(office, "ben", `"role":"buyer"`)
    (mia, ben) = (log_in("mia"), log_in("ben"))
    expect summary(mia.get("/stores/york/pairings")) == ["collar+lead 5 popularity"]
    expect mia.get("/stores/york2/pairings").status() == 404
    expect mia.get("/pairings").status() == 403
      and mia.get("/pairings?region=north").status() == 403
    expect mia.get("/comparison").status() == 403
    expect ben.get("/stores/bath/pairings").int_at("receipts") == 7
    expect ben.get("/pairings?region=north&region=north").int_at("receipts") == 11
    expect ben.get("/pairings").int_at("receipts") == 18
  })
}

test "a report is ranked, and can be filtered and paged" {
  with_server(() => {
    office = log_in("office")
    york = open_store(office, "york")
    sell(york, 5, "lead collar bag")
    sell(york, 15, "hay bag", "2027-01-05")
    sell(york, 10, "tank pump bag", "2027-01-06")
    all = summary(office.get("/pairings"))
    expect all[..3]
      == ["pump+tank 10 survives", "collar+lead 5 survives", "bag+collar 5 popularity"]
    expect summary(office.get("/pairings?offset=1&limit=2")) == all[1..3]
    expect office.get("/pairings?limit=1").int_at("total") == 9
    expect summary(office.get("/pairings?offset=99")) == []
    expect summary(office.get("/pairings?verdict=survives&min_lift=3.01")) == [all[1]]
    expect summary(office.get("/pairings?size=3&product=tank")) == ["bag+pump+tank 10 popularity"]
    expect summary(office.get("/pairings?size=2&min_count=11")) == ["bag+hay 15 popularity"]
    expect office.get("/pairings?from=2027-01-05&to=2027-01-05").int_at("receipts") == 15
  })
}

test "a comparison judges a pairing in each region, by that region's receipts" {
  with_server(() => {
    office = log_in("office")
    expect office.get("/comparison").int_at("regions.size") == 0
    (york, bath) = (open_store(office, "york"), open_store(office, "bath", "south"))
    add_store(office, "bristol", "west")
    sell(york, 5, "lead collar")
    sell(york, 15, "hay")
    sell(bath, 2, "lead collar")

    // This pair is frequent across the chain, but in no region.
    for register in [york, bath] { sell(register, 3, "tank pump") }

    reply = office.get("/comparison")
    expect reply.json_at("regions")
      == `[{"region":"north","receipts":23},{"region":"south","receipts":5},{"region":"west","receipts":0}]`
    expect reply.int_at("total") == 1
      and reply.json_at("pairings.0.products") == `["collar","lead"]`
    expect [0, 1, 2].map(at => reply.text_at("pairings.0.regions.{at}.verdict"))
      == ["survives", "rare", "rare"]
    expect reply.json_at("pairings.0.regions.1.all_weeks")
      == `{"receipts":5,"together":2,"expected":0.80,"lift":2.50}`
    expect reply.json_at("pairings.0.regions.2.all_weeks")
      == `{"receipts":0,"together":0,"expected":0.00,"lift":null}`
    expect office.get("/comparison?region=south&region=west").int_at("total") == 0
    expect office.get("/comparison?verdict=rare").json_at("pairings") == reply.json_at("pairings")
    expect office.get("/comparison?verdict=rare&region=north").int_at("total") == 0

    // A store takes its past receipts along to its new region.
    add_store(office, "bath", "north")
    expect office.get("/comparison").int_at("total") == 2
  })
}

test "a comparison isn't refused for combinations that are frequent in no region" {
  with_server(() => {
    office = log_in("office")
    words = List.filled_by(150, i => "p{i}").join(" ")
    form = batch(List.filled_by(3, i => receipt("{i}", words)))
    for (store, region) in [("york", "north"), ("bath", "south")] {
      expect open_store(office, store, region).post("/receipts/batch", form).status() == 200
    }

    reply = office.get("/comparison")
    expect reply.status() == 200 and reply.int_at("total") == 0
  })
}
