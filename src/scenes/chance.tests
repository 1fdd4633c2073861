// What chance gives a pairing, by store, week and class of size.
import server/scenarios { TestClient }
import ./helpers {
  by_family, fillers, finding, log_in, open_store, put_family, put_promotion, return_of, sell,
  with_server,
}

with scenarios

// On these 20 receipts, a filter and a net meet just as often as chance gives.
fn sell_aquatics(register: TestClient) {
  for words in ["filter net", "filter", "net", "hay"] { sell(register, 5, words) }
}

const unrelated: List<Text> = ["a:2 b:2", "a:2", "b:2", "c:2"]

// On these 20 receipts of one size, a and b meet just as often as chance gives.
fn sell_unrelated(register: TestClient, size: Int) {
  for words in unrelated { sell(register, 5, words, size: size) }
}

const sizes_apart = "popularity: 40 5 5.00 1.00, 40 5 5.00 1.00"
const sizes_pooled = "survives: 40 5 2.50 2.00, 40 5 2.50 2.00"

test "products that meet by chance in the one store that stocks them don't survive" {
  with_server(() => {
    office = log_in("office")
    sell_aquatics(open_store(office, "york"))
    sell(open_store(office, "leeds"), 20, "hay")
    by_chance = "popularity: 40 5 5.00 1.00, 40 5 5.00 1.00"
    expect finding(office.get("/pairings"), "filter net") == by_chance
    expect finding(office.get("/comparison"), "filter net", region: 0) == by_chance
  })
}

test "chance is worked out for each week, from Monday to Sunday" {
  (hay_day, answer) = each(
    ("2027-01-11", "popularity: 40 5 5.00 1.00, 40 5 5.00 1.00"),
    ("2027-01-10", "survives: 40 5 2.50 2.00, 40 5 2.50 2.00"),
  )

  with_server(() => {
    office = log_in("office")
    york = open_store(office, "york")
    sell_aquatics(york)
    sell(york, 20, "hay", hay_day)
    expect finding(office.get("/pairings"), "filter net") == answer
    expect finding(office.get("/stores/york/pairings"), "filter net") == answer
    expect finding(office.get("/comparison"), "filter net", region: 0) == answer

    // A week that's cut short has only the receipts that the report counts.
    expect finding(office.get("/pairings?to=2027-01-09"), "filter net")
      == "popularity: 20 5 5.00 1.00, 20 5 5.00 1.00"
  })
}

test "ordinary weeks leave out what chance gives in the promotional ones" {
  with_server(() => {
    office = log_in("office")
    york = open_store(office, "york")
    sell_aquatics(york)
    sell(open_store(office, "leeds"), 20, "hay")
    sell(york, 10, "filter net", "2027-01-11")
    sell(york, 30, "hay", "2027-01-11")
    _ = put_promotion(office, "nets", "2027-01-11", "2027-01-17", "net")
    expect finding(office.get("/pairings"), "filter net")
      == "promotion: 80 15 7.50 2.00, 40 5 5.00 1.00"
  })
}

test "each store's part is rounded down, so a pair that's just at the threshold survives" {
  with_server(() => {
    office = log_in("office")
    (york, leeds) = (open_store(office, "york"), open_store(office, "leeds"))
    for words in ["collar lead", "collar", "hay"] { sell(york, 5, words) }
    expect finding(office.get("/pairings"), "collar lead")
      == "survives: 15 5 3.33 1.50, 15 5 3.33 1.50"

    sell(leeds, 2, "collar lead")
    sell(leeds, 4, "hay")
    expect finding(office.get("/pairings"), "collar lead")
      == "survives: 21 7 4.00 1.75, 21 7 4.00 1.75"
  })
}

test "products that meet by chance on the larger receipts don't survive, in any report" {
  with_server(() => {
    office = log_in("office")
    york = open_store(office, "york")
    sell_unrelated(york, 5)
    sell(york, 20, "hay:2")
    expect finding(office.get("/pairings"), "a b") == sizes_apart
    expect finding(office.get("/stores/york/pairings"), "a b") == sizes_apart
    expect finding(office.get("/comparison"), "a b", region: 0) == sizes_apart
  })
}

test "a receipt is small with 1 to 4 products, medium with 5 to 9, and large with more" {
  (size, hay_size, answer) = each(
    (5, 4, sizes_apart),
    (9, 10, sizes_apart),
    (4, 1, sizes_pooled),
    (5, 9, sizes_pooled),
    (10, 30, sizes_pooled),
  )

  with_server(() => {
    office = log_in("office")
    york = open_store(office, "york")
    sell_unrelated(york, size)
    sell(york, 20, "hay:2", size: hay_size)
    expect finding(office.get("/pairings"), "a b") == answer
  })
}

test "a receipt's size goes by the products that it still has" {
  with_server(() => {
    office = log_in("office")
    york = open_store(office, "york")
    sell_unrelated(york, 5)
    sell(york, 20, "hay:2")
    for unit, answer in [sizes_apart, "popularity: 40 5 6.67 0.75, 40 5 6.67 0.75"] {
      for i in 0..5 {
        expect york.post("/returns", return_of("r{unit}-{i}", "2027-01-04 c:2 {i}", "c")).status()
          == 201
      }

      expect finding(office.get("/pairings"), "a b") == answer
    }
  })
}

test "by family, a receipt's size still counts its products" {
  with_server(() => {
    office = log_in("office")
    york = open_store(office, "york")
    sell_unrelated(york, 5)
    sell(york, 20, "hay:2")
    all = unrelated.flat_map(words => [0, 1, 2, 3, 4].flat_map(i => fillers(words, i, 5)))
    expect put_family(office, "misc", all.join(" ")).status() == 200
    for path in [by_family, "{by_family}&separate={all[0]}"] {
      expect finding(office.get(path), "a b") == sizes_apart
    }
  })
}

test "a pair that beats chance in each class of size survives, though pooling would hide it" {
  with_server(() => {
    office = log_in("office")
    york = open_store(office, "york")
    for (times, words) in [(3, "a b"), (17, "a"), (20, "hay")] { sell(york, times, words) }
    for (times, words) in [(3, "a:2 b:2"), (17, "b:2"), (20, "hay:2")] {
      sell(york, times, words, size: 5)
    }

    expect finding(office.get("/pairings"), "a b") == "survives: 80 6 3.00 2.00, 80 6 3.00 2.00"
  })
}

test "chance gives a triple the largest of its three splits' sums" {
  with_server(() => {
    office = log_in("office")
    (york, leeds) = (open_store(office, "york"), open_store(office, "leeds"))
    for (times, words) in [(5, "a b c"), (5, "a"), (10, "hay")] { sell(york, times, words) }
    for (times, words) in [(5, "a b c"), (3, "b"), (2, "hay")] { sell(leeds, times, words) }
    expect finding(office.get("/pairings"), "a b c") == "survives: 30 10 5.25 1.90, 30 10 5.25 1.90"
  })
}

test "a triple can survive though a different split explains it in each store" {
  with_server(() => {
    office = log_in("office")
    for (store, best_seller) in [("york", "a"), ("leeds", "b")] {
      register = open_store(office, store)
      sell(register, 5, "a b c")
      sell(register, 15, best_seller)
      expect finding(office.get("/stores/{store}/pairings"), "a b c")
        == "popularity: 20 5 5.00 1.00, 20 5 5.00 1.00"
    }

    expect finding(office.get("/pairings"), "a b c") == "survives: 40 10 6.25 1.60, 40 10 6.25 1.60"
  })
}
