// Posting returns.
import tasks
import server/scenarios
import ./helpers { log_in, open_store, receipt, return_of, with_server }

with scenarios

test "a return is applied once, and only to what's left on its receipt" {
  with_server(() => {
    office = log_in("office")
    york = open_store(office, "york")
    expect york.post("/returns", return_of("r1", "1", "hay")).text_at("error") == "unknown_receipt"
    _ = york.post("/receipts", receipt("1", "hay:3 bowl"))
    expect york.post("/returns", return_of("r1", "1", "hay")).status() == 201
    expect york.post("/returns", return_of("r1", "1", "hay")).status() == 200
    expect york.post("/returns", return_of("r1", "1", "bowl")).text_at("error") == "id_reused"
    for words in ["hay:3", "hay:2 hay", "hay lead"] {
      expect york.post("/returns", return_of("r2", "1", words)).text_at("error")
        == "too_many_returned"
    }

    // Sending the receipt again doesn't undo its return.
    expect york.post("/receipts", receipt("1", "hay:3 bowl")).status() == 200
    expect office.get("/stores/york/receipts/1").json_at("items")
      == `[{"product":"bowl","bought":1,"returned":0},{"product":"hay","bought":3,"returned":1}]`
  })
}

test "an item can go back to another store" {
  with_server(() => {
    office = log_in("office")
    (york, leeds) = (open_store(office, "york"), open_store(office, "leeds"))
    for register in [york, leeds] { _ = register.post("/receipts", receipt("1", "hay")) }
    form = `{"id":"r1","receipt":"1","sold_at":"york","items":[{"product":"hay","quantity":1}]}`
    expect leeds.post("/returns", form).status() == 201
    expect office.get("/stores/york/receipts/1").int_at("items.0.returned") == 1
    expect office.get("/stores/leeds/receipts/1").int_at("items.0.returned") == 0
  })
}

test "when three registers take back two units at the same time, one is refused" {
  with_server(() => {
    york = open_store(log_in("office"), "york")
    _ = york.post("/receipts", receipt("1", "hay:2"))
    statuses = simulate(
      only: [],
      () => tasks.map_index(3, i => york.post("/returns", return_of("r{i}", "1", "hay")).status()),
    )
    expect statuses.sorted() == [201, 201, 409]
  })
}

test "when one return is sent three times at once, it's applied once" {
  with_server(() => {
    office = log_in("office")
    york = open_store(office, "york")
    _ = york.post("/receipts", receipt("1", "hay:9"))
    statuses = simulate(
      only: [],
      () => tasks.map_index(3, _ => york.post("/returns", return_of("r1", "1", "hay")).status()),
    )
    expect statuses.sorted() == [200, 200, 201]
    expect office.get("/stores/york/receipts/1").int_at("items.0.returned") == 1
  })
}

test "whatever fails, an accepted return is kept, and none is applied twice" {
  with_server(() => {
    office = log_in("office")
    york = open_store(office, "york")
    _ = york.post("/receipts", receipt("1", "hay:9"))
    replies =
      simulate(() => tasks.map_index(3, i => york.post("/returns", return_of("r{i}", "1", "hay"))))
    for i, reply in replies {
      again = york.post("/returns", return_of("r{i}", "1", "hay")).status()
      if reply.end is :status(201) { expect again == 200 }
    }

    expect office.get("/stores/york/receipts/1").int_at("items.0.returned") == 3
  })
}
