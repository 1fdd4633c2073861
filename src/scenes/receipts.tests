// Posting receipts, one at a time and in batches.
import tasks
import server/scenarios
import ./helpers { batch, log_in, open_store, receipt, with_server }

with scenarios

test "a receipt is recorded once, and its id can't be used for another sale" {
  with_server(() => {
    office = log_in("office")
    (york, leeds) = (open_store(office, "york"), open_store(office, "leeds"))
    expect york.post("/receipts", receipt("1/7", "kibble bowl kibble:2")).status() == 201
    expect york.post("/receipts", receipt("1/7", "bowl kibble:3")).status() == 200
    expect york.post("/receipts", receipt("1/7", "bowl kibble")).status() == 409
    expect york.post("/receipts", receipt("1/7", "bowl kibble:3", "2027-01-05")).status() == 409
    expect leeds.post("/receipts", receipt("1/7", "hay")).status() == 201

    saved = office.get("/stores/york/receipts/1%2F7")
    expect saved.int_at("items.size") == 2 and saved.text_at("date") == "2027-01-04"
    expect saved.text_at("items.1.product") == "kibble" and saved.int_at("items.1.bought") == 3
  })
}

test "a receipt needs a register's key, a real date and positive quantities" {
  with_server(() => {
    office = log_in("office")
    york = open_store(office, "york")
    expect office.post("/receipts", receipt("1", "hay")).status() == 401
    for bad in [
      receipt("1", ""),
      receipt("1", "hay:0"),
      receipt("1", "hay:-1"),
      receipt("", "hay"),
      receipt("1", "hay", "2027-02-30"),
    ] {
      expect york.post("/receipts", bad).status() == 400
    }

    key_id = office.get("/stores/york/registers").text_at("registers.0.id")
    expect office.delete("/stores/york/registers/{key_id}").status() == 204
    expect york.post("/receipts", receipt("1", "hay")).status() == 401
  })
}

test "a code's limit is in bytes, and a receipt that no path can name is still counted" {
  with_server(() => {
    office = log_in("office")
    york = open_store(office, "york")
    expect york.post("/receipts", receipt("..", "é".repeat(32))).status() == 201
    too_long = york.post("/receipts", receipt("2", "é".repeat(33)))
    expect too_long.status() == 400 and too_long.text_at("field") == "items[0].product"
    expect office.get("/stores/york/receipts/%2E%2E").status() == 400

    empty = york.post("/receipts/batch", batch([]))
    expect empty.status() == 200 and empty.body == `{"recorded":0,"repeated":0}`
    expect office.get("/pairings").int_at("receipts") == 1
  })
}

test "a batch is saved whole or not at all" {
  with_server(() => {
    office = log_in("office")
    york = open_store(office, "york")
    first = york.post("/receipts/batch", batch([
      receipt("1", "hay"),
      receipt("1", "hay"),
      receipt("2", "bowl"),
    ]))
    expect first.body == `{"recorded":2,"repeated":1}`

    refused = york.post("/receipts/batch", batch([receipt("3", "hay"), receipt("2", "lead")]))
    expect refused.status() == 409 and refused.text_at("field") == "receipts[1].id"
    expect office.get("/stores/york/receipts/3").status() == 404
  })
}

test "when registers send one receipt at the same time, just one of them records it" {
  with_server(() => {
    york = open_store(log_in("office"), "york")
    statuses = simulate(
      only: [],
      () => tasks.map_index(3, _ => york.post("/receipts", receipt("1", "hay")).status()),
    )
    expect statuses.sorted() == [200, 200, 201]
  })
}

// This runs many times, with a crash, a power loss or a failed write at each step in turn.
test "whatever fails, an accepted receipt is kept, and the others can be sent again" {
  with_server(() => {
    office = log_in("office")
    york = open_store(office, "york")
    replies = simulate(() => tasks.map_index(3, i => york.post("/receipts", receipt("{i}", "hay"))))
    for i, reply in replies {
      again = york.post("/receipts", receipt("{i}", "hay")).status()
      if reply.end is :status(201) { expect again == 200 }
      expect office.get("/stores/york/receipts/{i}").int_at("items.0.bought") == 1
    }
  })
}

test "whatever fails, a batch is kept whole or not at all, and no report sees a part of it" {
  with_server(() => {
    office = log_in("office")
    york = open_store(office, "york")
    form = batch(List.filled_by(3, i => receipt("{i}", "hay")))
    replies = simulate(() => tasks.map_index(2, i => {
      if i == 0 { york.post("/receipts/batch", form) } else { office.get("/pairings") }
    }))

    if replies[1].end is :status(200) { expect replies[1].int_at("receipts") is 0 | 3 }
    repeated = york.post("/receipts/batch", form).int_at("repeated")
    expect repeated == 3 or (repeated == 0 and replies[0].end is not :status(200))
    expect office.get("/pairings").int_at("receipts") == 3
  })
}
