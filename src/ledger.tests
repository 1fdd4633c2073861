// The routes never break a rule in `State.rules`, so these edit the tables by hand. Each expects
// the rule by name, and so fails if that rule is weakened or dropped.
import time
import server/saved_state
import ./receipt { Line }
import ./state { State }

const monday = time.Date { year: 2027, month: 1, day: 4 }

fn hay(units: Size) -> Map<Text, Size> { Map.of_pairs([("hay", units)]) }

// A sale of one bowl and some hay.
fn sale_of(bought: Int, returned: Size = 0, day: time.Date = monday) -> Receipt {
  lines = [Line { product: "bowl", quantity: 1 }, Line { product: "hay", quantity: bought }]
  var sale = Receipt(day, lines)
  sale.take_back(hay(returned)) catch _ { panic("that much was bought") }
  sale
}

fn return_of(units: Map<Text, Size>, sold_at: Str = "york", receipt: Str = "1") -> Return {
  Return { sold_at, receipt, units }
}

// Each of three receipts sold five of hay, and one of those on york's first has come back.
fn trading() -> Ledger {
  var ledger = Ledger.new()
  ledger.receipts.put(("york", "1"), sale_of(5, returned: 1))
  ledger.receipts.put(("york", "2"), sale_of(5))
  ledger.receipts.put(("bath", "1"), sale_of(5))
  ledger.returns.put(("york", "r1"), return_of(hay(1)))
  ledger
}

// The rule that refuses this edit, even from head office.
fn broken_by(make_edit: fn(edit Ledger)) -> Text? {
  before = State { ledger: trading() }
  var after = copy before
  var tx = saved_state.fake_tx("ann", Moment.epoch(), role: access.head_office_role)
  make_edit(edit after.ledger)
  saved_state.run_rules(before, after, edit tx)
  tx.broken_rule.map(broken => "{broken.text()}")
}

test "a sale that's removed or rewritten is refused" {
  rule = "a sale is never removed or rewritten"
  expect broken_by(ledger => ledger.receipts.remove(("york", "2"))) == rule

  other = each(
    sale_of(6),
    sale_of(5, day: time.Date { ..monday, day: 5 }),
    Receipt(monday, [Line { product: "hay", quantity: 5 }]),
  )
  expect broken_by(ledger => ledger.receipts.put(("york", "2"), other)) == rule
}

test "a return that's removed or rewritten is refused, even if its receipt follows" {
  rule = "a return is never removed or rewritten"
  expect rule == broken_by(ledger => {
    ledger.returns.remove(("york", "r1"))
    ledger.receipts.put(("york", "1"), sale_of(5))
  })

  expect rule == broken_by(ledger => {
    ledger.returns.put(("york", "r1"), return_of(hay(2)))
    ledger.receipts.put(("york", "1"), sale_of(5, returned: 2))
  })
}

const units_rule = "a receipt's returned units are those of its saved returns"

test "returned units can't be undone, or raised with no return" {
  changed = sale_of(5, returned: each(0, 2, 5))
  expect broken_by(ledger => ledger.receipts.put(("york", "1"), changed)) == units_rule
  expect broken_by(ledger => ledger.receipts.put(("york", "3"), sale_of(5, returned: 1)))
    == units_rule
}

test "a return can't be saved without reaching its receipt" {
  stray = each(
    return_of(hay(1)),
    return_of(hay(1), receipt: "9"),
    return_of(Map.of_pairs([("lead", Size(1))])),
  )
  expect broken_by(ledger => ledger.returns.put(("york", "r2"), stray)) == units_rule
}

test "a return can't reach another receipt or product, or by another amount" {
  wrong = each(
    return_of(hay(1)),
    return_of(hay(3)),
    return_of(hay(2), receipt: "2"),
    return_of(hay(2), sold_at: "bath"),
    return_of(Map.of_pairs([("bowl", Size(2))])),
  )

  expect units_rule == broken_by(ledger => {
    ledger.returns.put(("york", "r2"), wrong)
    ledger.receipts.put(("york", "1"), sale_of(5, returned: 3))
  })
}

test "sales and returns that agree are allowed, however many one change has" {
  broken = broken_by(ledger => {
    for shop in ["york", "bath"] { ledger.returns.put((shop, "r2"), return_of(hay(2))) }
    ledger.receipts.put(("york", "1"), sale_of(5, returned: 5))
    ledger.receipts.put(("york", "3"), sale_of(1, returned: 1))
    ledger.returns.put(("york", "r3"), return_of(hay(1), receipt: "3"))
  })

  expect broken is none
}
