// The routes never remove or rewrite a row, so these do it on purpose to see the rules notice.
import time
import ./receipt { Line }

fn sale_of(units: Int) -> Receipt {
  Receipt(time.Date { year: 2027, month: 1, day: 4 }, [Line { product: "hay", quantity: units }])
}

test "a sale that's removed or rewritten is noticed" {
  var before = Ledger.new()
  before.receipts.put(("york", "1"), sale_of(1))
  expect before.keeps_sales(Ledger.new()) and not Ledger.new().keeps_sales(before)

  var after = copy before
  after.receipts.put(("york", "1"), sale_of(2))
  expect not after.keeps_sales(before)
}

test "a return that's removed or rewritten is noticed" {
  var before = Ledger.new()
  before.returns.put(("york", "r1"), Return { sold_at: "york", receipt: "1", units: Map() })
  expect before.keeps_returns(Ledger.new()) and not Ledger.new().keeps_returns(before)

  var after = copy before
  after.returns.put(("york", "r1"), Return { sold_at: "york", receipt: "2", units: Map() })
  expect not after.keeps_returns(before)
}
