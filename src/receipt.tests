const monday = time.Date { year: 2027, month: 1, day: 4 }

fn line(product: Code, quantity: Quantity) -> Line { Line { product, quantity } }

test "an item drops out only when its last unit comes back" {
  var receipt = Receipt(monday, [line("hay", 1), line("bowl", 1), line("hay", 2)])
  receipt.take_back(units_by_product([line("hay", 2)]))
  expect receipt.kept_products() == ["bowl", "hay"]

  receipt.take_back(units_by_product([line("hay", 1)]))
  expect receipt.kept_products() == ["bowl"]
}

test "a return that's refused takes back nothing" {
  var receipt = Receipt(monday, [line("hay", 1), line("bowl", 1)])
  extra = each(line("bowl", 2), line("lead", 1), line("hay", 1))
  expect receipt.take_back(units_by_product([line("hay", 1), extra])) fails TooMany {}
  expect receipt.kept_products() == ["bowl", "hay"]
}

test "a receipt's lines can come in any order, and be split in any way" (lines: List<Line>) {
  halves = lines.reversed().flat_map(whole => {
    half = Quantity.of(whole.quantity / 2) else return [whole]
    [line(whole.product, half), line(whole.product, whole.quantity - half)]
  })

  expect Receipt(monday, halves) == Receipt(monday, lines)
}
