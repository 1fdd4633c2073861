import time
import ./receipt { Line, units_by_product }

test "a basket has each kept product once, in the period of its sale" {
  sunday = time.Date { year: 2027, month: 1, day: 10 }
  lines = ["hay", "bowl", "hay", "lead"].map(product => Line { product, quantity: 2 })
  promotion = Promotion { first_day: sunday, last_day: sunday, products: none }
  var sample = Sample(Grouping {}, [promotion]), receipt = Receipt(sunday, lines)
  receipt.take_back(units_by_product(lines[..2]))
  sample.add(7, "york", receipt)

  expect sample.baskets.size == 1
  basket = sample.baskets[0]
  expect basket.members.map(id => sample.catalog.member(id).code) == ["hay", "lead"]
  expect basket.group == 7
    and basket.period.first_week() == week_of(time.Date { year: 2027, month: 1, day: 4 })
}
