// A receipt: what one customer bought on one day.
import time
import server/store
import ./codes { Code }

pub type Quantity = Int where 1 <= it <= 1_000_000

// One line as a register sends it. A product may be on several.
pub data Line { product: Code, quantity: Quantity }

// `day` is the date in the store, which decides the receipt's week.
pub type Receipt { pub readonly day: time.Date, pub readonly bought: Map<Text, Int> }

pub Receipt is store.Row

// Adds up the lines of each product.
pub fn units_by_product(lines: [Line]) -> Map<Text, Int> {
  var units = Map<Text, Int>()
  for line in lines { units.get_or_insert(line.product, 0) += line.quantity }
  units
}

pub fn Receipt.new(day: time.Date, lines: [Line]) -> Receipt {
  Receipt { day, bought: units_by_product(lines) }
}

// Whether the two record the same sale, in whatever order it was rung up.
pub fn Receipt.is_same_sale(self, other: Receipt) -> Bool {
  @day == other.day and @bought == other.bought
}
