// A receipt: what one customer bought on one day, and what they have brought back since.
import time
import server/store
import ./codes { Code }

pub type Quantity = Int where 1 <= it <= 1_000_000

// One line as a register sends it. A product may be on several.
pub data Line { product: Code, quantity: Quantity }

// `day` is the date in the store, which decides the receipt's week.
pub type Receipt {
  pub readonly day: time.Date,
  pub readonly bought: Map<Text, Int>,
  returned: Map<Text, Int> = Map(),
}

pub Receipt is store.Row

// Adds up the lines of each product.
pub fn units_by_product(lines: [Line]) -> Map<Text, Int> {
  var units = Map<Text, Int>()
  for line in lines { units.get_or_insert(line.product, 0) += line.quantity }
  units
}

pub fn Receipt.new(day: time.Date, lines: [Line]) -> Receipt {
  Receipt { day, bought: units_by_product(lines) }
}

// Whether the two record the same sale, in whatever order it was rung up.
pub fn Receipt.is_same_sale(self, other: Receipt) -> Bool {
  @day == other.day and @bought == other.bought
}

pub fn Receipt.units_returned(self, product: Str) -> Int { @returned.get(product) else 0 }

// How many of the product the customer still has.
pub fn Receipt.units_kept(self, product: Str) -> Int {
  (@bought.get(product) else 0) - @units_returned(product)
}

// The products that count toward combinations: those that haven't been fully returned.
pub fn Receipt.kept_products(self) -> List<Text> {
  @bought.keys().filter(product => @units_kept(product) > 0)
}

// A return of more than the customer still has, or of something that they never bought.
pub data TooMany {}

// Takes back all of these units, or fails and takes back none.
pub fn Receipt.take_back(edit self, units: Map<Text, Int>) {
  if units.any((product, count) => count > @units_kept(product)) { fail TooMany {} }
  for product, count in units { @returned.get_or_insert(product, 0) += count }
}
