// A receipt: what one customer bought on one day, and what they have brought back since.
import time
import server/store
import ./codes { Code }

pub type Quantity = Int where 1 <= it <= 1_000_000

// One line as a register sends it. A product may be on several.
pub data Line { product: Code, quantity: Quantity }

// All of a receipt's units of one product.
pub data Item { product: Text, bought: Size, returned: Size = 0 } where returned <= bought

// `day` is the date in the store, which decides the receipt's week. The items are in order of
// product. They aren't a Map, since a row with one takes several times the memory.
pub type Receipt { pub readonly day: time.Date, pub readonly items: List<Item> }
  // So it has each product once. This is also tested of each row that's read from the disk.
  claim every at in 1..@items.size { @items[at - 1].product < @items[at].product }

pub Receipt is store.Row

pub proof fn has_each_product_once(receipt: Receipt) {
  claim every i in 0..receipt.items.size {
    every j in 0..i { receipt.items[j].product != receipt.items[i].product }
  }
}

// The customer still has some of this product.
pub spec fn Receipt.keeps(self, product: Text) -> Bool {
  any item in @items { item.product == product and item.returned != item.bought }
}

pub spec fn Receipt.keeps_any(self) -> Bool {
  any item in @items { item.returned != item.bought }
}

pub type SizeClass = small | medium | large

pub table class_of_size(products: Size) -> SizeClass {
  0..=4 => :small
  5..=9 => :medium
  else  => :large
}

// It goes by the different products that the customer still has, whatever their families.
pub spec fn Receipt.size_class(self) -> SizeClass {
  opaque

  size = @items.count(item => item.returned != item.bought)
  if size >= 10 { :large } else if size >= 5 { :medium } else { :small }
}

pub spec fn Receipt.units_returned(self, product: Text) -> Int {
  @items.sum(item => if item.product == product { item.returned } else { 0 })
}

pub spec fn units_in(lines: [Line], product: Text) -> Int {
  lines.sum(line => if line.product == product { line.quantity } else { 0 })
}

// Adds up the lines of each product.
pub fn units_by_product(lines: [Line]) -> Map<Text, Size> {
  claim every product: Text {
    result.has(product) == lines.any(line => line.product == product)
  }

  claim every product: Text { (result.get(product) else 0) == units_in(lines, product) }

  var units = Map<Text, Size>()
  for line in lines { units.get_or_insert(line.product, 0) += line.quantity }
  units
}

pub fn Receipt.new(day: time.Date, lines: [Line]) -> Receipt {
  claim result.day == day
  claim every item in result.items {
    item.bought == units_in(lines, item.product) and item.returned == 0
  }

  // It has the products of its lines and no others, and each of them counts.
  claim every item in result.items { lines.any(line => line.product == item.product) }
  claim every line in lines { result.keeps(line.product) }

  items = units_by_product(lines).map((product, bought) => Item { product, bought })
  Receipt { day, items: items.sorted_by(item => item.product[..]) }
}

// Whether the two record the same sale, whatever has been returned since.
pub fn Receipt.is_same_sale(self, other: Receipt) -> Bool {
  claim result
    == (@day == other.day and @items.size == other.items.size and every at, item in @items {
      item.product == other.items[at].product and item.bought == other.items[at].bought
    })

  @day == other.day and @as_sold() == other.as_sold()
}

fn Receipt.as_sold(self) -> List<Item> { @items.map(item => Item { ..item, returned: 0 }) }

// The products that count toward combinations: those that haven't been fully returned.
pub fn Receipt.kept_products(self) -> List<Text> {
  claim every product: Text { result.has(product) == @keeps(product) }
  claim result.is_empty() == not @keeps_any()
  claim class_of_size(result.size) == @size_class()

  @items.filter_map(item => if item.returned < item.bought { item.product } else { none })
}

// A return of more than the customer still has, or of something that they never bought.
pub data TooMany {}

pub spec fn Receipt.has_left(self, units: Map<Text, Size>) -> Bool {
  (every product, _ in units {
    any item in @items { item.product == product }
  })
    and every item in @items {
      item.returned + (units.get(item.product) else 0) <= item.bought
    }
}

// Takes back all of these units, or fails and takes back none.
pub fn Receipt.take_back(edit self, units: Map<Text, Size>) {
  claim succeeds == (old self).has_left(units)
  claim if fails { self == old self }
  claim @day == old @day and @items.size == (old @items).size
  claim if succeeds {
    every at, was in old @items {
      @items[at].product == was.product
        and @items[at].bought == was.bought
        and @items[at].returned == was.returned + (units.get(was.product) else 0)
    }
  }

  claim if succeeds {
    every product: Text {
      @units_returned(product) == (old self).units_returned(product) + (units.get(product) else 0)
    }
  }

  were_bought = units.all((product, _) => @items.any(item => item.product == product))
  are_left = @items.all(item => (units.get(item.product) else 0) <= item.bought - item.returned)
  if not (were_bought and are_left) { fail TooMany {} }
  for edit item in @items { item.returned += units.get(item.product) else 0 }
}
