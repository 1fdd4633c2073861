// A receipt, reduced to what mining needs.
import ./calendar { Week }

// A product and its family, as numbers that mean something only within one report.
pub data Product { family: Size, number: Size }

// A report splits its receipts into groups, such as regions, which are judged separately.
pub type Group = Int

// It has no quantities, and no product twice, so it can only count once toward a combination.
pub type Basket {
  pub readonly group: Group,
  pub readonly week: Week,
  pub readonly products: List<Product>,
}

pub fn Basket.new(group: Group, week: Week, products: [Product]) -> Basket {
  var distinct = List<Product>()
  for product in products { distinct.push_unique(product) }
  Basket { group, week, products: distinct }
}
