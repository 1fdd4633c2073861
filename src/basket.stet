// A receipt, reduced to what mining needs.
import ./calendar { Week }
import ./receipt { SizeClass }

// A product and its family, as numbers that mean something only within one report. By family, a
// whole family is mined as one product.
pub data Product { family: Size, number: Size }

// A report splits its receipts into groups, such as regions, which are judged separately.
pub type Group = Int

// Chance is worked out for each store, week and class of size.
pub data Stratum { shop: Text, week: Week, size_class: SizeClass }

// A report's strata, each with the week that stands for its period. A cell is a position among
// them.
pub type Cells = Map<Stratum, Week>
pub type Cell = Int

// It has no quantities, and no product twice, so it can only count once toward a combination.
pub type Basket {
  pub readonly group: Group,
  pub readonly week: Week,  // It stands for its whole period (see calendar.Periods).
  pub readonly cell: Cell,
  pub readonly products: List<Product>,
}
  claim every i in 0..@products.size {
    every j in 0..i { @products[i] != @products[j] }
  }

pub fn Basket.new(group: Group, week: Week, cell: Cell, products: [Product]) -> Basket {
  claim result.group == group and result.week == week and result.cell == cell
  claim every product: Product { result.products.has(product) == products.has(product) }

  var distinct = List<Product>()
  for product in products { distinct.push_unique(product) }
  Basket { group, week, cell, products: distinct }
}

pub spec fn having(baskets: [Basket], product: Product) -> [Basket] {
  opaque

  baskets.filter(basket => basket.products.has(product))
}

// The baskets that have every product of the combination.
pub spec fn holding(baskets: [Basket], combination: [Product]) -> [Basket] {
  baskets.filter(basket => every product in combination { basket.products.has(product) })
}
