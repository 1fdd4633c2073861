// Gathers the receipts of one report, and turns each into a basket.
import ./basket { Basket, Group, Product }
import ./calendar { Week, week_of }
import ./catalog { Catalog }
import ./codes { Code }
import ./receipt { Receipt }

// A receipt that a report counts. Only claims use this.
pub data Sale { group: Group, receipt: Receipt }

pub spec fn Sale.has_all(self, codes: [Text]) -> Bool {
  every code in codes { @receipt.keeps(code) }
}

// How many of the group's receipts still have all of these products, outside the `removed` weeks.
pub spec fn receipts_with(sales: [Sale], codes: [Text], group: Group, removed: Set<Week>) -> Int {
  sales.count(
    sale => sale.has_all(codes)
      and sale.group == group
      and not removed.has(week_of(sale.receipt.day))
  )
}

// The basket is in the sale's group and week, and has just the products that the customer kept.
pub spec fn is_basket_of(basket: Basket, sale: Sale, catalog: Catalog) -> Bool {
  basket.group == sale.group
    and basket.week == week_of(sale.receipt.day)
    and (every code: Text {
      sale.receipt.keeps(code)
        == (catalog.product_of(code) is some(product) and basket.products.has(product))
    })
    and every product in basket.products {
      any code: Text { catalog.product_of(code) == product }
    }
}

pub spec fn are_baskets_of(baskets: [Basket], sales: [Sale], catalog: Catalog) -> Bool {
  baskets.size == sales.size
    and every at, sale in sales { is_basket_of(baskets[at], sale, catalog) }
}

pub type Sample {
  pub readonly catalog: Catalog,
  pub readonly baskets: List<Basket> = [],
  pub readonly weeks: Set<Week> = Set(),
  pub readonly sales: ProofOnly<List<Sale>> = proof_only([]),
}
  claim are_baskets_of(@baskets, @sales, @catalog)
  claim every basket in @baskets { @weeks.has(basket.week) }

pub fn Sample.new(families: [List<Code>]) -> Sample {
  claim result.families() == families and result.sales.is_empty()

  Sample { catalog: Catalog(families) }
}

pub spec fn Sample.families(self) -> [List<Code>] { @catalog.families }

// A receipt whose items have all come back is left out, as if the sale had never happened.
pub fn Sample.add(edit self, group: Group, receipt: Receipt) {
  claim @sales == old @sales + if receipt.keeps_any() { [Sale { group, receipt }] } else { [] }
  claim (old @baskets).is_prefix_of(@baskets)
  claim @families() == (old self).families()

  kept = receipt.kept_products()
  if kept.is_empty() { return }

  week = week_of(receipt.day)
  @weeks.add(week)
  @baskets.push(Basket(group, week, @catalog.products_for(kept)))
  @sales = proof_only(@sales + [Sale { group, receipt }])
}

pub spec fn sales_of(group: Group, receipts: [Receipt]) -> [Sale] {
  receipts.filter(receipt => receipt.keeps_any()).map(receipt => Sale { group, receipt })
}

pub fn Sample.add_all(edit self, group: Group, receipts: [Receipt]) {
  claim @sales == old @sales + sales_of(group, receipts)
  claim @families() == (old self).families()

  for receipt in receipts { @add(group, receipt) }
}

pub fn Sample.size(self) -> Size {
  claim result == @sales.size

  @baskets.size
}

pub fn Sample.into_catalog(take self) -> Catalog { take @catalog }
