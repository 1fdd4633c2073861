// Gathers the receipts of one report, and turns each into a basket.
import ./basket { Basket, Group, Product }
import ./calendar { Periods, Promotion, Week, have_same_promotions, week_of }
import ./catalog { Catalog }
import ./codes { Code }
import ./receipt { Receipt }

// A receipt that a report counts. Only claims use this.
pub data Sale { group: Group, receipt: Receipt }

pub spec fn Sale.has_all(self, codes: [Text]) -> Bool {
  every code in codes { @receipt.keeps(code) }
}

// How many of the group's receipts still have all of these products.
pub spec fn receipts_with(sales: [Sale], codes: [Text], group: Group) -> Int {
  sales.count(sale => sale.has_all(codes) and sale.group == group)
}

// The basket is in the sale's group, and has just the products that the customer kept.
pub spec fn is_basket_of(basket: Basket, sale: Sale, catalog: Catalog) -> Bool {
  basket.group == sale.group
    and (every code: Text {
      sale.receipt.keeps(code)
        == (catalog.product_of(code) is some(product) and basket.products.has(product))
    })
    and every product in basket.products {
      any code: Text { catalog.product_of(code) == product }
    }
}

pub spec fn are_baskets_of(baskets: [Basket], sales: [Sale], catalog: Catalog) -> Bool {
  baskets.size == sales.size
    and every at, sale in sales { is_basket_of(baskets[at], sale, catalog) }
}

// Each basket's week has the same promotions as the week of its sale.
pub spec fn are_dated_like(baskets: [Basket], sales: [Sale], promotions: [Promotion]) -> Bool {
  baskets.size == sales.size and every at, sale in sales {
    have_same_promotions(promotions, baskets[at].week, week_of(sale.receipt.day))
  }
}

pub type Sample {
  pub readonly catalog: Catalog,
  pub readonly periods: Periods,
  pub readonly baskets: List<Basket> = [],
  pub readonly weeks: Set<Week> = Set(),
  pub readonly sales: ProofOnly<List<Sale>> = proof_only([]),
}
  claim are_baskets_of(@baskets, @sales, @catalog)
  claim are_dated_like(@baskets, @sales, @periods.promotions)
  claim every basket in @baskets { @weeks.has(basket.week) }

pub fn Sample.new(families: [List<Code>], take promotions: List<Promotion>) -> Sample {
  claim result.families() == families and result.sales.is_empty()
  claim result.promotions() == old promotions

  Sample { catalog: Catalog(families), periods: Periods(promotions) }
}

pub spec fn Sample.families(self) -> [List<Code>] { @catalog.families }

pub spec fn Sample.promotions(self) -> [Promotion] { @periods.promotions }

// A receipt whose items have all come back is left out, as if the sale had never happened.
pub fn Sample.add(edit self, group: Group, receipt: Receipt) {
  claim @sales == old @sales + if receipt.keeps_any() { [Sale { group, receipt }] } else { [] }
  claim (old @baskets).is_prefix_of(@baskets)
  claim @families() == (old self).families() and @promotions() == (old self).promotions()

  kept = receipt.kept_products()
  if kept.is_empty() { return }

  week = @periods.start_of(week_of(receipt.day))
  @weeks.add(week)
  @baskets.push(Basket(group, week, @catalog.products_for(kept)))
  @sales = proof_only(@sales + [Sale { group, receipt }])
}

pub spec fn sales_of(group: Group, receipts: [Receipt]) -> [Sale] {
  receipts.filter(receipt => receipt.keeps_any()).map(receipt => Sale { group, receipt })
}

pub fn Sample.add_all(edit self, group: Group, receipts: [Receipt]) {
  claim @sales == old @sales + sales_of(group, receipts)
  claim @families() == (old self).families() and @promotions() == (old self).promotions()

  for receipt in receipts { @add(group, receipt) }
}

pub fn Sample.size(self) -> Size {
  claim result == @sales.size

  @baskets.size
}

pub fn Sample.into_catalog(take self) -> Catalog { take @catalog }
