// Gathers the receipts of one report, and turns each into a basket.
import ./basket { Basket, Cells, Group, MemberId, Stratum }
import ./calendar { Period, Promotion, Timeline, have_same_promotions, week_of }
import ./catalog { Catalog }
import ./claims/sales { Sale, sales_of }
import ./grouping { Grouping, Member }
import ./receipt { Receipt, class_of_size }

// The basket is in the sale's group, and has just the members that the customer kept.
pub spec fn is_basket_of(basket: Basket, sale: Sale, catalog: Catalog) -> Bool {
  basket.group == sale.group
    and sale.grouping == catalog.grouping()
    and (every member: Member {
      sale.has(member) == (catalog.id_of(member) is some(id) and basket.members.has(id))
    })
    and every id in basket.members {
      any member: Member { catalog.id_of(member) == id }
    }
}

pub spec fn are_baskets_of(baskets: [Basket], sales: [Sale], catalog: Catalog) -> Bool {
  baskets.size == sales.size
    and every at, sale in sales { is_basket_of(baskets[at], sale, catalog) }
}

// Each basket's period has the same promotions as the week of its sale.
pub spec fn are_dated_like(baskets: [Basket], sales: [Sale], promotions: [Promotion]) -> Bool {
  baskets.size == sales.size and every at, sale in sales {
    have_same_promotions(promotions, baskets[at].period.first_week(), week_of(sale.receipt.day))
  }
}

// Each basket's cell is the stratum of its sale.
pub spec fn are_placed_like(baskets: [Basket], sales: [Sale], cells: Cells) -> Bool {
  baskets.size == sales.size and every at, sale in sales {
    cells.entry_list().get(baskets[at].cell) is some(entry) and entry.key == sale.stratum()
  }
}

pub type Sample {
  pub readonly catalog: Catalog,
  pub readonly timeline: Timeline,
  pub readonly baskets: List<Basket> = [],
  pub readonly periods: Set<Period> = Set(),
  pub readonly cells: Cells = Map(),
  pub readonly sales: ProofOnly<List<Sale>> = proof_only([]),
}
  claim are_baskets_of(@baskets, @sales, @catalog)
  claim are_dated_like(@baskets, @sales, @timeline.promotions)
  claim every basket in @baskets { @periods.has(basket.period) }
  claim are_placed_like(@baskets, @sales, @cells)
  claim every stratum, period in @cells {
    @periods.has(period)
      and have_same_promotions(@timeline.promotions, period.first_week(), stratum.week)
  }

pub fn Sample.new(take grouping: Grouping, take promotions: List<Promotion>) -> Sample {
  claim result.grouping() == old grouping and result.sales.is_empty()
  claim result.promotions() == old promotions

  Sample { catalog: Catalog(grouping), timeline: Timeline(promotions) }
}

pub spec fn Sample.grouping(self) -> Grouping { @catalog.grouping() }

pub spec fn Sample.promotions(self) -> [Promotion] { @timeline.promotions }

// A receipt whose items have all come back is left out, as if the sale had never happened.
pub fn Sample.add(edit self, group: Group, shop: Str, receipt: Receipt) {
  spec sale = Sale { group, shop, receipt, grouping: (old self).grouping() }
  claim @sales == old @sales + if receipt.keeps_any() { [sale] } else { [] }
  claim (old @baskets).is_prefix_of(@baskets)
  claim @grouping() == (old self).grouping() and @promotions() == (old self).promotions()

  kept = receipt.kept_products()
  if kept.is_empty() { return }

  week = week_of(receipt.day)
  period = @timeline.period_of(week)
  @periods.add(period)
  stratum = Stratum { shop, week, size_class: class_of_size(kept.size) }
  cell = @cells.position_or_insert(stratum, period)
  basket = Basket(group, period, cell, @catalog.assign_ids(kept))
  proof one_more_basket(@baskets, @sales, old @catalog, basket, sale, @catalog)
  @baskets.push(basket)
  @sales = proof_only(@sales + [sale])
}

proof fn one_more_basket(
  baskets: [Basket],
  sales: [Sale],
  before: Catalog,
  basket: Basket,
  sale: Sale,
  after: Catalog,
) {
  require are_baskets_of(baskets, sales, before), is_basket_of(basket, sale, after)
  require after.grouping() == before.grouping()
  require every member: Member {
    if before.id_of(member) is some(known) { after.id_of(member) == known }
  }

  claim are_baskets_of(baskets + [basket], sales + [sale], after)

  prove every at, earlier in sales { is_basket_of(baskets[at], earlier, after) }
}

pub fn Sample.add_all(edit self, group: Group, shop: Str, receipts: [Receipt]) {
  claim @sales == old @sales + sales_of(group, shop, receipts, @grouping())
  claim @grouping() == (old self).grouping() and @promotions() == (old self).promotions()

  for receipt in receipts { @add(group, shop, receipt) }
}

pub fn Sample.size(self) -> Size {
  claim result == @sales.size

  @baskets.size
}

pub fn Sample.into_catalog(take self) -> Catalog { take @catalog }
