// What it means for a report to be true of the saved data. Only claims use these.
part of reports

// All that a report is drawn from.
spec data Basis { sales: List<Sale>, grouping: Grouping, promotions: List<Promotion> }

spec fn basis_of(state: State, question: Question, sales: [Sale]) -> Basis {
  promotions = state.promotions.entries().map(((_, promotion)) => promotion)
  Basis { sales, grouping: asked_grouping(state.families, question), promotions }
}

spec fn basis_in(analysis: Analysis) -> Basis {
  Basis { sales: analysis.sales, grouping: analysis.grouping(), promotions: analysis.promotions }
}

spec fn asked_grouping(saved: Families, question: Question) -> Grouping {
  families = saved.entries().map(((id, family)) => NamedFamily { id, products: family.products })
  Grouping { by: question.by, families, separate: question.separate }
}

spec fn shop_sales(state: State, group: Group, shop: Text, question: Question) -> [Sale] {
  receipts = state.ledger.sold(shop, question.from, question.to)
  sales_of(group, shop, receipts, asked_grouping(state.families, question))
}

spec fn region_sales(
  state: State,
  group: Group,
  region: RegionAccess,
  question: Question,
) -> [Sale] {
  region.shops.flat_map(permit => shop_sales(state, group, permit.shop, question))
}

// The regions' sales, all in one group.
spec fn pooled_sales(state: State, regions: [RegionAccess], question: Question) -> [Sale] {
  regions.flat_map(region => region_sales(state, 0, region, question))
}

// The regions' sales, each in the group that its position numbers.
spec fn grouped_sales(state: State, regions: [RegionAccess], question: Question) -> [Sale] {
  last = regions.last() else return []
  group = regions.size - 1
  grouped_sales(state, regions[..group], question) + region_sales(state, group, last, question)
}

// The thresholds are the question's, or else the default for just these sales.
spec fn is_asked(thresholds: Thresholds, sales: [Sale], question: Question) -> Bool {
  thresholds.min_lift == question.min_lift
    and thresholds.min_count == (question.min_count else max(5, (sales.size + 9_999) / 10_000))
    and thresholds.min_margin
      == (question.min_margin else if question.by is :family { 3 } else { 0 })
}

// It's a pair or a triple of the report's members, and no two are the same, or of one family.
spec fn Basis.allows(self, members: [Member]) -> Bool {
  members.size >= 2
    and is_in_order(members)
    and (every member in members { @grouping.has_member(member) })
    and every i in 0..members.size {
      every j in 0..i { not @grouping.are_family(members[j], members[i]) }
    }
}

spec fn Basis.is_frequent(self, members: [Member], thresholds: Thresholds) -> Bool {
  any group: Group {
    sample.receipts_with(@sales, members, group) >= thresholds.min_count
  }
}

spec fn Figures.show(self, evidence: Evidence) -> Bool {
  @receipts == evidence.receipts
    and @together == evidence.together
    and @expected == evidence.expected()
    and @lift == evidence.lift()
}

// The figures come from true counts of the group's receipts, and the verdict from those counts.
// Whatever those are, nothing survives, even tentatively, that chance explains in each store,
// ordinary week and class of size.
spec fn Basis.supports(
  self,
  members: [Member],
  group: Group,
  thresholds: Thresholds,
  verdict: Verdict,
  all_weeks: Figures,
  ordinary_weeks: Figures,
) -> Bool {
  ordinary = mining.ordinary_sales(@sales, @promotions, members)
  if verdict is :survives | :tentative and mining.meet_by_chance(ordinary, members, group) {
    return false
  }

  any finding: Finding {
    finding.counts(@sales, @promotions, members, group)
      and verdict == chance.judge(finding.all, finding.ordinary, thresholds)
      and all_weeks.show(finding.all)
      and ordinary_weeks.show(finding.ordinary)
  }
}

spec fn Pairing.members(self) -> [Member] { members_shown(@families, @products) }

spec fn Compared.members(self) -> [Member] { members_shown(@families, @products) }

spec fn members_shown(families: List<Text>?, products: [Text]) -> [Member] {
  opaque

  products.map(code => Member.product(code)) + (families else []).map(id => Member.family(id))
}

spec fn Pairing.is_true(self, basis: Basis, thresholds: Thresholds) -> Bool {
  opaque

  basis.allows(@members())
    and (@families is none) == (basis.grouping.by is :product)
    and basis.is_frequent(@members(), thresholds)
    and basis.supports(@members(), 0, thresholds, @verdict, @all_weeks, @ordinary_weeks)
}

spec fn Compared.is_true(
  self,
  basis: Basis,
  regions: [RegionAccess],
  thresholds: Thresholds,
) -> Bool {
  opaque

  basis.allows(@members())
    and (@families is none) == (basis.grouping.by is :product)
    and basis.is_frequent(@members(), thresholds)
    and @regions.size == regions.size
    and every group, shown in @regions {
      shown.region == regions[group].name
        and basis.supports(
          @members(),
          group,
          thresholds,
          shown.verdict,
          shown.all_weeks,
          shown.ordinary_weeks,
        )
    }
}

// These two say nothing of `total`, of the order, or of which pairings are left off the page.
spec fn Report.is_true(self, basis: Basis, question: Question) -> Bool {
  thresholds = Thresholds {
    min_count: @min_count,
    min_lift: @min_lift,
    min_margin: @min_margin else 0,
  }

  is_asked(thresholds, basis.sales, question)
    and @min_margin != 0
    and @receipts == basis.sales.count(sale => sale.group == 0)
    and @pairings.all_distinct(pairing => pairing.members())
    and every pairing in @pairings { pairing.is_true(basis, thresholds) }
}

spec fn Comparison.is_true(
  self,
  basis: Basis,
  regions: [RegionAccess],
  question: Question,
) -> Bool {
  thresholds = Thresholds {
    min_count: @min_count,
    min_lift: @min_lift,
    min_margin: @min_margin else 0,
  }

  is_asked(thresholds, basis.sales, question)
    and @min_margin != 0
    and @regions.size == regions.size
    and (every group, shown in @regions {
      shown.region == regions[group].name
        and shown.receipts == basis.sales.count(sale => sale.group == group)
    })
    and @pairings.all_distinct(pairing => pairing.members())
    and every pairing in @pairings { pairing.is_true(basis, regions, thresholds) }
}
