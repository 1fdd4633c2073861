// Lemmas that carry what's proved of baskets and paths over to receipts and members.
part of mining

pub spec fn Analysis.has_found(self, combination: Combination) -> Bool {
  combination.path.size >= 2 and @tree.should_have(combination.path) and @is_named(combination)
}

// The combination's members are those of its path, in order.
spec fn Analysis.is_named(self, combination: Combination) -> Bool {
  Combination { path, members } = combination
  has_rising_families(path, -1)
    and is_in_order(members)
    and members.size == path.size
    and @catalog.names(members, path)
}

spec fn Analysis.are_promotional(self, periods: Set<Period>, members: [Member]) -> Bool {
  every period: Period {
    periods.has(period) == any member in members { @schedule.promotes(member, period) }
  }
}

// A path has one list of members, and a list of members has one path.
proof fn has_one_name(analysis: Analysis, one: Combination, other: Combination) {
  require analysis.is_named(one), analysis.is_named(other)

  claim (one.members == other.members) == (one.path == other.path)

  if one.members == other.members {
    prove every id in one.path { other.path.has(id) }
    prove every id in other.path { one.path.has(id) }
    same_members_sorted(one.path, other.path, (a, b) => a.family < b.family)
  }

  if one.path == other.path {
    prove every member in one.members { other.members.has(member) }
    prove every member in other.members { one.members.has(member) }
    same_members_sorted(one.members, other.members, (a, b) => a < b)
  }
}

// Counting the baskets that have a path is counting the sales that have its members.
proof fn counts_agree(
  baskets: [Basket],
  sales: [Sale],
  catalog: Catalog,
  members: [Member],
  path: [MemberId],
  group: Group,
) {
  require are_baskets_of(baskets, sales, catalog), catalog.names(members, path)

  claim support(baskets, path, group, Set()) == receipts_with(sales, members, group)
  decreases sales.size

  if sales.size > 0 {
    last = sales.size - 1
    counts_agree(baskets[..last], sales[..last], catalog, members, path, group)
    prove sales[last].has_all(members) == every id in path { baskets[last].members.has(id) }
  }
}

// That goes for every group, so the tree and the receipts agree on what's frequent.
proof fn groups_agree(analysis: Analysis, members: [Member], path: [MemberId]) {
  require analysis.catalog.names(members, path)

  claim every group: Group {
    holding(analysis.tree.baskets(), path).count(basket => basket.group == group)
      == receipts_with(analysis.sales, members, group)
  } by {
    counts_agree(analysis.tree.baskets(), analysis.sales, analysis.catalog, members, path, group)
  }
}

pub proof fn found_is_wanted(analysis: Analysis, combination: Combination) {
  require analysis.has_found(combination)

  claim should_list(analysis, combination.members)
  claim every member in combination.members { analysis.grouping().has_member(member) }

  Combination { path, members } = combination
  groups_agree(analysis, members, path)
  prove every i in 0..members.size {
    every j in 0..i { not analysis.grouping().are_family(members[j], members[i]) }
  } by {
    catalog.tells_apart(analysis.catalog, members[j], members[i])
  }
}

spec fn ids_of(catalog: Catalog, members: [Member]) -> [MemberId] {
  members.map(member => catalog.id_of(member) else MemberId { family: 0, number: 0 })
}

// Where the tree would have these members.
spec fn path_of(catalog: Catalog, members: [Member]) -> [MemberId] {
  ids_of(catalog, members).sorted_by(id => id.family)
}

// A frequent list of members is on some receipt, so each has a number, and the tree has them.
proof fn wanted_is_found(analysis: Analysis, members: List<Member>) {
  require should_list(analysis, members)

  claim analysis.has_found(Combination { path: path_of(analysis.catalog, members), members })

  path = path_of(analysis.catalog, members)
  ids = ids_of(analysis.catalog, members)
  prove any sale in analysis.sales { sale.has_all(members) }
  prove every member in members { analysis.catalog.id_of(member) is not none }
  prove every i in 0..members.size {
    every j in 0..i { ids[j].family != ids[i].family }
  } by {
    catalog.tells_apart(analysis.catalog, members[j], members[i])
  }

  permutation_distinct(ids, path, id => id.family)
  prove has_rising_families(path, -1)
  prove analysis.catalog.names(members, ids)
  prove analysis.catalog.names(members, path)
  groups_agree(analysis, members, path)
}

proof fn evidence_carries_over(
  analysis: Analysis,
  combination: Combination,
  evidence: Evidence,
  group: Group,
  baskets: [Basket],
  sales: [Sale],
) {
  require analysis.is_named(combination), are_baskets_of(baskets, sales, analysis.catalog)
  require evidence_matches_baskets(evidence, baskets, combination.path, group, Set())

  claim evidence_matches_receipts(evidence, sales, combination.members, group)

  Combination { path, members } = combination
  counts_agree(baskets, sales, analysis.catalog, [], [], group)
  counts_agree(baskets, sales, analysis.catalog, members, path, group)
  prove every id in path {
    every member in members {
      if analysis.catalog.id_of(member) == id {
        support(baskets, [id], group, Set()) == receipts_with(sales, [member], group)
      }
    }
  } by {
    counts_agree(baskets, sales, analysis.catalog, [member], [id], group)
  }
}

proof fn finding_carries_over(
  analysis: Analysis,
  combination: Combination,
  finding: Finding,
  group: Group,
  promotional: Set<Period>,
) {
  require analysis.is_named(combination)
  require analysis.are_promotional(promotional, combination.members)
  require is_chance(finding.all.by_chance, analysis.sales, combination.members, group)
  require is_chance(
    finding.ordinary.by_chance,
    ordinary_sales(analysis.sales, analysis.promotions, combination.members),
    combination.members,
    group,
  )
  require evidence_matches_baskets(
    finding.all,
    analysis.tree.baskets(),
    combination.path,
    group,
    Set(),
  )
  require evidence_matches_baskets(
    finding.ordinary,
    analysis.tree.baskets(),
    combination.path,
    group,
    promotional,
  )

  claim finding_matches_receipts(
    finding, analysis.sales, analysis.promotions, combination.members, group,
  )

  baskets = analysis.tree.baskets()
  evidence_carries_over(analysis, combination, finding.all, group, baskets, analysis.sales)

  // The same goes for the baskets and the sales that are left without the promotional weeks.
  Combination { path, members } = combination
  removal_agrees(
    baskets, analysis.sales, analysis.catalog, analysis.promotions, members, promotional,
  )
  removal_matches_baskets(finding.ordinary, baskets, path, group, promotional)
  sales_left = ordinary_sales(analysis.sales, analysis.promotions, members)
  baskets_left = outside(baskets, promotional)
  evidence_carries_over(analysis, combination, finding.ordinary, group, baskets_left, sales_left)
}

spec fn outside(baskets: [Basket], periods: Set<Period>) -> [Basket] {
  baskets.filter(basket => not periods.has(basket.period))
}

// Counting without some periods is counting the baskets that are outside them.
proof fn removal_matches_baskets(
  evidence: Evidence,
  baskets: [Basket],
  path: [MemberId],
  group: Group,
  periods: Set<Period>,
) {
  require evidence_matches_baskets(evidence, baskets, path, group, periods)

  claim evidence_matches_baskets(evidence, outside(baskets, periods), path, group, Set())

  support_outside(baskets, [], group, periods)
}

proof fn support_outside(baskets: [Basket], path: [MemberId], group: Group, periods: Set<Period>) {
  claim support(baskets, path, group, periods)
    == support(outside(baskets, periods), path, group, Set())
}

// Leaving out the promotional periods' baskets is leaving out the promotional weeks' sales.
proof fn removal_agrees(
  baskets: [Basket],
  sales: [Sale],
  catalog: Catalog,
  promotions: [Promotion],
  members: [Member],
  periods: Set<Period>,
) {
  require are_baskets_of(baskets, sales, catalog), are_dated_like(baskets, sales, promotions)
  require every basket in baskets {
    periods.has(basket.period)
      == is_promotional(promotions, catalog.grouping(), members, basket.period.first_week())
  }

  claim are_baskets_of(
    outside(baskets, periods),
    ordinary_sales(sales, promotions, members),
    catalog,
  )
  decreases sales.size

  if sales.size > 0 {
    last = sales.size - 1
    removal_agrees(baskets[..last], sales[..last], catalog, promotions, members, periods)
  }
}

proof fn support_only_falls(
  baskets: [Basket],
  fewer: [MemberId],
  more: [MemberId],
  group: Group,
  fewer_periods: Set<Period>,
  more_periods: Set<Period>,
) {
  require every id in fewer { more.has(id) }
  require every period: Period {
    if fewer_periods.has(period) { more_periods.has(period) }
  }

  claim support(baskets, more, group, more_periods) <= support(baskets, fewer, group, fewer_periods)
}
