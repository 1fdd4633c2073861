// Lemmas that carry a sum over a report's cells over to the strata of its receipts.
part of mining

proof fn largest_is_chance(
  analysis: Analysis,
  combination: Combination,
  sums: [Int],
  largest: Int,
  sales: [Sale],
  group: Group,
) {
  require analysis.catalog.names(combination.members, combination.path)
  require sums.size == combination.path.size
  require sums.has(largest), every sum in sums { sum <= largest }
  require every at, id in combination.path {
    every member in combination.members {
      if analysis.catalog.id_of(member) == id {
        sums[at] == sum_of_parts(sales, combination.members, member, group)
      }
    }
  }

  claim is_chance(largest, sales, combination.members, group)
}

// What the spreads give one split is its sum of parts, in all weeks and in ordinary ones.
proof fn split_adds_up(
  analysis: Analysis,
  combination: Combination,
  at: Int,
  member: Member,
  group: Group,
  promotional: Set<Period>,
  sums: ByChance,
) {
  require analysis.is_named(combination), 0 <= at < combination.path.size
  require analysis.catalog.id_of(member) == combination.path[at]
  require analysis.are_promotional(promotional, combination.members)
  require sums.adds_up(
    analysis.cells,
    promotional,
    cell => split_part(analysis.tree.baskets(), combination.path, at, group, cell),
  )

  spec ordinary = ordinary_sales(analysis.sales, analysis.promotions, combination.members)
  claim sums.all == sum_of_parts(analysis.sales, combination.members, member, group)
  claim sums.ordinary == sum_of_parts(ordinary, combination.members, member, group)

  Combination { path, members } = combination
  cells = analysis.cells
  prove every cell in 0..cells.size {
    split_part(analysis.tree.baskets(), path, at, group, cell)
      == part_of(sales_at(analysis.sales, cells, cell), members, member, group)
  } by {
    parts_agree(analysis, combination, at, member, group, cell)
  }

  prove every cell in 0..cells.size {
    part_of(sales_at(ordinary, cells, cell), members, member, group)
      == if is_removed(cells, cell, promotional) {
        0
      } else {
        part_of(sales_at(analysis.sales, cells, cell), members, member, group)
      }
  } by {
    ordinary_part(analysis, members, member, group, promotional, cell)
  }

  sum_over_cells(analysis.sales, cells, members, member, group)
  sum_over_cells(ordinary, cells, members, member, group)
}

spec fn split_part(baskets: [Basket], path: [MemberId], at: Int, group: Group, cell: Int) -> Int {
  if not (0 <= at < path.size) { return 0 }
  chance.part(
    in_cell(holding(baskets, [path[at]]), group, cell),
    in_cell(holding(baskets, path[..at] + path[at + 1..]), group, cell),
    in_cell(holding(baskets, []), group, cell),
  )
}

spec fn sales_at(sales: [Sale], cells: Cells, cell: Int) -> [Sale] {
  entry = cells.entry_list().get(cell) else return []
  sales_in(sales, entry.key)
}

proof fn parts_agree(
  analysis: Analysis,
  combination: Combination,
  at: Int,
  member: Member,
  group: Group,
  cell: Int,
) {
  require analysis.is_named(combination), 0 <= at < combination.path.size
  require analysis.catalog.id_of(member) == combination.path[at], 0 <= cell < analysis.cells.size

  claim split_part(analysis.tree.baskets(), combination.path, at, group, cell)
    == part_of(sales_at(analysis.sales, analysis.cells, cell), combination.members, member, group)

  Combination { path, members } = combination
  (baskets, sales, cells) = (analysis.tree.baskets(), analysis.sales, analysis.cells)
  rest = path[..at] + path[at + 1..]
  rest_is_named(analysis, combination, at, member)
  cell_agrees(baskets, sales, analysis.catalog, cells, [], [], group, cell)
  cell_agrees(baskets, sales, analysis.catalog, cells, [member], [path[at]], group, cell)
  cell_agrees(baskets, sales, analysis.catalog, cells, others(members, member), rest, group, cell)
}

proof fn rest_is_named(analysis: Analysis, combination: Combination, at: Int, member: Member) {
  require analysis.is_named(combination), 0 <= at < combination.path.size
  require analysis.catalog.id_of(member) == combination.path[at]

  claim analysis.catalog.names(
    others(combination.members, member),
    combination.path[..at] + combination.path[at + 1..],
  )

  Combination { path, members } = combination
  rest = path[..at] + path[at + 1..]
  prove every id: MemberId { rest.has(id) == (path.has(id) and id != path[at]) }
}

// What `counts_agree` says of a whole group, said of one cell.
proof fn cell_agrees(
  baskets: [Basket],
  sales: [Sale],
  catalog: Catalog,
  cells: Cells,
  members: [Member],
  path: [MemberId],
  group: Group,
  cell: Int,
) {
  require are_baskets_of(baskets, sales, catalog), catalog.names(members, path)
  require are_placed_like(baskets, sales, cells), 0 <= cell < cells.size

  claim in_cell(holding(baskets, path), group, cell)
    == receipts_with(sales_at(sales, cells, cell), members, group)
  decreases sales.size

  if sales.size > 0 {
    last = sales.size - 1
    cell_agrees(baskets[..last], sales[..last], catalog, cells, members, path, group, cell)
    prove sales[last].has_all(members) == every id in path { baskets[last].members.has(id) }
    prove (baskets[last].cell == cell) == (sales[last].stratum() == cells.entry_list()[cell].key)
  }
}

// A cell is all in promotional weeks, or all in ordinary ones.
proof fn ordinary_part(
  analysis: Analysis,
  members: [Member],
  member: Member,
  group: Group,
  promotional: Set<Period>,
  cell: Int,
) {
  require analysis.are_promotional(promotional, members), 0 <= cell < analysis.cells.size

  spec ordinary = ordinary_sales(analysis.sales, analysis.promotions, members)
  claim part_of(sales_at(ordinary, analysis.cells, cell), members, member, group)
    == if is_removed(analysis.cells, cell, promotional) {
      0
    } else {
      part_of(sales_at(analysis.sales, analysis.cells, cell), members, member, group)
    }

  stratum = analysis.cells.entry_list()[cell].key
  prove is_removed(analysis.cells, cell, promotional)
    == is_promotional(analysis.promotions, analysis.grouping(), members, stratum.week)
  ordinary_sales_in(analysis.sales, analysis.promotions, analysis.grouping(), members, stratum)
}

proof fn ordinary_sales_in(
  sales: [Sale],
  promotions: [Promotion],
  grouping: Grouping,
  members: [Member],
  stratum: Stratum,
) {
  require every sale in sales { sale.grouping == grouping }

  claim sales_in(ordinary_sales(sales, promotions, members), stratum)
    == if is_promotional(promotions, grouping, members, stratum.week) {
      []
    } else {
      sales_in(sales, stratum)
    }
}

// A cell that has none of the sales adds nothing.
proof fn sum_over_cells(
  sales: [Sale],
  cells: Cells,
  members: [Member],
  member: Member,
  group: Group,
) {
  require every sale in sales { cells.has(sale.stratum()) }

  claim sum_of_parts(sales, members, member, group) == range_list(0, cells.size)
    .sum(cell => part_of(sales_at(sales, cells, cell), members, member, group))

  all = cells.entry_list().map(entry => entry.key)
  prove part_of([], members, member, group) == 0
  zeros_add_nothing(
    all,
    strata(sales),
    stratum => part_of(sales_in(sales, stratum), members, member, group),
  )
}

proof fn zeros_add_nothing(all: [Stratum], kept: [Stratum], term: fn(Stratum) -> Int) {
  require all.all_distinct(key => key), kept.all_distinct(key => key)
  require every key in kept { all.has(key) }
  require every key in all { kept.has(key) or term(key) == 0 }

  claim all.sum(term) == kept.sum(term)
  decreases all.size

  if all.last() is some(last) {
    if kept.find(last) is some(at) {
      zeros_add_nothing(all[..all.size - 1], kept.without(at), term)
    } else {
      zeros_add_nothing(all[..all.size - 1], kept, term)
    }
  }
}

// Counts are whole numbers, so rounding a part down never takes it below a count that it reached.
proof fn chance_never_survives(
  finding: Finding,
  sales: [Sale],
  promotions: [Promotion],
  members: [Member],
  group: Group,
) {
  require finding_matches_receipts(finding, sales, promotions, members, group)

  spec ordinary = ordinary_sales(sales, promotions, members)
  claim if meet_by_chance(ordinary, members, group) {
    finding.ordinary.together * chance.billion <= finding.ordinary.by_chance
  }

  prove every member in members {
    if meets_rest_by_chance(ordinary, members, member, group) {
      receipts_with(ordinary, members, group) * chance.billion
        <= sum_of_parts(ordinary, members, member, group)
    }
  } by {
    sum_reaches_count(ordinary, members, member, group)
  }
}

proof fn sum_reaches_count(sales: [Sale], members: [Member], member: Member, group: Group) {
  require meets_rest_by_chance(sales, members, member, group)

  claim receipts_with(sales, members, group) * chance.billion
    <= sum_of_parts(sales, members, member, group)

  keys = strata(sales)
  count_by_stratum(sales, keys, members, group)
  prove every key in keys {
    receipts_with(sales_in(sales, key), members, group) * chance.billion
      <= part_of(sales_in(sales, key), members, member, group)
  } by {
    part_reaches_count(sales_in(sales, key), members, member, group)
  }
}

proof fn part_reaches_count(there: [Sale], members: [Member], member: Member, group: Group) {
  require receipts_with(there, members, group) * receipts_with(there, [], group)
    <= receipts_with(there, [member], group) * receipts_with(there, others(members, member), group)

  claim receipts_with(there, members, group) * chance.billion
    <= part_of(there, members, member, group)
}

proof fn count_by_stratum(sales: [Sale], keys: [Stratum], members: [Member], group: Group) {
  require keys.all_distinct(key => key)

  claim keys.sum(key => receipts_with(sales_in(sales, key), members, group) * chance.billion)
    == receipts_with(sales.filter(sale => keys.has(sale.stratum())), members, group)
      * chance.billion
  decreases keys.size

  if keys.size > 0 {
    count_by_stratum(sales, keys[..keys.size - 1], members, group)
  }
}
