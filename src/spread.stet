// How some baskets are spread over a report's cells, which decides how often chance has them meet.
import ./basket { Basket, Cell, Cells, Group }
import ./calendar { Period }
import ./chance { billion }
import ./lookups { Counts, PeriodSet }

pub spec fn in_cell(baskets: [Basket], group: Group, cell: Int) -> Int {
  baskets.count(basket => basket.group == group and basket.cell == cell)
}

pub type Spread { by_group: Map<Group, Counts>, pub readonly baskets: ProofOnly<List<Basket>> }
  claim every group: Group {
    every cell: Cell {
      (@by_group.get(group)?.by_cell.get(cell) else 0) == in_cell(@baskets, group, cell)
    }
  }

pub fn Spread.of(baskets: [read Basket]) -> Spread {
  claim result.baskets == baskets

  var by_group = Map<Group, Map<Cell, Int>>()
  for at, basket in baskets {
    invariant every group: Group {
      every cell: Cell {
        (by_group.get(group)?.get(cell) else 0) == in_cell(baskets[..at], group, cell)
      }
    }

    by_group.get_or_insert(basket.group, Map()).increment(basket.cell)
  }

  var counts = Map<Group, Counts>()
  for group, by_cell in by_group {
    invariant every other: Group {
      every cell: Cell {
        (counts.get(other)?.by_cell.get(cell) else 0)
          == if _rest.has(other) { 0 } else { in_cell(baskets, other, cell) }
      }
    }

    counts[group] = Counts(by_cell)
  }

  Spread { by_group: counts, baskets: proof_only(baskets) }
}

// What chance gives, in billionths of a basket, in all weeks and in ordinary ones.
pub data ByChance { all: Int = 0, ordinary: Int = 0 }

// It has the sum of each cell's part, with and without the `removed` periods.
pub spec fn ByChance.adds_up(
  self,
  cells: Cells,
  removed: Set<Period>,
  part_in: fn(Int) -> Int,
) -> Bool {
  numbers = range_list(0, cells.size)
  @all == numbers.sum(part_in)
    and @ordinary
      == numbers.sum(cell => if is_removed(cells, cell, removed) { 0 } else { part_in(cell) })
}

pub spec fn is_removed(cells: Cells, cell: Int, removed: Set<Period>) -> Bool {
  cells.entry_list().get(cell) is some(entry) and removed.has(entry.value)
}

// How many of the group's baskets chance would put among both `one` and `other`.
pub fn Spread.by_chance(
  self,
  one: Spread,
  other: Spread,
  group: Group,
  cells: Cells,
  removed: PeriodSet,
) -> ByChance {
  claim result.adds_up(
    cells,
    removed.periods,
    cell => chance.part(
      in_cell(one.baskets, group, cell),
      in_cell(other.baskets, group, cell),
      in_cell(@baskets, group, cell),
    ),
  )

  sizes = @by_group.get(group) else return ByChance {}
  ones = one.by_group.get(group) else return ByChance {}
  others = other.by_group.get(group) else return ByChance {}

  // Only a cell that has both adds anything, so it's enough to go through the fewer.
  if ones.by_cell.size <= others.by_cell.size {
    add_parts(ones, others, sizes, cells, removed)
  } else {
    add_parts(others, ones, sizes, cells, removed)
  }
}

// A large report spends much of its time here, so one pass makes both sums.
fn add_parts(
  ones: Counts,
  others: Counts,
  sizes: Counts,
  cells: Cells,
  removed: PeriodSet,
) -> ByChance {
  claim result.adds_up(cells, removed.periods, cell => part_at(ones, others, sizes, cell))

  var sums = ByChance {}
  for cell, one in ones.by_cell {
    invariant sums.adds_up(cells, removed.periods, at => if _rest.has(at) {
      0
    } else {
      part_at(ones, others, sizes, at)
    })

    other = others.get(cell)
    if other == 0 { continue }
    share = Int(i128(one) * other * billion / sizes.get(cell))
    sums.all += share
    sums.ordinary += if removed.has(cells.value_at(cell)) { 0 } else { share }
  }

  sums
}

spec fn part_at(ones: Counts, others: Counts, sizes: Counts, cell: Int) -> Int {
  chance.part(
    ones.by_cell.get(cell) else 0,
    others.by_cell.get(cell) else 0,
    sizes.by_cell.get(cell) else 0,
  )
}
