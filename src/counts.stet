// How many of some baskets are in each cell.
import ./basket { Cell }

// A large report looks up hundreds of millions of counts, and a list is much faster than a Map. So
// where the cells lie close together, `listed` has their counts too, from the cell `first` on.
pub type Counts { pub readonly by_cell: Map<Cell, Int>, first: Cell, listed: List<Int> }
  claim every at, count in @listed { count == (@by_cell.get(@first + at) else 0) }

// This keeps the list's memory in proportion to the Map's, however many cells the report has.
const max_slots_per_cell = 8

pub fn Counts.new(take by_cell: Map<Cell, Int>) -> Counts {
  claim identical(result.by_cell, old by_cell)

  cells = by_cell.keys()
  if cells.min() is some(first)
      and cells.max() is some(last)
      and last - first < max_slots_per_cell * cells.size {
    listed = List.filled_by(last - first + 1, at => by_cell.get(first + at) else 0)
    return Counts { by_cell, first, listed }
  }

  Counts { by_cell, first: 0, listed: [] }
}

pub fn Counts.get(self, cell: Cell) -> Int {
  claim result == (@by_cell.get(cell) else 0)

  @listed.get(cell - @first) else @by_cell.get(cell) else 0
}
