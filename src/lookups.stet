// The two lookups in the loop that adds up chance, which a large report runs about a billion times.
// A list is much faster to ask than a Map or a Set. So each keeps a window beside its Map or Set,
// which repeats the answers in a list if the keys lie close enough together.
import ./basket { Cell }
import ./calendar { Period }

// The answers for each key from `first` on, as far as the list goes.
type Window<T: Plain> { first: Int, answers: List<T> }
  claim @first + @answers.size - 1 <= Int.max_value()

// It spans all of the keys, or is empty if that would take too many slots for each.
fn window_over<T: Plain + Equal>(
  keys: [Int],
  max_slots_per_key: Int,
  answer_for: fn(Int) -> T,
) -> Window<T> {
  claim every at, answer in result.answers { answer == answer_for(result.first + at) }

  if keys.min() is some(first)
      and keys.max() is some(last)
      and last - first < max_slots_per_key * keys.size {
    return Window { first, answers: List.filled_by(last - first + 1, at => answer_for(first + at)) }
  }

  Window { first: 0, answers: [] }
}

// Returns none for a key outside the window.
fn Window.get(self, key: Int) -> T? {
  if key < @first { none } else { @answers.get(key - @first) }
}

// The limits differ because the costs do. A report keeps Counts for every frequent member and pair,
// at eight bytes a slot, so theirs guards its memory. It has one PeriodSet at a time, at one byte a
// slot, so that limit only guards the time spent on filling it.
const max_slots_per_cell = 8
const max_slots_per_period = 16

// How many of some baskets are in each cell.
pub type Counts { pub readonly by_cell: Map<Cell, Int>, window: Window<Int> }
  claim every at, count in @window.answers { count == (@by_cell.get(@window.first + at) else 0) }

pub fn Counts.new(take by_cell: Map<Cell, Int>) -> Counts {
  claim identical(result.by_cell, old by_cell)

  window = window_over(by_cell.keys(), max_slots_per_cell, cell => by_cell.get(cell) else 0)
  Counts { by_cell, window }
}

pub fn Counts.get(self, cell: Cell) -> Int {
  claim result == (@by_cell.get(cell) else 0)

  @window.get(cell) else @by_cell.get(cell) else 0
}

pub type PeriodSet { pub readonly periods: Set<Period>, window: Window<Bool> }
  claim every at, is_in in @window.answers { is_in == @periods.has(Period(@window.first + at)) }

pub fn PeriodSet.new(take periods: Set<Period>) -> PeriodSet {
  claim identical(result.periods, old periods)

  keys = periods.map(period => Int(period))
  window = window_over(keys, max_slots_per_period, key => periods.has(Period(key)))
  PeriodSet { periods, window }
}

pub fn PeriodSet.has(self, period: Period) -> Bool {
  claim result == @periods.has(period)

  @window.get(Int(period)) else @periods.has(period)
}
