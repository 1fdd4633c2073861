// A set of periods that's quick to ask.
import ./calendar { Period }

// A large report asks about a billion periods, and a list is much faster than a Set. So where the
// periods lie close together, `listed` has the answers too, from the period `first` on.
pub type PeriodSet { pub readonly periods: Set<Period>, first: Period, listed: List<Bool> }
  claim every at, is_in in @listed { is_in == @periods.has(@first + Period(at)) }

// This keeps the list's cost in proportion to the Set's, however far apart the periods are.
const max_slots_per_period = 16

pub fn PeriodSet.new(take periods: Set<Period>) -> PeriodSet {
  claim identical(result.periods, old periods)

  all = periods.keys()
  if all.min() is some(first)
      and all.max() is some(last)
      and Int(last - first) < max_slots_per_period * all.size {
    listed = List.filled_by(Int(last - first) + 1, at => periods.has(first + Period(at)))
    return PeriodSet { periods, first, listed }
  }

  PeriodSet { periods, first: 0, listed: [] }
}

pub fn PeriodSet.has(self, period: Period) -> Bool {
  claim result == @periods.has(period)

  if @first <= period < @first + Period(@listed.size) {
    @listed[Int(period - @first)]
  } else {
    @periods.has(period)
  }
}
