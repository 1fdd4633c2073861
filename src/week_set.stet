// A set of weeks that's quick to ask.
import ./calendar { Week }

// A large report asks about a billion weeks, and a list is much faster than a Set. So where the
// weeks lie close together, `listed` has the answers too, from the week `first` on.
pub type WeekSet { pub readonly weeks: Set<Week>, first: Week, listed: List<Bool> }
  claim every at, is_in in @listed { is_in == @weeks.has(@first + at) }

// This keeps the list's cost in proportion to the Set's, however far apart the weeks are.
const max_slots_per_week = 16

pub fn WeekSet.new(take weeks: Set<Week>) -> WeekSet {
  claim identical(result.weeks, old weeks)

  all = weeks.keys()
  if all.min() is some(first)
      and all.max() is some(last)
      and last - first < max_slots_per_week * all.size {
    listed = List.filled_by(last - first + 1, at => weeks.has(first + at))
    return WeekSet { weeks, first, listed }
  }

  WeekSet { weeks, first: 0, listed: [] }
}

pub fn WeekSet.has(self, week: Week) -> Bool {
  claim result == @weeks.has(week)

  if @first <= week < @first + @listed.size { @listed[week - @first] } else { @weeks.has(week) }
}
