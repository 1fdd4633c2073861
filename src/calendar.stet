// Weeks, and the promotions that run in them.
import time
import ./codes { Code }
import ./grouping { Grouper, Grouping, Member }

// A week runs from Monday to Sunday. Week 0 is the one that 1970 began in, on a Thursday.
pub type Week = Int

pub fn week_of(day: time.Date) -> Week {
  claim day.day_number() - (day.weekday() - 1) == 7 * result - 3  // That's the week's Monday.

  (day.day_number() + 3).floor_div(7)
}

// Both days are included. A promotion whose `products` is none is storewide.
pub data Promotion { first_day: time.Date, last_day: time.Date, products: List<Code>? }
  where first_day <= last_day

// One day of promotion is enough to make a week promotional.
pub fn Promotion.runs_in(self, week: Week) -> Bool {
  // It has begun by the week's Sunday, and doesn't end before its Monday.
  claim result
    == (@first_day.day_number() <= 7 * week + 3 and 7 * week - 3 <= @last_day.day_number())

  week_of(@first_day) <= week <= week_of(@last_day)
}

// A family is on promotion when any product that it lists is.
pub spec fn Promotion.covers(self, member: Member, grouping: Grouping) -> Bool {
  opaque

  match @products {
    none => true
    some(codes) => any code in codes { grouping.member_of(code) == member }
  }
}

pub spec fn have_same_promotions(promotions: [Promotion], one: Week, other: Week) -> Bool {
  every promotion in promotions { promotion.runs_in(one) == promotion.runs_in(other) }
}

// A period is a run of weeks in which no promotion starts or ends. A report takes those weeks out
// together, so that the cost of doing so doesn't grow with the number of dates that registers send.
pub type Periods { pub readonly promotions: List<Promotion>, starts: List<Week> }
  claim @starts.is_sorted()
  claim every promotion in @promotions {
    @starts.has(week_of(promotion.first_day)) and @starts.has(week_of(promotion.last_day) + 1)
  }

pub fn Periods.new(take promotions: List<Promotion>) -> Periods {
  claim result.promotions == old promotions

  starts = promotions.map(promotion => week_of(promotion.first_day))
    + promotions.map(promotion => week_of(promotion.last_day) + 1)
  Periods { promotions, starts: starts.sorted() }
}

// The first week of the period that this one is in.
pub fn Periods.start_of(self, week: Week) -> Week {
  claim have_same_promotions(@promotions, result, week)

  begun = @starts.partition_point(start => start <= week)
  if begun == 0 { Int.min_value() } else { @starts[begun - 1] }
}

// The promotional weeks of each member.
pub type Schedule { storewide: Set<Week> = Set(), by_member: Map<Member, Set<Week>> = Map() }

pub spec fn Schedule.promotes(self, member: Member, week: Week) -> Bool {
  @storewide.has(week) or (@by_member.get(member) is some(own) and own.has(week))
}

// It has only the given `weeks`, so a promotion that runs for centuries costs no more than another.
pub fn Schedule.new(promotions: [Promotion], weeks: [Week], grouper: Grouper) -> Schedule {
  claim every member: Member {
    every week: Week {
      result.promotes(member, week)
        == (weeks.has(week) and any promotion in promotions {
          promotion.covers(member, grouper.grouping) and promotion.runs_in(week)
        })
    }
  }

  var schedule = Schedule {}
  for promotion in promotions {
    schedule.add(promotion, Set.of(weeks.filter(week => promotion.runs_in(week))), grouper)
  }

  schedule
}

fn Schedule.add(edit self, promotion: Promotion, weeks: Set<Week>, grouper: Grouper) {
  claim every member: Member {
    every week: Week {
      @promotes(member, week)
        == ((old self).promotes(member, week)
          or (weeks.has(week) and promotion.covers(member, grouper.grouping)))
    }
  }

  if weeks.is_empty() { return }
  codes = promotion.products else return @storewide.add_all(weeks)
  for at, code in codes {
    invariant every member: Member {
      every week: Week {
        @promotes(member, week)
          == ((old self).promotes(member, week)
            or (weeks.has(week)
              and any i in 0..at { grouper.grouping.member_of(codes[i]) == member }))
      }
    }

    // `get_or_insert` would copy the member again.
    promoted = grouper.member_of(code)
    if edit @by_member.get(promoted) is some(own) {
      own.add_all(weeks)
    } else {
      @by_member[promoted] = weeks
    }
  }
}

// The weeks in which any of these members was on promotion.
pub fn Schedule.promotional_weeks(self, members: [Member]) -> Set<Week> {
  claim if members.size > 0 {
    every week: Week {
      result.has(week) == any member in members { @promotes(member, week) }
    }
  }

  var weeks = copy @storewide
  for at, member in members {
    invariant every week: Week {
      weeks.has(week) == (@storewide.has(week) or any i in 0..at { @promotes(members[i], week) })
    }

    if @by_member.get(member) is some(own) { weeks.add_all(own) }
  }

  weeks
}
