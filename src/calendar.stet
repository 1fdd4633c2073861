// Weeks, the promotions that run in them, and the periods that those cut time into.
import time
import ./codes { Code }
import ./grouping { Grouper, Grouping, Member }

// A week runs from Monday to Sunday. Week 0 is the one that 1970 began in, on a Thursday.
pub type Week = Int

pub fn week_of(day: time.Date) -> Week {
  claim day.day_number() - (day.weekday() - 1) == 7 * result - 3  // That's the week's Monday.

  (day.day_number() + 3).floor_div(7)
}

// Both days are included. A promotion whose `products` is none is storewide.
pub data Promotion { first_day: time.Date, last_day: time.Date, products: List<Code>? }
  where first_day <= last_day

// One day of promotion is enough to make a week promotional.
pub fn Promotion.runs_in(self, week: Week) -> Bool {
  // It has begun by the week's Sunday, and doesn't end before its Monday.
  claim result
    == (@first_day.day_number() <= 7 * week + 3 and 7 * week - 3 <= @last_day.day_number())

  week_of(@first_day) <= week <= week_of(@last_day)
}

// A family is on promotion when any product that it lists is.
pub spec fn Promotion.covers(self, member: Member, grouping: Grouping) -> Bool {
  opaque

  match @products {
    none => true
    some(codes) => any code in codes { grouping.member_of(code) == member }
  }
}

pub spec fn have_same_promotions(promotions: [Promotion], one: Week, other: Week) -> Bool {
  every promotion in promotions { promotion.runs_in(one) == promotion.runs_in(other) }
}

// A period is a run of weeks in which no promotion starts or ends. A report takes those weeks out
// together, so that the cost of doing so doesn't grow with the number of dates that registers send.
// Its number is that of its first week.
pub type Period = distinct Int

pub fn Period.first_week(self) -> Week { Int(self) }

// Where these promotions cut time into periods.
pub type Timeline { pub readonly promotions: List<Promotion>, starts: List<Week> }
  claim @starts.is_sorted()
  claim every promotion in @promotions {
    @starts.has(week_of(promotion.first_day)) and @starts.has(week_of(promotion.last_day) + 1)
  }

pub fn Timeline.new(take promotions: List<Promotion>) -> Timeline {
  claim result.promotions == old promotions

  starts = promotions.map(promotion => week_of(promotion.first_day))
    + promotions.map(promotion => week_of(promotion.last_day) + 1)
  Timeline { promotions, starts: starts.sorted() }
}

pub fn Timeline.period_of(self, week: Week) -> Period {
  claim have_same_promotions(@promotions, result.first_week(), week)

  begun = @starts.partition_point(start => start <= week)
  Period(if begun == 0 { Int.min_value() } else { @starts[begun - 1] })
}

// The promotional periods of each member.
pub type Schedule { storewide: Set<Period> = Set(), by_member: Map<Member, Set<Period>> = Map() }

pub spec fn Schedule.promotes(self, member: Member, period: Period) -> Bool {
  @storewide.has(period) or (@by_member.get(member) is some(own) and own.has(period))
}

// It has only the given `periods`, so a promotion that runs for centuries costs no more than
// another.
pub fn Schedule.new(promotions: [Promotion], periods: [Period], grouper: Grouper) -> Schedule {
  claim every member: Member {
    every period: Period {
      result.promotes(member, period)
        == (periods.has(period) and any promotion in promotions {
          promotion.covers(member, grouper.grouping) and promotion.runs_in(period.first_week())
        })
    }
  }

  var schedule = Schedule {}
  for promotion in promotions {
    schedule.add(
      promotion,
      Set.of(periods.filter(period => promotion.runs_in(period.first_week()))),
      grouper,
    )
  }

  schedule
}

fn Schedule.add(edit self, promotion: Promotion, periods: Set<Period>, grouper: Grouper) {
  claim every member: Member {
    every period: Period {
      @promotes(member, period)
        == ((old self).promotes(member, period)
          or (periods.has(period) and promotion.covers(member, grouper.grouping)))
    }
  }

  if periods.is_empty() { return }
  codes = promotion.products else return @storewide.add_all(periods)
  for at, code in codes {
    invariant every member: Member {
      every period: Period {
        @promotes(member, period)
          == ((old self).promotes(member, period)
            or (periods.has(period)
              and any i in 0..at { grouper.grouping.member_of(codes[i]) == member }))
      }
    }

    // `get_or_insert` would copy the member again.
    promoted = grouper.member_of(code)
    if edit @by_member.get(promoted) is some(own) {
      own.add_all(periods)
    } else {
      @by_member[promoted] = periods
    }
  }
}

// The periods in which any of these members was on promotion.
pub fn Schedule.promotional_periods(self, members: [Member]) -> Set<Period> {
  claim if members.size > 0 {
    every period: Period {
      result.has(period) == any member in members { @promotes(member, period) }
    }
  }

  var periods = copy @storewide
  for at, member in members {
    invariant every period: Period {
      periods.has(period)
        == (@storewide.has(period) or any i in 0..at { @promotes(members[i], period) })
    }

    if @by_member.get(member) is some(own) { periods.add_all(own) }
  }

  periods
}
