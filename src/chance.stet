// Compares a combination with what chance alone would give, and says what explains it. Decisions
// are made on whole billionths of a receipt, and only the margin goes by the hundredths that are
// shown.
import json { Json }

pub type Hundredths = Decimal(2)

// A lift of 1 is exactly what chance gives, so the bar has to be above that.
pub type MinLift = Hundredths where 1 < it <= 1_000
pub type MinCount = Int where it >= 1
pub type MinMargin = Int where 0 <= it <= 10

pub data Thresholds { min_count: MinCount, min_lift: MinLift, min_margin: MinMargin }

pub const billion = 1_000_000_000

// What chance gives in one stratum, in billionths of a receipt, rounded down. `one` of its
// `receipts` have one member of a combination, and `rest` have the others.
pub spec fn part(one: Int, rest: Int, receipts: Int) -> Int {
  if receipts == 0 { 0 } else { one * rest * billion / receipts }
}

// What some receipts say about a combination. `by_chance` is how many of them would have it by
// chance, in billionths. `has_each_member` is false if one of its members is on none of them.
pub data Evidence { receipts: Size, together: Size, by_chance: Int, has_each_member: Bool }
  where together <= receipts and by_chance >= 0

pub fn Evidence.expected(self) -> Hundredths {
  // It's the nearest hundredth, and a tie goes up.
  claim -billion < 2 * (result.units * billion - 100 * @by_chance) <= billion

  Hundredths.units(Int((i128(@by_chance) * 100 + billion / 2) / billion))
}

// How many more receipts have it than chance would give.
pub fn Evidence.excess(self) -> Hundredths { Hundredths.units(@together * 100) - @expected() }

// How many times as often as chance it was bought, or none if chance gives nothing. It's rounded
// down, so it reaches a threshold only if the exact lift does.
pub fn Evidence.lift(self) -> Hundredths? {
  claim (result is none) == (@by_chance == 0)
  claim if result is some(lift) {
    0 <= 100 * @together * billion - lift.units * @by_chance < @by_chance
  }

  if @by_chance == 0 { return none }
  Hundredths.units(Int(i128(@together) * billion * 100 / @by_chance))
}

// The combination was bought at least `min_lift` times as often as chance would give.
pub spec fn Evidence.reaches(self, min_lift: MinLift) -> Bool {
  @by_chance > 0 and @together * billion * 100 >= min_lift.units * @by_chance
}

fn Evidence.beats_chance(self, min_lift: MinLift) -> Bool {
  claim result == @reaches(min_lift)

  @lift() is some(lift) and lift >= min_lift
}

// Luck moves a count by about its square root, and the excess is at least `min_margin` of those.
pub spec fn Evidence.has_margin(self, min_margin: MinMargin) -> Bool {
  hundredths = 100 * @together - @expected().units
  hundredths * hundredths >= 100 * 100 * min_margin * min_margin * @together
}

fn Evidence.may_be_fluke(self, min_margin: MinMargin) -> Bool {
  claim result == not @has_margin(min_margin)

  (excess, margin) = (i128(@excess().units), i128(100 * min_margin))
  excess * excess < margin * margin * @together
}

// In the order that reports list them.
pub type Verdict =
  | survives      // It's frequent and beats chance with its promotional weeks removed.
  | tentative     // It would survive, but by so few receipts that it may be a fluke.
  | inconclusive  // It beats chance, but too little is left without those weeks to tell why.
  | promotion     // It beats chance only with those weeks in.
  | popularity    // Its members sell well enough to meet about this often anyway.
  | rare          // It isn't frequent here, though it may be in another region.

pub Verdict is Json

// `ordinary` is the evidence with the combination's promotional weeks removed. It's asked first,
// since a promotion can also hide a real pairing, by putting one of its members in every basket.
pub fn judge(all: Evidence, ordinary: Evidence, thresholds: Thresholds) -> Verdict {
  spec is_frequent = all.together >= thresholds.min_count
  spec is_still_frequent = ordinary.together >= thresholds.min_count
  spec beats_chance = all.reaches(thresholds.min_lift)
  spec still_beats_chance = ordinary.reaches(thresholds.min_lift)
  spec has_margin = ordinary.has_margin(thresholds.min_margin)

  // No two of these can both be true, so the evidence allows just one verdict.
  claim (result is :rare) == not is_frequent
  claim (result is :survives)
    == (is_frequent and is_still_frequent and still_beats_chance and has_margin)
  claim (result is :tentative)
    == (is_frequent and is_still_frequent and still_beats_chance and not has_margin)
  claim (result is :popularity)
    == (is_frequent and not beats_chance and not (is_still_frequent and still_beats_chance))
  claim (result is :promotion)
    == (is_frequent and beats_chance and ordinary.has_each_member and not still_beats_chance)
  claim (result is :inconclusive)
    == (is_frequent
      and beats_chance
      and if still_beats_chance { not is_still_frequent } else { not ordinary.has_each_member })

  // Nothing survives, even tentatively, that was only ever bought in promotional weeks,
  claim if ordinary.together == 0 { result is not :survives | :tentative }

  // or that was bought no more often than chance would give.
  claim if ordinary.together * billion <= ordinary.by_chance {
    result is not :survives | :tentative
  }

  // A margin of 3 lets nothing survive on under 9 receipts, and one of 0 sets nothing apart.
  claim if result is :survives {
    ordinary.together >= thresholds.min_margin * thresholds.min_margin
  }

  claim if thresholds.min_margin == 0 { result is not :tentative }

  // If removing the promotional weeks changed nothing, none is blamed and no doubt is left.
  claim if ordinary == all { result is not :promotion and result is not :inconclusive }

  Thresholds { min_count, min_lift, min_margin } = thresholds
  if all.together < min_count {
    :rare
  } else if ordinary.together >= min_count and ordinary.beats_chance(min_lift) {
    if ordinary.may_be_fluke(min_margin) { :tentative } else { :survives }
  } else if not all.beats_chance(min_lift) {
    :popularity
  } else if not ordinary.has_each_member or ordinary.beats_chance(min_lift) {
    :inconclusive
  } else {
    :promotion
  }
}
