// A count of baskets that remembers their weeks, so that any weeks can be taken out afterward.
import ./basket { Basket, Group }
import ./calendar { Week }
import ./spread { Spread }

pub type Tally {
  by_group: Map<Group, Int>,
  by_week: Map<(Group, Week), Int>,
  pub readonly spread: Spread?,
  pub readonly baskets: ProofOnly<List<Basket>>,
}
  claim every group: Group {
    (@by_group.get(group) else 0) == @baskets.count(basket => basket.group == group)
  }
  claim every key: (Group, Week) {
    (@by_week.get(key) else 0)
      == @baskets.count(basket => basket.group == key.0 and basket.week == key.1)
  }
  claim if @spread is some(kept) { kept.baskets == @baskets }

pub fn Tally.of(baskets: [read Basket], keeps_spread: Bool) -> Tally {
  claim result.baskets == baskets

  var by_group = Map<Group, Int>(), by_week = Map<(Group, Week), Int>()
  for basket in baskets {
    by_group.increment(basket.group)
    by_week.increment((basket.group, basket.week))
  }

  spread = if keeps_spread { some(Spread.of(baskets)) } else { none }
  Tally { by_group, by_week, spread, baskets: proof_only(baskets) }
}

// The group's baskets outside the `removed` weeks.
pub fn Tally.count(self, group: Group, removed: Set<Week>) -> Int {
  claim result == @baskets.count(basket => basket.group == group and not removed.has(basket.week))

  var count = @by_group.get(group) else 0
  for week in removed {
    invariant count == @baskets.count(
      basket => basket.group == group and (not removed.has(basket.week) or _rest.has(basket.week))
    )

    count -= @by_week.get((group, week)) else 0
  }

  count
}
