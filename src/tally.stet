// A count of baskets that remembers their periods, so that any periods can be taken out afterward.
import ./basket { Basket, Group }
import ./calendar { Period }
import ./spread { Spread }

pub type Tally {
  by_group: Map<Group, Int>,
  by_period: Map<(Group, Period), Int>,
  pub readonly spread: Spread?,
  pub readonly baskets: ProofOnly<List<Basket>>,
}
  claim every group: Group {
    (@by_group.get(group) else 0) == @baskets.count(basket => basket.group == group)
  }
  claim every key: (Group, Period) {
    (@by_period.get(key) else 0)
      == @baskets.count(basket => basket.group == key.0 and basket.period == key.1)
  }
  claim if @spread is some(kept) { kept.baskets == @baskets }

pub fn Tally.of(baskets: [read Basket], keeps_spread: Bool) -> Tally {
  claim result.baskets == baskets

  var by_group = Map<Group, Int>(), by_period = Map<(Group, Period), Int>()
  for basket in baskets {
    by_group.increment(basket.group)
    by_period.increment((basket.group, basket.period))
  }

  spread = if keeps_spread { some(Spread.of(baskets)) } else { none }
  Tally { by_group, by_period, spread, baskets: proof_only(baskets) }
}

// The group's baskets outside the `removed` periods.
pub fn Tally.count(self, group: Group, removed: Set<Period>) -> Int {
  claim result == @baskets.count(basket => basket.group == group and not removed.has(basket.period))

  var count = @by_group.get(group) else 0
  for period in removed {
    invariant count == @baskets.count(
      basket => basket.group == group
        and (not removed.has(basket.period) or _rest.has(basket.period))
    )

    count -= @by_period.get((group, period)) else 0
  }

  count
}
