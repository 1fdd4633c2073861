// A count of baskets that remembers their weeks, so that any weeks can be taken out afterward.
import ./basket { Basket, Group }
import ./calendar { Week }

pub type Tally { by_group: Map<Group, Int>, by_week: Map<(Group, Week), Int> }

pub fn Tally.of(baskets: [read Basket]) -> Tally {
  var by_group = Map<Group, Int>(), by_week = Map<(Group, Week), Int>()
  for basket in baskets {
    by_group.increment(basket.group)
    by_week.increment((basket.group, basket.week))
  }

  Tally { by_group, by_week }
}

// The group's baskets outside the `removed` weeks.
pub fn Tally.count(self, group: Group, removed: Set<Week>) -> Int {
  var count = @by_group.get(group) else 0
  for week in removed { count -= @by_week.get((group, week)) else 0 }
  count
}
