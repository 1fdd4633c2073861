// A receipt, reduced to what mining needs.
import ./calendar { Period, Week }
import ./receipt { SizeClass }

// Stands for a member, which is a product or a whole family. Two members have the same `family` if
// they mustn't be paired. Both numbers mean something only within one report.
pub data MemberId { family: Size, number: Size }

// A report splits its receipts into groups, such as regions, which are judged separately.
pub type Group = Int

// Chance is worked out for each store, week and class of size.
pub data Stratum { shop: Text, week: Week, size_class: SizeClass }

// A report's strata, each with the period that its week is in. A cell is a position among them.
pub type Cells = Map<Stratum, Period>
pub type Cell = Int

// It has no quantities, and no member twice, so it can only count once toward a combination.
pub type Basket {
  pub readonly group: Group,
  pub readonly period: Period,
  pub readonly cell: Cell,
  pub readonly members: List<MemberId>,
}
  claim every i in 0..@members.size {
    every j in 0..i { @members[i] != @members[j] }
  }

pub fn Basket.new(group: Group, period: Period, cell: Cell, members: [MemberId]) -> Basket {
  claim result.group == group and result.period == period and result.cell == cell
  claim every member: MemberId { result.members.has(member) == members.has(member) }

  var distinct = List<MemberId>()
  for member in members { distinct.push_unique(member) }
  Basket { group, period, cell, members: distinct }
}

pub spec fn having(baskets: [Basket], member: MemberId) -> [Basket] {
  opaque

  baskets.filter(basket => basket.members.has(member))
}

// The baskets that have every member of the combination.
pub spec fn holding(baskets: [Basket], combination: [MemberId]) -> [Basket] {
  baskets.filter(basket => every member in combination { basket.members.has(member) })
}
