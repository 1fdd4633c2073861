// From a sample to findings: grows the tree of its baskets, and judges what's in it.
part proofs/by_chance, proofs/mining

import ./basket { Basket, Cells, Group, MemberId, Stratum, holding }
import ./calendar { Period, Promotion, Schedule, Week }
import ./catalog { Catalog, is_in_order }
import ./chance { Evidence, Thresholds, Verdict }
import ./grouping { By, Grouper, Grouping, Member }
import ./prefix_tree { Tree, has_rising_families }
import ./sample {
  Sale, Sample, are_baskets_of, are_dated_like, is_basket_of, receipts_with, sales_in,
  are_placed_like,
}
import ./spread { ByChance, Spread, in_cell, is_removed }
import ./period_set { PeriodSet }

// This bounds a report's memory.
pub const max_combinations = 500_000

pub type Analysis {
  catalog: Catalog,
  tree: Tree,
  schedule: Schedule,
  cells: Cells,
  pub readonly thresholds: Thresholds,
  pub readonly sales: ProofOnly<List<Sale>>,
  pub readonly promotions: ProofOnly<List<Promotion>>,
}
  claim every basket in @tree.baskets() {
    every member: Member {
      @schedule.promotes(member, basket.period) == any promotion in @promotions {
        promotion.covers(member, @catalog.grouping())
          and promotion.runs_in(basket.period.first_week())
      }
    }
  }
  claim every stratum, period in @cells {
    every member: Member {
      @schedule.promotes(member, period) == any promotion in @promotions {
        promotion.covers(member, @catalog.grouping()) and promotion.runs_in(stratum.week)
      }
    }
  }
  claim are_placed_like(@tree.baskets(), @sales, @cells)
  claim are_baskets_of(@tree.baskets(), @sales, @catalog)
  claim are_dated_like(@tree.baskets(), @sales, @promotions)
  claim @tree.bounds.last_family == -1 and @tree.bounds.min_count == @thresholds.min_count

pub spec fn Analysis.grouping(self) -> Grouping { @catalog.grouping() }

pub spec fn Analysis.depth(self) -> Int { @tree.bounds.depth }

// Looks for combinations of up to `depth` members.
pub fn Analysis.new(take sample: Sample, thresholds: Thresholds, depth: Int) -> Analysis {
  claim if succeeds {
    result.tree.baskets() == (old sample).baskets
      and result.sales == (old sample).sales
      and result.depth() == depth
      and identical(result.catalog, (old sample).catalog)
      and result.thresholds == thresholds
      and result.promotions == (old sample).promotions()
  }

  tree = Tree.of(sample.baskets, thresholds.min_count, depth, max_combinations)
  schedule = Schedule(sample.timeline.promotions, sample.periods.keys(), sample.catalog.grouper)
  Analysis {
    tree,
    schedule,
    cells: sample.cells,
    thresholds,
    sales: sample.sales,
    promotions: proof_only(sample.timeline.promotions),
    catalog: sample.into_catalog(),
  }
}

pub fn Analysis.grouper(self) -> read Grouper { @catalog.grouper }

pub fn Analysis.by(self) -> By { @catalog.grouper.grouping.by }

pub fn Analysis.receipts(self, group: Group) -> Size {
  claim result == @sales.count(sale => sale.group == group)

  count(@tree, [], group, Set())
}

// A pair or a triple, with its members in order.
pub type Combination { path: List<MemberId>, pub readonly members: List<Member> }

// What a report is meant to find, in terms of the receipts and the families alone.
pub spec fn Analysis.should_list(self, members: [Member]) -> Bool {
  2 <= members.size <= @depth()
    and is_in_order(members)
    and (every i in 0..members.size {
      every j in 0..i { not @grouping().are_family(members[j], members[i]) }
    })
    and any group: Group {
      receipts_with(@sales, members, group) >= @thresholds.min_count
    }
}

// Those that are frequent in at least one group.
pub fn Analysis.combinations(self) -> List<Combination> {
  claim every path: List<MemberId> {
    (any combination in result { combination.path == path })
      == (path.size >= 2 and @tree.should_have(path))
  }

  claim every combination in result { @has_found(combination) }
  claim every members: List<Member> {
    (any combination in result { combination.members == members }) == @should_list(members)
  } by {
    if result.first_where(combination => combination.members == members) is some(combination) {
      found_is_wanted(self, combination)
    }

    if @should_list(members) {
      wanted_is_found(self, members)
      spec wanted = Combination { path: path_of(@catalog, members), members }
      if result.first_where(combination => combination.path == wanted.path) is some(combination) {
        has_one_name(self, combination, wanted)
      }
    }
  }

  // None is listed twice. That goes for another order too, since `is_named` allows just one.
  claim result.all_distinct(combination => combination.members)

  // No product is paired with its own family.
  claim every combination in result {
    every first in combination.members {
      every second in combination.members {
        first == second or not @grouping().are_family(first, second)
      }
    }
  }

  paths = @tree.paths().filter(path => path.size >= 2)
  found = paths.map(path => Combination { path, members: @catalog.sorted_members(path) })
  prove every i in 0..found.size {
    every j in 0..i { found[i].members != found[j].members }
  } by {
    has_one_name(self, found[i], found[j])
  }

  found
}

pub spec fn Analysis.has_found(self, combination: Combination) -> Bool {
  combination.path.size >= 2 and @tree.should_have(combination.path) and @is_named(combination)
}

// The combination's members are those of its path, in order.
spec fn Analysis.is_named(self, combination: Combination) -> Bool {
  Combination { path, members } = combination
  has_rising_families(path, -1)
    and is_in_order(members)
    and members.size == path.size
    and @catalog.names(members, path)
}

pub data Finding { verdict: Verdict, all: Evidence, ordinary: Evidence }

// How many of the group's baskets have all of these members, outside the `removed` periods.
pub spec fn support(
  baskets: [Basket],
  path: [MemberId],
  group: Group,
  removed: Set<Period>,
) -> Int {
  holding(baskets, path).count(basket => basket.group == group and not removed.has(basket.period))
}

// The evidence has the true counts.
pub spec fn is_exact(
  evidence: Evidence,
  baskets: [Basket],
  path: [MemberId],
  group: Group,
  removed: Set<Period>,
) -> Bool {
  evidence.receipts == support(baskets, [], group, removed)
    and evidence.together == support(baskets, path, group, removed)
    and evidence.has_each_member == every id in path { support(baskets, [id], group, removed) > 0 }
}

pub spec fn Analysis.is_right(
  self,
  finding: Finding,
  combination: Combination,
  group: Group,
) -> Bool {
  promotional = @schedule.promotional_periods(combination.members)
  is_exact(finding.all, @tree.baskets(), combination.path, group, Set())
    and is_exact(finding.ordinary, @tree.baskets(), combination.path, group, promotional)
    and finding.verdict == chance.judge(finding.all, finding.ordinary, @thresholds)
}

// What each of the first `groups` groups says about the combination.
pub fn Analysis.findings(self, combination: Combination, groups: Size) -> List<Finding> {
  claim result.size == groups
  claim every group, finding in result { @is_right(finding, combination, group) }
  claim if @has_found(combination) {
    every group, finding in result {
      finding.counts(@sales, @promotions, combination.members, group)
    }
  }

  claim every group, finding in result {
    if @has_found(combination) and finding.verdict is :survives | :tentative {
      not meet_by_chance(
        ordinary_sales(@sales, @promotions, combination.members),
        combination.members,
        group,
      )
    }
  } by {
    chance_never_survives(finding, @sales, @promotions, combination.members, group)
  }

  promotional = PeriodSet(@schedule.promotional_periods(combination.members))
  List.filled_by(groups, group => {
    by_chance = @by_chance(combination, group, promotional)
    all = evidence(@tree, combination.path, group, Set(), by_chance.all)
    ordinary = evidence(@tree, combination.path, group, promotional.periods, by_chance.ordinary)
    finding = Finding { verdict: chance.judge(all, ordinary, @thresholds), all, ordinary }
    proof {
      if @has_found(combination) {
        finding_counts(self, combination, finding, group, promotional.periods)
      }
    }

    finding
  })
}

// A combination has to beat chance however it's split into one member and the rest, so this is the
// most that any split gives.
fn Analysis.by_chance(
  self,
  combination: Combination,
  group: Group,
  promotional: PeriodSet,
) -> ByChance {
  spec sales_left = ordinary_sales(@sales, @promotions, combination.members)
  claim if @is_named(combination) and @are_promotional(promotional.periods, combination.members) {
    is_chance(result.all, @sales, combination.members, group)
      and is_chance(result.ordinary, sales_left, combination.members, group)
  }

  path = combination.path
  by_split = List.filled_by(path.size, at => @split_by_chance(combination, at, group, promotional))
  (all, ordinary) = (by_split.map(sums => sums.all), by_split.map(sums => sums.ordinary))
  largest = ByChance {
    all: all.max() else panic("a combination has members"),
    ordinary: ordinary.max() else panic("a combination has members"),
  }

  proof {
    if @is_named(combination) and @are_promotional(promotional.periods, combination.members) {
      largest_is_chance(self, combination, all, largest.all, @sales, group)
      largest_is_chance(self, combination, ordinary, largest.ordinary, sales_left, group)
    }
  }

  largest
}

fn Analysis.split_by_chance(
  self,
  combination: Combination,
  at: Int,
  group: Group,
  promotional: PeriodSet,
) -> ByChance {
  require 0 <= at < combination.path.size

  spec sales_left = ordinary_sales(@sales, @promotions, combination.members)
  claim every member in combination.members {
    if @is_named(combination)
        and @are_promotional(promotional.periods, combination.members)
        and @catalog.id_of(member) == combination.path[at] {
      result.all == sum_of_parts(@sales, combination.members, member, group)
        and result.ordinary == sum_of_parts(sales_left, combination.members, member, group)
    }
  } by {
    split_adds_up(self, combination, at, member, group, promotional.periods, result)
  }

  path = combination.path
  one = spread_of(@tree, [path[at]])
  rest = spread_of(@tree, path[..at] + path[at + 1..])
  sums = spread_of(@tree, []).by_chance(one, rest, group, @cells, promotional)
  prove sums.adds_up(
    @cells,
    promotional.periods,
    cell => split_part(@tree.baskets(), path, at, group, cell),
  )
  sums
}

spec fn Analysis.are_promotional(self, periods: Set<Period>, members: [Member]) -> Bool {
  every period: Period {
    periods.has(period) == any member in members { @schedule.promotes(member, period) }
  }
}

fn spread_of(tree: Tree, path: [MemberId]) -> read Spread {
  from tree

  claim result.baskets == holding(tree.baskets(), path)

  tally = tree.find(path) else panic("each part of a frequent combination is frequent too")
  tally.spread else panic("a part of a combination isn't at the tree's full depth")
}

fn evidence(
  tree: Tree,
  path: [MemberId],
  group: Group,
  removed: Set<Period>,
  by_chance: Int,
) -> Evidence {
  claim is_exact(result, tree.baskets(), path, group, removed) and result.by_chance == by_chance

  Evidence {
    receipts: count(tree, [], group, removed),
    together: count(tree, path, group, removed),
    by_chance,
    has_each_member: path.all(id => count(tree, [id], group, removed) > 0),
  }
}

fn count(tree: Tree, path: [MemberId], group: Group, removed: Set<Period>) -> Size {
  claim result == support(tree.baskets(), path, group, removed)

  tally = tree.find(path) else panic("each part of a frequent combination is frequent too")
  tally.count(group, removed)
}

// What `is_exact` says of baskets, said of the receipts and their members.
pub spec fn counts_receipts(
  evidence: Evidence,
  sales: [Sale],
  members: [Member],
  group: Group,
) -> Bool {
  evidence.receipts == receipts_with(sales, [], group)
    and evidence.together == receipts_with(sales, members, group)
    and evidence.has_each_member
      == every member in members { receipts_with(sales, [member], group) > 0 }
}

// What chance gives a combination is the largest of its splits' sums.
pub spec fn is_chance(billionths: Int, sales: [Sale], members: [Member], group: Group) -> Bool {
  (any member in members { billionths == sum_of_parts(sales, members, member, group) })
    and every member in members { sum_of_parts(sales, members, member, group) <= billionths }
}

// The sum for the split into `member` and the rest, which has one part for each stratum.
spec fn sum_of_parts(sales: [Sale], members: [Member], member: Member, group: Group) -> Int {
  opaque

  strata(sales).sum(stratum => part_of(sales_in(sales, stratum), members, member, group))
}

spec fn part_of(there: [Sale], members: [Member], member: Member, group: Group) -> Int {
  opaque

  chance.part(
    receipts_with(there, [member], group),
    receipts_with(there, others(members, member), group),
    receipts_with(there, [], group),
  )
}

// Each stratum that has any of these sales, once.
spec fn strata(sales: [Sale]) -> [Stratum] {
  claim result.all_distinct(stratum => stratum)
  claim every stratum: Stratum { result.has(stratum) == (sales_in(sales, stratum).size > 0) }

  last = sales.last() else return []
  earlier = strata(sales[..sales.size - 1])
  if earlier.has(last.stratum()) { earlier } else { earlier + [last.stratum()] }
}

spec fn others(members: [Member], member: Member) -> [Member] {
  members.filter(other => other != member)
}

// In no store, week and class of size does one of the members meet the rest more often than chance
// gives there.
pub spec fn meet_by_chance(sales: [Sale], members: [Member], group: Group) -> Bool {
  opaque

  any member in members { meets_rest_by_chance(sales, members, member, group) }
}

spec fn meets_rest_by_chance(
  sales: [Sale],
  members: [Member],
  member: Member,
  group: Group,
) -> Bool {
  every stratum: Stratum {
    there = sales_in(sales, stratum)
    receipts_with(there, members, group) * receipts_with(there, [], group)
      <= receipts_with(there, [member], group)
        * receipts_with(there, others(members, member), group)
  }
}

// The sales that are left once the weeks in which any of these members was promoted are removed.
pub spec fn ordinary_sales(sales: [Sale], promotions: [Promotion], members: [Member]) -> [Sale] {
  sales.filter(sale => {
    not is_promotional(promotions, sale.grouping, members, calendar.week_of(sale.receipt.day))
  })
}

spec fn is_promotional(
  promotions: [Promotion],
  grouping: Grouping,
  members: [Member],
  week: Week,
) -> Bool {
  any member in members {
    any promotion in promotions {
      promotion.covers(member, grouping) and promotion.runs_in(week)
    }
  }
}

// Each of its counts is a count of receipts that still have those members, and chance is worked
// out from the same receipts.
pub spec fn Finding.counts(
  self,
  sales: [Sale],
  promotions: [Promotion],
  members: [Member],
  group: Group,
) -> Bool {
  opaque

  ordinary = ordinary_sales(sales, promotions, members)
  counts_receipts(@all, sales, members, group)
    and is_chance(@all.by_chance, sales, members, group)
    and counts_receipts(@ordinary, ordinary, members, group)
    and is_chance(@ordinary.by_chance, ordinary, members, group)
}

// A triple never outnumbers a pair inside it, with or without the promotional weeks.
pub proof fn triple_never_outnumbers_pair(
  analysis: Analysis,
  pair: Combination,
  triple: Combination,
  group: Group,
  of_pair: Finding,
  of_triple: Finding,
) {
  require analysis.is_right(of_pair, pair, group) and analysis.is_right(of_triple, triple, group)
  require pair.members.size > 0
  require every id in pair.path { triple.path.has(id) }
  require every member in pair.members { triple.members.has(member) }

  claim of_triple.all.together <= of_pair.all.together

  // The condition only leaves out a run that has no memory left for the periods.
  claim if analysis.schedule.promotional_periods(pair.members) returns _
      and analysis.schedule.promotional_periods(triple.members) returns _ {
    of_triple.ordinary.together <= of_pair.ordinary.together
  }

  support_only_falls(analysis.tree.baskets(), pair.path, triple.path, group, Set(), Set())
  support_only_falls(
    analysis.tree.baskets(),
    pair.path,
    triple.path,
    group,
    analysis.schedule.promotional_periods(pair.members),
    analysis.schedule.promotional_periods(triple.members),
  )
}

proof fn support_only_falls(
  baskets: [Basket],
  fewer: [MemberId],
  more: [MemberId],
  group: Group,
  fewer_periods: Set<Period>,
  more_periods: Set<Period>,
) {
  require every id in fewer { more.has(id) }
  require every period: Period {
    if fewer_periods.has(period) { more_periods.has(period) }
  }

  claim support(baskets, more, group, more_periods) <= support(baskets, fewer, group, fewer_periods)
}
