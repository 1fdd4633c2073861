// From a sample to findings: grows the tree of its baskets, and judges what's in it.
// claims/findings.stet defines the words that its claims use.
part claims/baskets, proofs/by_chance, proofs/mining

import ./basket { Basket, Cells, Group, MemberId, Stratum, holding }
import ./calendar { Period, Promotion, Schedule, Week }
import ./catalog { Catalog, is_in_order }
import ./chance { Evidence, Thresholds, Verdict }
import ./claims/findings {
  evidence_matches_receipts, finding_matches_receipts, is_chance, is_promotional, meet_by_chance,
  meets_rest_by_chance, ordinary_sales, others, part_of, should_list, strata, sum_of_parts,
}
import ./claims/sales { Sale, receipts_with, sales_in }
import ./grouping { By, Grouper, Grouping, Member }
import ./lookups { PeriodSet }
import ./prefix_tree { Tree, has_rising_families }
import ./sample { Sample, are_baskets_of, are_dated_like, are_placed_like }
import ./spread { ByChance, Spread, in_cell, is_removed }

// This bounds a report's memory.
pub const max_combinations = 500_000

pub type Analysis {
  catalog: Catalog,
  tree: Tree,
  schedule: Schedule,
  cells: Cells,
  pub readonly thresholds: Thresholds,
  pub readonly sales: ProofOnly<List<Sale>>,
  pub readonly promotions: ProofOnly<List<Promotion>>,
}
  claim every basket in @tree.baskets() {
    every member: Member {
      @schedule.promotes(member, basket.period) == any promotion in @promotions {
        promotion.covers(member, @catalog.grouping())
          and promotion.runs_in(basket.period.first_week())
      }
    }
  }
  claim every stratum, period in @cells {
    every member: Member {
      @schedule.promotes(member, period) == any promotion in @promotions {
        promotion.covers(member, @catalog.grouping()) and promotion.runs_in(stratum.week)
      }
    }
  }
  claim are_placed_like(@tree.baskets(), @sales, @cells)
  claim are_baskets_of(@tree.baskets(), @sales, @catalog)
  claim are_dated_like(@tree.baskets(), @sales, @promotions)
  claim @tree.bounds.last_family == -1 and @tree.bounds.min_count == @thresholds.min_count

pub spec fn Analysis.grouping(self) -> Grouping { @catalog.grouping() }

pub spec fn Analysis.depth(self) -> Int { @tree.bounds.depth }

// Looks for combinations of up to `depth` members.
pub fn Analysis.new(take sample: Sample, thresholds: Thresholds, depth: Int) -> Analysis {
  claim if succeeds {
    result.tree.baskets() == (old sample).baskets
      and result.sales == (old sample).sales
      and result.depth() == depth
      and identical(result.catalog, (old sample).catalog)
      and result.thresholds == thresholds
      and result.promotions == (old sample).promotions()
  }

  tree = Tree.of(sample.baskets, thresholds.min_count, depth, max_combinations)
  schedule = Schedule(sample.timeline.promotions, sample.periods.keys(), sample.catalog.grouper)
  Analysis {
    tree,
    schedule,
    cells: sample.cells,
    thresholds,
    sales: sample.sales,
    promotions: proof_only(sample.timeline.promotions),
    catalog: sample.into_catalog(),
  }
}

pub fn Analysis.grouper(self) -> read Grouper { @catalog.grouper }

pub fn Analysis.by(self) -> By { @catalog.grouper.grouping.by }

pub fn Analysis.receipts(self, group: Group) -> Size {
  claim result == @sales.count(sale => sale.group == group)

  count(@tree, [], group, Set())
}

// A pair or a triple, with its members in order.
pub type Combination { path: List<MemberId>, pub readonly members: List<Member> }

// Those that are frequent in at least one group.
pub fn Analysis.combinations(self) -> List<Combination> {
  claim every path: List<MemberId> {
    (any combination in result { combination.path == path })
      == (path.size >= 2 and @tree.should_have(path))
  }

  claim every combination in result { @has_found(combination) }
  claim every members: List<Member> {
    (any combination in result { combination.members == members }) == should_list(self, members)
  } by {
    if result.first_where(combination => combination.members == members) is some(combination) {
      found_is_wanted(self, combination)
    }

    if should_list(self, members) {
      wanted_is_found(self, members)
      spec wanted = Combination { path: path_of(@catalog, members), members }
      if result.first_where(combination => combination.path == wanted.path) is some(combination) {
        has_one_name(self, combination, wanted)
      }
    }
  }

  // None is listed twice. That goes for another order too, since `is_named` allows just one.
  claim result.all_distinct(combination => combination.members)

  // No product is paired with its own family.
  claim every combination in result {
    every first in combination.members {
      every second in combination.members {
        first == second or not @grouping().are_family(first, second)
      }
    }
  }

  paths = @tree.paths().filter(path => path.size >= 2)
  found = paths.map(path => Combination { path, members: @catalog.sorted_members(path) })
  prove every i in 0..found.size {
    every j in 0..i { found[i].members != found[j].members }
  } by {
    has_one_name(self, found[i], found[j])
  }

  found
}

pub data Finding { verdict: Verdict, all: Evidence, ordinary: Evidence }

// What each of the first `groups` groups says about the combination.
pub fn Analysis.findings(self, combination: Combination, groups: Size) -> List<Finding> {
  claim result.size == groups
  claim every group, finding in result { @finding_matches_baskets(finding, combination, group) }
  claim if @has_found(combination) {
    every group, finding in result {
      finding_matches_receipts(finding, @sales, @promotions, combination.members, group)
    }
  }

  claim every group, finding in result {
    if @has_found(combination) and finding.verdict is :survives | :tentative {
      not meet_by_chance(
        ordinary_sales(@sales, @promotions, combination.members),
        combination.members,
        group,
      )
    }
  } by {
    chance_never_survives(finding, @sales, @promotions, combination.members, group)
  }

  promotional = PeriodSet(@schedule.promotional_periods(combination.members))
  List.filled_by(groups, group => {
    by_chance = @by_chance(combination, group, promotional)
    all = evidence(@tree, combination.path, group, Set(), by_chance.all)
    ordinary = evidence(@tree, combination.path, group, promotional.periods, by_chance.ordinary)
    finding = Finding { verdict: chance.judge(all, ordinary, @thresholds), all, ordinary }
    proof {
      if @has_found(combination) {
        finding_carries_over(self, combination, finding, group, promotional.periods)
      }
    }

    finding
  })
}

// A combination has to beat chance however it's split into one member and the rest, so this is the
// most that any split gives.
fn Analysis.by_chance(
  self,
  combination: Combination,
  group: Group,
  promotional: PeriodSet,
) -> ByChance {
  spec sales_left = ordinary_sales(@sales, @promotions, combination.members)
  claim if @is_named(combination) and @are_promotional(promotional.periods, combination.members) {
    is_chance(result.all, @sales, combination.members, group)
      and is_chance(result.ordinary, sales_left, combination.members, group)
  }

  path = combination.path
  by_split = List.filled_by(path.size, at => @split_by_chance(combination, at, group, promotional))
  (all, ordinary) = (by_split.map(sums => sums.all), by_split.map(sums => sums.ordinary))
  largest = ByChance {
    all: all.max() else panic("a combination has members"),
    ordinary: ordinary.max() else panic("a combination has members"),
  }

  proof {
    if @is_named(combination) and @are_promotional(promotional.periods, combination.members) {
      largest_is_chance(self, combination, all, largest.all, @sales, group)
      largest_is_chance(self, combination, ordinary, largest.ordinary, sales_left, group)
    }
  }

  largest
}

fn Analysis.split_by_chance(
  self,
  combination: Combination,
  at: Int,
  group: Group,
  promotional: PeriodSet,
) -> ByChance {
  require 0 <= at < combination.path.size

  spec sales_left = ordinary_sales(@sales, @promotions, combination.members)
  claim every member in combination.members {
    if @is_named(combination)
        and @are_promotional(promotional.periods, combination.members)
        and @catalog.id_of(member) == combination.path[at] {
      result.all == sum_of_parts(@sales, combination.members, member, group)
        and result.ordinary == sum_of_parts(sales_left, combination.members, member, group)
    }
  } by {
    split_adds_up(self, combination, at, member, group, promotional.periods, result)
  }

  path = combination.path
  one = spread_of(@tree, [path[at]])
  rest = spread_of(@tree, path[..at] + path[at + 1..])
  sums = spread_of(@tree, []).by_chance(one, rest, group, @cells, promotional)
  prove sums.adds_up(
    @cells,
    promotional.periods,
    cell => split_part(@tree.baskets(), path, at, group, cell),
  )
  sums
}

fn spread_of(tree: Tree, path: [MemberId]) -> read Spread {
  from tree

  claim result.baskets == holding(tree.baskets(), path)

  tally = tree.find(path) else panic("each part of a frequent combination is frequent too")
  tally.spread else panic("a part of a combination isn't at the tree's full depth")
}

fn evidence(
  tree: Tree,
  path: [MemberId],
  group: Group,
  removed: Set<Period>,
  by_chance: Int,
) -> Evidence {
  claim evidence_matches_baskets(result, tree.baskets(), path, group, removed)
    and result.by_chance == by_chance

  Evidence {
    receipts: count(tree, [], group, removed),
    together: count(tree, path, group, removed),
    by_chance,
    has_each_member: path.all(id => count(tree, [id], group, removed) > 0),
  }
}

fn count(tree: Tree, path: [MemberId], group: Group, removed: Set<Period>) -> Size {
  claim result == support(tree.baskets(), path, group, removed)

  tally = tree.find(path) else panic("each part of a frequent combination is frequent too")
  tally.count(group, removed)
}
