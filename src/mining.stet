// From a sample to findings: grows the tree of its baskets, and judges what's in it.
part proofs/by_chance, proofs/mining

import ./basket { Basket, Cells, Group, Product, ShopWeek, holding }
import ./calendar { Promotion, Schedule, Week }
import ./catalog { Catalog, are_family, is_in_order }
import ./chance { Evidence, Thresholds, Verdict }
import ./codes { Code }
import ./prefix_tree { Tree, has_rising_families }
import ./sample {
  Sale, Sample, are_baskets_of, are_dated_like, is_basket_of, receipts_with, sales_in,
  are_placed_like,
}
import ./spread { ByChance, Spread, in_cell, is_removed }

// This bounds a report's memory.
pub const max_combinations = 500_000

pub type Analysis {
  catalog: Catalog,
  tree: Tree,
  schedule: Schedule,
  cells: Cells,
  pub readonly thresholds: Thresholds,
  pub readonly sales: ProofOnly<List<Sale>>,
  pub readonly promotions: ProofOnly<List<Promotion>>,
}
  claim every basket in @tree.baskets() {
    every product: Text {
      @schedule.promotes(product, basket.week) == any promotion in @promotions {
        promotion.covers(product) and promotion.runs_in(basket.week)
      }
    }
  }
  claim every shop_week, week in @cells {
    every product: Text {
      @schedule.promotes(product, week) == any promotion in @promotions {
        promotion.covers(product) and promotion.runs_in(shop_week.week)
      }
    }
  }
  claim are_placed_like(@tree.baskets(), @sales, @cells)
  claim are_baskets_of(@tree.baskets(), @sales, @catalog)
  claim are_dated_like(@tree.baskets(), @sales, @promotions)
  claim @tree.bounds.last_family == -1 and @tree.bounds.min_count == @thresholds.min_count

pub spec fn Analysis.families(self) -> [List<Code>] { @catalog.families }

pub spec fn Analysis.depth(self) -> Int { @tree.bounds.depth }

// Looks for combinations of up to `depth` products.
pub fn Analysis.new(take sample: Sample, thresholds: Thresholds, depth: Int) -> Analysis {
  claim if succeeds {
    result.tree.baskets() == (old sample).baskets
      and result.sales == (old sample).sales
      and result.depth() == depth
      and identical(result.catalog, (old sample).catalog)
      and result.thresholds == thresholds
      and result.promotions == (old sample).promotions()
  }

  tree = Tree.of(sample.baskets, thresholds.min_count, depth, max_combinations)
  schedule = Schedule(sample.periods.promotions, sample.weeks.keys())
  Analysis {
    tree,
    schedule,
    cells: sample.cells,
    thresholds,
    sales: sample.sales,
    promotions: proof_only(sample.periods.promotions),
    catalog: sample.into_catalog(),
  }
}

pub fn Analysis.receipts(self, group: Group) -> Size {
  claim result == @sales.count(sale => sale.group == group)

  count(@tree, [], group, Set())
}

// A pair or a triple, with its product codes in order.
pub type Combination { path: List<Product>, pub readonly products: List<Text> }

// What a report is meant to find, in terms of the receipts and the families alone.
pub spec fn Analysis.should_list(self, codes: [Text]) -> Bool {
  2 <= codes.size <= @depth()
    and is_in_order(codes)
    and (every i in 0..codes.size {
      every j in 0..i { not are_family(@families(), codes[j], codes[i]) }
    })
    and any group: Group { receipts_with(@sales, codes, group) >= @thresholds.min_count }
}

// Those that are frequent in at least one group.
pub fn Analysis.combinations(self) -> List<Combination> {
  claim every path: List<Product> {
    (any combination in result { combination.path == path })
      == (path.size >= 2 and @tree.should_have(path))
  }

  claim every combination in result { @has_found(combination) }
  claim every codes: List<Text> {
    (any combination in result { combination.products == codes }) == @should_list(codes)
  } by {
    if result.first_where(combination => combination.products == codes) is some(combination) {
      found_is_wanted(self, combination)
    }

    if @should_list(codes) {
      wanted_is_found(self, codes)
      spec wanted = Combination { path: path_of(@catalog, codes), products: codes }
      if result.first_where(combination => combination.path == wanted.path) is some(combination) {
        has_one_name(self, combination, wanted)
      }
    }
  }

  // None is listed twice. That goes for another order too, since `is_named` allows just one.
  claim result.all_distinct(combination => combination.products)

  // No product is paired with its own family.
  claim every combination in result {
    every first in combination.products {
      every second in combination.products {
        first == second or not are_family(@families(), first, second)
      }
    }
  }

  paths = @tree.paths().filter(path => path.size >= 2)
  found = paths.map(path => Combination { path, products: @catalog.sorted_codes(path) })
  prove every i in 0..found.size {
    every j in 0..i { found[i].products != found[j].products }
  } by {
    has_one_name(self, found[i], found[j])
  }

  found
}

pub spec fn Analysis.has_found(self, combination: Combination) -> Bool {
  combination.path.size >= 2 and @tree.should_have(combination.path) and @is_named(combination)
}

// The combination's codes are those of its path, in order.
spec fn Analysis.is_named(self, combination: Combination) -> Bool {
  Combination { path, products } = combination
  has_rising_families(path, -1)
    and is_in_order(products)
    and products.size == path.size
    and @catalog.names(products, path)
}

pub data Finding { verdict: Verdict, all: Evidence, ordinary: Evidence }

// How many of the group's baskets have all of these products, outside the `removed` weeks.
pub spec fn support(
  baskets: [Basket],
  products: [Product],
  group: Group,
  removed: Set<Week>,
) -> Int {
  holding(baskets, products).count(basket => basket.group == group and not removed.has(basket.week))
}

// The evidence has the true counts.
pub spec fn is_exact(
  evidence: Evidence,
  baskets: [Basket],
  path: [Product],
  group: Group,
  removed: Set<Week>,
) -> Bool {
  evidence.receipts == support(baskets, [], group, removed)
    and evidence.together == support(baskets, path, group, removed)
    and evidence.has_each_product
      == every product in path { support(baskets, [product], group, removed) > 0 }
}

pub spec fn Analysis.is_right(
  self,
  finding: Finding,
  combination: Combination,
  group: Group,
) -> Bool {
  promotional = @schedule.promotional_weeks(combination.products)
  is_exact(finding.all, @tree.baskets(), combination.path, group, Set())
    and is_exact(finding.ordinary, @tree.baskets(), combination.path, group, promotional)
    and finding.verdict == chance.judge(finding.all, finding.ordinary, @thresholds)
}

// What each of the first `groups` groups says about the combination.
pub fn Analysis.findings(self, combination: Combination, groups: Size) -> List<Finding> {
  claim result.size == groups
  claim every group, finding in result { @is_right(finding, combination, group) }
  claim if @has_found(combination) {
    every group, finding in result {
      finding.counts(@sales, @promotions, combination.products, group)
    }
  }

  claim every group, finding in result {
    if @has_found(combination) and finding.verdict is :survives | :tentative {
      not meet_by_chance(
        ordinary_sales(@sales, @promotions, combination.products),
        combination.products,
        group,
      )
    }
  } by {
    chance_never_survives(finding, @sales, @promotions, combination.products, group)
  }

  promotional = @schedule.promotional_weeks(combination.products)
  List.filled_by(groups, group => {
    by_chance = @by_chance(combination, group, promotional)
    all = evidence(@tree, combination.path, group, Set(), by_chance.all)
    ordinary = evidence(@tree, combination.path, group, promotional, by_chance.ordinary)
    finding = Finding { verdict: chance.judge(all, ordinary, @thresholds), all, ordinary }
    proof {
      if @has_found(combination) {
        finding_counts(self, combination, finding, group, promotional)
      }
    }

    finding
  })
}

// A combination has to beat chance however it's split into one product and the rest, so this is the
// most that any split gives.
fn Analysis.by_chance(
  self,
  combination: Combination,
  group: Group,
  promotional: Set<Week>,
) -> ByChance {
  spec sales_left = ordinary_sales(@sales, @promotions, combination.products)
  claim if @is_named(combination) and @are_promotional(promotional, combination.products) {
    is_chance(result.all, @sales, combination.products, group)
      and is_chance(result.ordinary, sales_left, combination.products, group)
  }

  path = combination.path
  by_split = List.filled_by(path.size, at => @split_by_chance(combination, at, group, promotional))
  (all, ordinary) = (by_split.map(sums => sums.all), by_split.map(sums => sums.ordinary))
  largest = ByChance {
    all: all.max() else panic("a combination has products"),
    ordinary: ordinary.max() else panic("a combination has products"),
  }

  proof {
    if @is_named(combination) and @are_promotional(promotional, combination.products) {
      largest_is_chance(self, combination, all, largest.all, @sales, group)
      largest_is_chance(self, combination, ordinary, largest.ordinary, sales_left, group)
    }
  }

  largest
}

fn Analysis.split_by_chance(
  self,
  combination: Combination,
  at: Int,
  group: Group,
  promotional: Set<Week>,
) -> ByChance {
  require 0 <= at < combination.path.size

  spec sales_left = ordinary_sales(@sales, @promotions, combination.products)
  claim every code in combination.products {
    if @is_named(combination)
        and @are_promotional(promotional, combination.products)
        and @catalog.product_of(code) == combination.path[at] {
      result.all == sum_of_parts(@sales, combination.products, code, group)
        and result.ordinary == sum_of_parts(sales_left, combination.products, code, group)
    }
  } by {
    split_adds_up(self, combination, at, code, group, promotional, result)
  }

  path = combination.path
  one = spread_of(@tree, [path[at]])
  rest = spread_of(@tree, path[..at] + path[at + 1..])
  sums = spread_of(@tree, []).by_chance(one, rest, group, @cells, promotional)
  prove sums.adds_up(
    @cells,
    promotional,
    cell => split_part(@tree.baskets(), path, at, group, cell),
  )
  sums
}

spec fn Analysis.are_promotional(self, weeks: Set<Week>, codes: [Text]) -> Bool {
  every week: Week {
    weeks.has(week) == any code in codes { @schedule.promotes(code, week) }
  }
}

fn spread_of(tree: Tree, path: [Product]) -> read Spread {
  from tree

  claim result.baskets == holding(tree.baskets(), path)

  tally = tree.find(path) else panic("each part of a frequent combination is frequent too")
  tally.spread else panic("a part of a combination isn't at the tree's full depth")
}

fn evidence(
  tree: Tree,
  path: [Product],
  group: Group,
  removed: Set<Week>,
  by_chance: Int,
) -> Evidence {
  claim is_exact(result, tree.baskets(), path, group, removed) and result.by_chance == by_chance

  Evidence {
    receipts: count(tree, [], group, removed),
    together: count(tree, path, group, removed),
    by_chance,
    has_each_product: path.all(product => count(tree, [product], group, removed) > 0),
  }
}

fn count(tree: Tree, path: [Product], group: Group, removed: Set<Week>) -> Size {
  claim result == support(tree.baskets(), path, group, removed)

  tally = tree.find(path) else panic("each part of a frequent combination is frequent too")
  tally.count(group, removed)
}

// What `is_exact` says of baskets, said of the receipts and their product codes.
pub spec fn counts_receipts(
  evidence: Evidence,
  sales: [Sale],
  codes: [Text],
  group: Group,
) -> Bool {
  evidence.receipts == receipts_with(sales, [], group)
    and evidence.together == receipts_with(sales, codes, group)
    and evidence.has_each_product == every code in codes { receipts_with(sales, [code], group) > 0 }
}

// What chance gives a combination is the largest of its splits' sums.
pub spec fn is_chance(billionths: Int, sales: [Sale], codes: [Text], group: Group) -> Bool {
  (any code in codes { billionths == sum_of_parts(sales, codes, code, group) })
    and every code in codes { sum_of_parts(sales, codes, code, group) <= billionths }
}

// The sum for the split into `code` and the rest, which has one part for each store and week.
spec fn sum_of_parts(sales: [Sale], codes: [Text], code: Text, group: Group) -> Int {
  opaque

  shop_weeks(sales).sum(shop_week => part_of(sales_in(sales, shop_week), codes, code, group))
}

spec fn part_of(there: [Sale], codes: [Text], code: Text, group: Group) -> Int {
  opaque

  chance.part(
    receipts_with(there, [code], group),
    receipts_with(there, others(codes, code), group),
    receipts_with(there, [], group),
  )
}

// Each store and week that has any of these sales, once.
spec fn shop_weeks(sales: [Sale]) -> [ShopWeek] {
  claim result.all_distinct(shop_week => shop_week)
  claim every shop_week: ShopWeek {
    result.has(shop_week) == (sales_in(sales, shop_week).size > 0)
  }

  last = sales.last() else return []
  earlier = shop_weeks(sales[..sales.size - 1])
  if earlier.has(last.shop_week()) { earlier } else { earlier + [last.shop_week()] }
}

spec fn others(codes: [Text], code: Text) -> [Text] { codes.filter(other => other != code) }

// In no store and week does one of the products meet the rest more often than chance gives there.
pub spec fn meet_by_chance(sales: [Sale], codes: [Text], group: Group) -> Bool {
  opaque

  any code in codes { meets_rest_by_chance(sales, codes, code, group) }
}

spec fn meets_rest_by_chance(sales: [Sale], codes: [Text], code: Text, group: Group) -> Bool {
  every shop_week: ShopWeek {
    there = sales_in(sales, shop_week)
    receipts_with(there, codes, group) * receipts_with(there, [], group)
      <= receipts_with(there, [code], group) * receipts_with(there, others(codes, code), group)
  }
}

// The sales that are left once the weeks in which any of these products was promoted are removed.
pub spec fn ordinary_sales(sales: [Sale], promotions: [Promotion], codes: [Text]) -> [Sale] {
  sales.filter(sale => not is_promotional(promotions, codes, calendar.week_of(sale.receipt.day)))
}

spec fn is_promotional(promotions: [Promotion], codes: [Text], week: Week) -> Bool {
  any code in codes {
    any promotion in promotions { promotion.covers(code) and promotion.runs_in(week) }
  }
}

// Each of its counts is a count of receipts that still have those products, and chance is worked
// out from the same receipts.
pub spec fn Finding.counts(
  self,
  sales: [Sale],
  promotions: [Promotion],
  codes: [Text],
  group: Group,
) -> Bool {
  opaque

  ordinary = ordinary_sales(sales, promotions, codes)
  counts_receipts(@all, sales, codes, group)
    and is_chance(@all.by_chance, sales, codes, group)
    and counts_receipts(@ordinary, ordinary, codes, group)
    and is_chance(@ordinary.by_chance, ordinary, codes, group)
}

// A triple never outnumbers a pair inside it, with or without the promotional weeks.
pub proof fn triple_never_outnumbers_pair(
  analysis: Analysis,
  pair: Combination,
  triple: Combination,
  group: Group,
  of_pair: Finding,
  of_triple: Finding,
) {
  require analysis.is_right(of_pair, pair, group) and analysis.is_right(of_triple, triple, group)
  require pair.products.size > 0
  require every product in pair.path { triple.path.has(product) }
  require every code in pair.products { triple.products.has(code) }

  claim of_triple.all.together <= of_pair.all.together

  // The condition only leaves out a run that has no memory left for the weeks.
  claim if analysis.schedule.promotional_weeks(pair.products) returns _
      and analysis.schedule.promotional_weeks(triple.products) returns _ {
    of_triple.ordinary.together <= of_pair.ordinary.together
  }

  support_only_falls(analysis.tree.baskets(), pair.path, triple.path, group, Set(), Set())
  support_only_falls(
    analysis.tree.baskets(),
    pair.path,
    triple.path,
    group,
    analysis.schedule.promotional_weeks(pair.products),
    analysis.schedule.promotional_weeks(triple.products),
  )
}

proof fn support_only_falls(
  baskets: [Basket],
  fewer: [Product],
  more: [Product],
  group: Group,
  fewer_weeks: Set<Week>,
  more_weeks: Set<Week>,
) {
  require every product in fewer { more.has(product) }
  require every week: Week {
    if fewer_weeks.has(week) { more_weeks.has(week) }
  }

  claim support(baskets, more, group, more_weeks) <= support(baskets, fewer, group, fewer_weeks)
}
