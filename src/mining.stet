// From a sample to findings: grows the tree of its baskets, and judges what's in it.
part proofs/mining

import ./basket { Basket, Group, Product, holding }
import ./calendar { Promotion, Schedule, Week }
import ./catalog { Catalog, are_family, is_in_order }
import ./chance { Evidence, Split, Thresholds, Verdict }
import ./codes { Code }
import ./prefix_tree { Tree, has_rising_families }
import ./sample {
  Sale, Sample, are_baskets_of, are_dated_like, is_basket_of, receipts_with, ShopWeek, sales_in,
}

// This bounds a report's memory.
pub const max_combinations = 500_000

pub type Analysis {
  catalog: Catalog,
  tree: Tree,
  schedule: Schedule,
  pub readonly thresholds: Thresholds,
  pub readonly sales: ProofOnly<List<Sale>>,
  pub readonly promotions: ProofOnly<List<Promotion>>,
}
  claim every basket in @tree.baskets() {
    every product: Text {
      @schedule.promotes(product, basket.week) == any promotion in @promotions {
        promotion.covers(product) and promotion.runs_in(basket.week)
      }
    }
  }
  claim are_baskets_of(@tree.baskets(), @sales, @catalog)
  claim are_dated_like(@tree.baskets(), @sales, @promotions)
  claim @tree.bounds.last_family == -1 and @tree.bounds.min_count == @thresholds.min_count

pub spec fn Analysis.families(self) -> [List<Code>] { @catalog.families }

pub spec fn Analysis.depth(self) -> Int { @tree.bounds.depth }

// Looks for combinations of up to `depth` products.
pub fn Analysis.new(take sample: Sample, thresholds: Thresholds, depth: Int) -> Analysis {
  claim if succeeds {
    result.tree.baskets() == (old sample).baskets
      and result.sales == (old sample).sales
      and result.depth() == depth
      and identical(result.catalog, (old sample).catalog)
      and result.thresholds == thresholds
      and result.promotions == (old sample).promotions()
  }

  tree = Tree.of(sample.baskets, thresholds.min_count, depth, max_combinations)
  schedule = Schedule(sample.periods.promotions, sample.weeks.keys())
  Analysis {
    tree,
    schedule,
    thresholds,
    sales: sample.sales,
    promotions: proof_only(sample.periods.promotions),
    catalog: sample.into_catalog(),
  }
}

pub fn Analysis.receipts(self, group: Group) -> Size {
  claim result == @sales.count(sale => sale.group == group)

  count(@tree, [], group, Set())
}

// A pair or a triple, with its product codes in order.
pub type Combination { path: List<Product>, pub readonly products: List<Text> }

// What a report is meant to find, in terms of the receipts and the families alone.
pub spec fn Analysis.should_list(self, codes: [Text]) -> Bool {
  2 <= codes.size <= @depth()
    and is_in_order(codes)
    and (every i in 0..codes.size {
      every j in 0..i { not are_family(@families(), codes[j], codes[i]) }
    })
    and any group: Group { receipts_with(@sales, codes, group) >= @thresholds.min_count }
}

// Those that are frequent in at least one group.
pub fn Analysis.combinations(self) -> List<Combination> {
  claim every path: List<Product> {
    (any combination in result { combination.path == path })
      == (path.size >= 2 and @tree.should_have(path))
  }

  claim every combination in result { @has_found(combination) }
  claim every codes: List<Text> {
    (any combination in result { combination.products == codes }) == @should_list(codes)
  } by {
    if result.first_where(combination => combination.products == codes) is some(combination) {
      found_is_wanted(self, combination)
    }

    if @should_list(codes) {
      wanted_is_found(self, codes)
      spec wanted = Combination { path: path_of(@catalog, codes), products: codes }
      if result.first_where(combination => combination.path == wanted.path) is some(combination) {
        has_one_name(self, combination, wanted)
      }
    }
  }

  // None is listed twice. That goes for another order too, since `is_named` allows just one.
  claim result.all_distinct(combination => combination.products)

  // No product is paired with its own family.
  claim every combination in result {
    every first in combination.products {
      every second in combination.products {
        first == second or not are_family(@families(), first, second)
      }
    }
  }

  paths = @tree.paths().filter(path => path.size >= 2)
  found = paths.map(path => Combination { path, products: @catalog.sorted_codes(path) })
  prove every i in 0..found.size {
    every j in 0..i { found[i].products != found[j].products }
  } by {
    has_one_name(self, found[i], found[j])
  }

  found
}

pub spec fn Analysis.has_found(self, combination: Combination) -> Bool {
  combination.path.size >= 2 and @tree.should_have(combination.path) and @is_named(combination)
}

// The combination's codes are those of its path, in order.
spec fn Analysis.is_named(self, combination: Combination) -> Bool {
  Combination { path, products } = combination
  has_rising_families(path, -1)
    and is_in_order(products)
    and products.size == path.size
    and @catalog.names(products, path)
}

pub data Finding { verdict: Verdict, all: Evidence, ordinary: Evidence }

// How many of the group's baskets have all of these products, outside the `removed` weeks.
pub spec fn support(
  baskets: [Basket],
  products: [Product],
  group: Group,
  removed: Set<Week>,
) -> Int {
  holding(baskets, products).count(basket => basket.group == group and not removed.has(basket.week))
}

// The evidence has the true counts, and the split that chance favors most.
pub spec fn is_exact(
  evidence: Evidence,
  baskets: [Basket],
  path: [Product],
  group: Group,
  removed: Set<Week>,
) -> Bool {
  Evidence { receipts, together, likeliest } = evidence
  receipts == support(baskets, [], group, removed)
    and together == support(baskets, path, group, removed)
    and (any at in 0..path.size {
      likeliest.product == support(baskets, [path[at]], group, removed)
        and likeliest.rest == support(baskets, path[..at] + path[at + 1..], group, removed)
    })
    and every at in 0..path.size {
      support(baskets, [path[at]], group, removed)
          * support(baskets, path[..at] + path[at + 1..], group, removed)
        <= likeliest.product * likeliest.rest
    }
}

pub spec fn Analysis.is_right(
  self,
  finding: Finding,
  combination: Combination,
  group: Group,
) -> Bool {
  promotional = @schedule.promotional_weeks(combination.products)
  is_exact(finding.all, @tree.baskets(), combination.path, group, Set())
    and is_exact(finding.ordinary, @tree.baskets(), combination.path, group, promotional)
    and finding.verdict == chance.judge(finding.all, finding.ordinary, @thresholds)
}

// What each of the first `groups` groups says about the combination.
pub fn Analysis.findings(self, combination: Combination, groups: Size) -> List<Finding> {
  claim result.size == groups
  claim every group, finding in result { @is_right(finding, combination, group) }
  claim if @has_found(combination) {
    every group, finding in result {
      finding.counts(@sales, @promotions, combination.products, group)
    }
  }

  promotional = @schedule.promotional_weeks(combination.products)
  List.filled_by(groups, group => {
    all = evidence(@tree, combination.path, group, Set())
    ordinary = evidence(@tree, combination.path, group, promotional)
    finding = Finding { verdict: chance.judge(all, ordinary, @thresholds), all, ordinary }
    proof {
      if @has_found(combination) {
        finding_counts(self, combination, finding, group, promotional)
      }
    }

    finding
  })
}

fn evidence(tree: Tree, path: [Product], group: Group, removed: Set<Week>) -> Evidence {
  claim is_exact(result, tree.baskets(), path, group, removed)

  splits = List.filled_by(path.size, at => Split {
    product: count(tree, [path[at]], group, removed),
    rest: count(tree, path[..at] + path[at + 1..], group, removed),
  })

  Evidence.of(count(tree, [], group, removed), count(tree, path, group, removed), splits)
}

fn count(tree: Tree, path: [Product], group: Group, removed: Set<Week>) -> Size {
  claim result == support(tree.baskets(), path, group, removed)

  tally = tree.find(path) else panic("each part of a frequent combination is frequent too")
  tally.count(group, removed)
}

// What `is_exact` says of baskets, said of the receipts and their product codes.
pub spec fn counts_receipts(
  evidence: Evidence,
  sales: [Sale],
  codes: [Text],
  group: Group,
) -> Bool {
  Evidence { receipts, together, likeliest } = evidence
  receipts == receipts_with(sales, [], group)
    and together == receipts_with(sales, codes, group)
    and (any code in codes {
      likeliest.product == receipts_with(sales, [code], group)
        and likeliest.rest == receipts_with(sales, others(codes, code), group)
    })
    and every code in codes {
      receipts_with(sales, [code], group) * receipts_with(sales, others(codes, code), group)
        <= likeliest.product * likeliest.rest
    }
}

spec fn others(codes: [Text], code: Text) -> [Text] { codes.filter(other => other != code) }

// In no store and week does one of the products meet the rest more often than chance gives there.
pub spec fn meet_by_chance(sales: [Sale], codes: [Text], group: Group) -> Bool {
  opaque

  any code in codes {
    every shop_week: ShopWeek {
      there = sales_in(sales, shop_week)
      receipts_with(there, codes, group) * receipts_with(there, [], group)
        <= receipts_with(there, [code], group) * receipts_with(there, others(codes, code), group)
    }
  }
}

// The sales that are left once the weeks in which any of these products was promoted are removed.
pub spec fn ordinary_sales(sales: [Sale], promotions: [Promotion], codes: [Text]) -> [Sale] {
  sales.filter(sale => not is_promotional(promotions, codes, calendar.week_of(sale.receipt.day)))
}

spec fn is_promotional(promotions: [Promotion], codes: [Text], week: Week) -> Bool {
  any code in codes {
    any promotion in promotions { promotion.covers(code) and promotion.runs_in(week) }
  }
}

// Each of its counts is a count of receipts that still have those products.
pub spec fn Finding.counts(
  self,
  sales: [Sale],
  promotions: [Promotion],
  codes: [Text],
  group: Group,
) -> Bool {
  opaque

  counts_receipts(@all, sales, codes, group)
    and counts_receipts(@ordinary, ordinary_sales(sales, promotions, codes), codes, group)
}

// A triple never outnumbers a pair inside it, with or without the promotional weeks.
pub proof fn triple_never_outnumbers_pair(
  analysis: Analysis,
  pair: Combination,
  triple: Combination,
  group: Group,
  of_pair: Finding,
  of_triple: Finding,
) {
  require analysis.is_right(of_pair, pair, group) and analysis.is_right(of_triple, triple, group)
  require pair.products.size > 0
  require every product in pair.path { triple.path.has(product) }
  require every code in pair.products { triple.products.has(code) }

  claim of_triple.all.together <= of_pair.all.together

  // The condition only leaves out a run that has no memory left for the weeks.
  claim if analysis.schedule.promotional_weeks(pair.products) returns _
      and analysis.schedule.promotional_weeks(triple.products) returns _ {
    of_triple.ordinary.together <= of_pair.ordinary.together
  }

  support_only_falls(analysis.tree.baskets(), pair.path, triple.path, group, Set(), Set())
  support_only_falls(
    analysis.tree.baskets(),
    pair.path,
    triple.path,
    group,
    analysis.schedule.promotional_weeks(pair.products),
    analysis.schedule.promotional_weeks(triple.products),
  )
}

proof fn support_only_falls(
  baskets: [Basket],
  fewer: [Product],
  more: [Product],
  group: Group,
  fewer_weeks: Set<Week>,
  more_weeks: Set<Week>,
) {
  require every product in fewer { more.has(product) }
  require every week: Week {
    if fewer_weeks.has(week) { more_weeks.has(week) }
  }

  claim support(baskets, more, group, more_weeks) <= support(baskets, fewer, group, fewer_weeks)
}
