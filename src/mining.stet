// From receipts to findings: gathers baskets, grows their tree, and judges what's in it.
import ./basket { Basket, Group, Product }
import ./calendar { Promotion, Schedule, Week }
import ./catalog { Catalog }
import ./chance { Evidence, Split, Thresholds, Verdict }
import ./codes { Code }
import ./prefix_tree { Tree }
import ./receipt { Receipt }

// This bounds a report's memory.
pub const max_combinations = 500_000

// The receipts of one report.
pub type Sample { catalog: Catalog, baskets: List<Basket> = [], weeks: Set<Week> = Set() }

pub fn Sample.new(families: [List<Code>]) -> Sample { Sample { catalog: Catalog(families) } }

// A receipt whose items have all come back is left out, as if the sale had never happened.
pub fn Sample.add(edit self, group: Group, receipt: Receipt) {
  kept = receipt.kept_products()
  if kept.is_empty() { return }

  week = calendar.week_of(receipt.day)
  @weeks.add(week)
  @baskets.push(Basket(group, week, kept.map(code => @catalog.product(code))))
}

pub fn Sample.size(self) -> Size { @baskets.size }

pub type Analysis {
  catalog: Catalog,
  tree: Tree,
  schedule: Schedule,
  pub readonly thresholds: Thresholds,
}

// Looks for combinations of up to `depth` products.
pub fn Analysis.new(
  take sample: Sample,
  promotions: [Promotion],
  thresholds: Thresholds,
  depth: Int,
) -> Analysis {
  tree = Tree.of(sample.baskets, thresholds.min_count, depth, max_combinations)
  schedule = Schedule(promotions, sample.weeks.keys())
  Analysis { catalog: take sample.catalog, tree, schedule, thresholds }
}

pub fn Analysis.receipts(self, group: Group) -> Size { count(@tree, [], group, Set()) }

// A pair or a triple, with its product codes in order.
pub type Combination { path: List<Product>, pub readonly products: List<Text> }

// Those that are frequent in all of the groups taken together.
pub fn Analysis.combinations(self) -> List<Combination> {
  @tree.paths().filter(path => path.size >= 2).map(path => Combination {
    path,
    products: path.map(product => copy @catalog.code(product)).sorted(),
  })
}

pub data Finding { verdict: Verdict, all: Evidence, ordinary: Evidence }

// What each of the first `groups` groups says about the combination.
pub fn Analysis.findings(self, combination: Combination, groups: Size) -> List<Finding> {
  promotional = @schedule.promotional_weeks(combination.products)
  List.filled_by(groups, group => {
    all = evidence(@tree, combination.path, group, Set())
    ordinary = evidence(@tree, combination.path, group, promotional)
    Finding { verdict: chance.judge(all, ordinary, @thresholds), all, ordinary }
  })
}

fn evidence(tree: Tree, path: [Product], group: Group, removed: Set<Week>) -> Evidence {
  splits = List.filled_by(path.size, at => Split {
    product: count(tree, [path[at]], group, removed),
    rest: count(tree, path[..at] + path[at + 1..], group, removed),
  })

  Evidence.of(count(tree, [], group, removed), count(tree, path, group, removed), splits)
}

fn count(tree: Tree, path: [Product], group: Group, removed: Set<Week>) -> Size {
  tally = tree.find(path) else panic("each part of a frequent combination is frequent too")
  tally.count(group, removed)
}
