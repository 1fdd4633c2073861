// The routes that report pairings. Each report is mined afresh from the data as it is at one
// moment, so it always reflects the latest returns, families and promotions.
import error
import json { Json }
import time
import server/http { Request, SignedIn }
import server/slots
import server/verbs { Verbs }
import ./access { RegionAccess }
import ./basket { Group }
import ./calendar { Promotion }
import ./catalog { are_family }
import ./chance { Evidence, Hundredths, MinCount, MinLift, Thresholds, Verdict }
import ./codes { Code }
import ./mining { Analysis, Combination, Finding }
import ./prefix_tree { TooManyCombinations }
import ./ranking { Filter }
import ./sample { Sale, Sample, sales_of }
import ./state { database, Families, State }

pub fn add_routes(edit router: http.Router<Text>) {
  router.with(http.Options { time_limit: 120s, memory: 4 << 30 }, group => {
    group.read("GET /stores/:store/pairings", for_shop)
    group.read("GET /pairings", for_chain)
    group.read("GET /comparison", compare_regions)
  })
}

type CombinationSize = Int where 2 <= it <= 3
type PageSize = Int where 1 <= it <= 1_000
type Offset = Int where it >= 0

pub data Question is http.Query {
  from: time.Date = time.Date { year: 0, month: 1, day: 1 },
  to: time.Date = time.Date { year: 9999, month: 12, day: 31 },
  min_count: MinCount?,
  min_lift: MinLift = 1.5,
  size: CombinationSize?,
  product: Code?,
  verdict: Verdict?,
  offset: Offset = 0,
  limit: PageSize = 50,
}

// With none given, it's every region.
pub data Regions is http.Query { region: List<Code> = [] }

data Figures { receipts: Int, together: Int, expected: Hundredths, lift: Hundredths? }
Figures is Json { writes_null = true }

data Pairing { products: List<Text>, verdict: Verdict, all_weeks: Figures, ordinary_weeks: Figures }

pub data Report is Json {
  receipts: Int,
  min_count: Int,
  min_lift: Hundredths,
  total: Int,
  pairings: List<Pairing>,
}

data RegionSize { region: Text, receipts: Int }
data InRegion { region: Text, verdict: Verdict, all_weeks: Figures, ordinary_weeks: Figures }
data Compared { products: List<Text>, regions: List<InRegion> }

pub data Comparison is Json {
  regions: List<RegionSize>,
  min_count: Int,
  min_lift: Hundredths,
  total: Int,
  pairings: List<Compared>,
}

fn figures(evidence: Evidence) -> Figures {
  Figures {
    receipts: evidence.receipts,
    together: evidence.together,
    expected: evidence.expected(),
    lift: evidence.lift(),
  }
}

// The handlers only pass on their inputs, since the proofs begin at the functions that they call.
fn for_shop(caller: SignedIn<Text>, request: Request, store: Code, question: Question) -> Report {
  in_turn(() => database.read(request, state => shop_report(state, caller, store, question)))
}

fn for_chain(
  caller: SignedIn<Text>,
  request: Request,
  regions: Regions,
  question: Question,
) -> Report {
  in_turn(() => database.read(request, state => chain_report(state, caller, regions, question)))
}

fn compare_regions(
  caller: SignedIn<Text>,
  request: Request,
  regions: Regions,
  question: Question,
) -> Comparison {
  in_turn(
    () => database.read(request, state => region_comparison(state, caller, regions, question))
  )
}

// Mining takes a core and much memory, so reports queue for it and leave room for the registers.
fn in_turn<R>(work: fn() -> R fails error.Error) -> R {
  slots.run_when_free("reports", () => 2, 60s, work)
    else fail error.new(429, "too many reports are waiting", code: "busy")
}

// This reads the ledger outside any loop, so that privacy.stet can compare two runs of it.
pub fn shop_report(state: State, caller: SignedIn<Text>, store: Str, question: Question) -> Report {
  permit = access.viewer_for(state, caller).open_shop(state, store)
  var sample = empty_sample(state.families)
  sample.add_all(0, state.ledger.receipts_between(permit, question.from, question.to))
  report(analyze(state.promotions.all().values(), sample, question), question)
}

pub fn chain_report(
  state: State,
  caller: SignedIn<Text>,
  wanted: Regions,
  question: Question,
) -> Report {
  regions = access.viewer_for(state, caller).open_regions(state, wanted.region)
  var sample = empty_sample(state.families)
  for region in regions { add_region(edit sample, 0, state, region, question) }
  report(analyze(state.promotions.all().values(), sample, question), question)
}

pub fn region_comparison(
  state: State,
  caller: SignedIn<Text>,
  wanted: Regions,
  question: Question,
) -> Comparison {
  regions = access.viewer_for(state, caller).open_regions(state, wanted.region)
  var sample = empty_sample(state.families)
  for group, region in regions { add_region(edit sample, group, state, region, question) }
  comparison(analyze(state.promotions.all().values(), sample, question), regions, question)
}

fn report(analysis: Analysis, question: Question) -> Report {
  (total, page) = select(analysis, 1, question)
  pairings = page.map(combination => {
    Finding { verdict, all, ordinary } = analysis.findings(combination, 1)[0]
    Pairing {
      products: combination.products,
      verdict,
      all_weeks: figures(all),
      ordinary_weeks: figures(ordinary),
    }
  })

  Thresholds { min_count, min_lift } = analysis.thresholds
  Report { receipts: analysis.receipts(0), min_count, min_lift, total, pairings }
}

// Each region is judged by its own receipts, and has figures even for a pairing that's rare there.
fn comparison(analysis: Analysis, regions: [RegionAccess], question: Question) -> Comparison {
  (total, page) = select(analysis, regions.size, question)
  pairings = page.map(combination => {
    var by_region = List<InRegion>()
    for group, finding in analysis.findings(combination, regions.size) {
      by_region.push(InRegion {
        region: regions[group].name,
        verdict: finding.verdict,
        all_weeks: figures(finding.all),
        ordinary_weeks: figures(finding.ordinary),
      })
    }

    Compared { products: combination.products, regions: by_region }
  })

  sizes = List.filled_by(regions.size, group => RegionSize {
    region: regions[group].name,
    receipts: analysis.receipts(group),
  })

  Thresholds { min_count, min_lift } = analysis.thresholds
  Comparison { regions: sizes, min_count, min_lift, total, pairings }
}

// Head office has saved a family that lists both products.
spec fn are_saved_family(saved: Families, first: Text, second: Text) -> Bool {
  any id: Text {
    saved.row(id) is some(family)
      and (any code in family.products { code == first })
      and any code in family.products { code == second }
  }
}

spec fn are_saved_families(families: [List<Code>], saved: Families) -> Bool {
  every first: Text {
    every second: Text {
      are_family(families, first, second) == are_saved_family(saved, first, second)
    }
  }
}

fn empty_sample(saved: Families) -> Sample {
  claim result.sales.is_empty() and are_saved_families(result.families(), saved)

  Sample(saved.all().values().map(family => family.products))
}

spec fn shop_sales(state: State, group: Group, shop: Text, question: Question) -> [Sale] {
  sales_of(group, state.ledger.sold(shop, question.from, question.to))
}

spec fn region_sales(
  state: State,
  group: Group,
  region: RegionAccess,
  question: Question,
) -> [Sale] {
  region.shops.flat_map(permit => shop_sales(state, group, permit.shop, question))
}

fn add_region(
  edit sample: Sample,
  group: Group,
  state: State,
  region: RegionAccess,
  question: Question,
) {
  claim sample.sales == (old sample).sales + region_sales(state, group, region, question)
  claim sample.families() == (old sample).families()

  for at, permit in region.shops {
    invariant sample.sales
      == (old sample).sales
        + region.shops[..at].flat_map(done => shop_sales(state, group, done.shop, question))

    sample.add_all(group, state.ledger.receipts_between(permit, question.from, question.to))
  }
}

fn analyze(promotions: [Promotion], take sample: Sample, question: Question) -> Analysis {
  claim if succeeds {
    result.sales == (old sample).sales and result.families() == (old sample).families()
  }

  if question.to < question.from {
    fail error.with_field(error.bad_request("`to` is before `from`"), "to")
  }

  min_count = question.min_count else default_min_count(sample.size())
  thresholds = Thresholds { min_count, min_lift: question.min_lift }
  depth = question.size else prefix_tree.largest_combination
  Analysis(sample, promotions, thresholds, depth) catch TooManyCombinations(_) {
    fail error.new(
      422,
      "too many combinations are frequent, so raise min_count or ask for size=2",
      code: "too_many_combinations",
    )
  }
}

// One receipt in 10,000, and never fewer than 5.
fn default_min_count(receipts: Size) -> MinCount { max(5, receipts.ceil_div(10_000)) }

// Returns how many combinations pass the question's filters, and the page of them that it wants.
fn select(analysis: Analysis, groups: Size, question: Question) -> (Int, List<Combination>) {
  Question { size, product, verdict, offset, limit, .. } = question
  all = ranking.ranked(analysis, groups, Filter { size, product, verdict })
  (all.size, copy all[min(offset, all.size)..].first_items(limit))
}
