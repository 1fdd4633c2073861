// The routes that report pairings. Each report is mined afresh from the data as it is at one
// moment, so it always reflects the latest returns, families and promotions.
import error
import json { Json }
import time
import server/http { Request, SignedIn }
import server/slots
import server/verbs { Verbs }
import ./access { RegionAccess, ShopAccess }
import ./catalog { are_family }
import ./chance { Evidence, Hundredths, MinCount, MinLift, Thresholds, Verdict }
import ./codes { Code }
import ./mining { Analysis, Combination, Finding }
import ./prefix_tree { TooManyCombinations }
import ./ranking { Filter }
import ./sample { Sample }
import ./state { database, State }

pub fn add_routes(edit router: http.Router<Text>) {
  router.with(http.Options { time_limit: 120s, memory: 4 << 30 }, group => {
    group.read("GET /stores/:store/pairings", for_shop)
    group.read("GET /pairings", for_chain)
    group.read("GET /comparison", compare_regions)
  })
}

type CombinationSize = Int where 2 <= it <= 3
type PageSize = Int where 1 <= it <= 1_000
type Offset = Int where it >= 0

data Question is http.Query {
  from: time.Date = time.Date { year: 0, month: 1, day: 1 },
  to: time.Date = time.Date { year: 9999, month: 12, day: 31 },
  min_count: MinCount?,
  min_lift: MinLift = 1.5,
  size: CombinationSize?,
  product: Code?,
  verdict: Verdict?,
  offset: Offset = 0,
  limit: PageSize = 50,
}

// With none given, it's every region.
data Regions is http.Query { region: List<Code> = [] }

data Figures { receipts: Int, together: Int, expected: Hundredths, lift: Hundredths? }
Figures is Json { writes_null = true }

data Pairing { products: List<Text>, verdict: Verdict, all_weeks: Figures, ordinary_weeks: Figures }

data Report is Json {
  receipts: Int,
  min_count: Int,
  min_lift: Hundredths,
  total: Int,
  pairings: List<Pairing>,
}

data RegionSize { region: Text, receipts: Int }
data InRegion { region: Text, verdict: Verdict, all_weeks: Figures, ordinary_weeks: Figures }
data Compared { products: List<Text>, regions: List<InRegion> }

data Comparison is Json {
  regions: List<RegionSize>,
  min_count: Int,
  min_lift: Hundredths,
  total: Int,
  pairings: List<Compared>,
}

fn figures(evidence: Evidence) -> Figures {
  Figures {
    receipts: evidence.receipts,
    together: evidence.together,
    expected: evidence.expected(),
    lift: evidence.lift(),
  }
}

fn for_shop(caller: SignedIn<Text>, request: Request, store: Code, question: Question) -> Report {
  in_turn(() => database.read(request, state => {
    report(state, [access.viewer_for(state, caller).open_shop(state, store)], question)
  }))
}

fn for_chain(
  caller: SignedIn<Text>,
  request: Request,
  regions: Regions,
  question: Question,
) -> Report {
  in_turn(() => database.read(request, state => {
    by_region = access.viewer_for(state, caller).open_regions(state, regions.region)
    report(state, by_region.flat_map(region => region.shops), question)
  }))
}

fn compare_regions(
  caller: SignedIn<Text>,
  request: Request,
  regions: Regions,
  question: Question,
) -> Comparison {
  in_turn(() => database.read(request, state => {
    comparison(
      state,
      access.viewer_for(state, caller).open_regions(state, regions.region),
      question,
    )
  }))
}

// Mining takes a core and much memory, so reports queue for it and leave room for the registers.
fn in_turn<R>(work: fn() -> R fails error.Error) -> R {
  slots.run_when_free("reports", () => 2, 60s, work)
    else fail error.new(429, "too many reports are waiting", code: "busy")
}

fn report(state: State, shops: [ShopAccess], question: Question) -> Report {
  analysis = analyze(state, [shops], question)
  (total, page) = select(analysis, 1, question)
  pairings = page.map(combination => {
    Finding { verdict, all, ordinary } = analysis.findings(combination, 1)[0]
    Pairing {
      products: combination.products,
      verdict,
      all_weeks: figures(all),
      ordinary_weeks: figures(ordinary),
    }
  })

  Thresholds { min_count, min_lift } = analysis.thresholds
  Report { receipts: analysis.receipts(0), min_count, min_lift, total, pairings }
}

// Each region is judged by its own receipts, and has figures even for a pairing that's rare there.
fn comparison(state: State, regions: [RegionAccess], question: Question) -> Comparison {
  analysis = analyze(state, regions.map(region => region.shops[..]), question)
  (total, page) = select(analysis, regions.size, question)
  pairings = page.map(combination => {
    var by_region = List<InRegion>()
    for group, finding in analysis.findings(combination, regions.size) {
      by_region.push(InRegion {
        region: regions[group].name,
        verdict: finding.verdict,
        all_weeks: figures(finding.all),
        ordinary_weeks: figures(finding.ordinary),
      })
    }

    Compared { products: combination.products, regions: by_region }
  })

  sizes = List.filled_by(regions.size, group => RegionSize {
    region: regions[group].name,
    receipts: analysis.receipts(group),
  })

  Thresholds { min_count, min_lift } = analysis.thresholds
  Comparison { regions: sizes, min_count, min_lift, total, pairings }
}

// Each list of stores is one group.
fn analyze(state: State, groups: [[ShopAccess]], question: Question) -> Analysis {
  // Two products are family just if head office has saved a family that lists both.
  claim if succeeds {
    every first: Text {
      every second: Text {
        are_family(result.families(), first, second) == any id: Text {
          state.families.row(id) is some(family)
            and (any code in family.products { code == first })
            and any code in family.products { code == second }
        }
      }
    }
  }

  if question.to < question.from {
    fail error.with_field(error.bad_request("`to` is before `from`"), "to")
  }

  var sample = Sample(state.families.all().values().map(family => family.products))
  for group, shops in groups {
    for shop in shops {
      sample.add_all(group, state.ledger.receipts_between(shop, question.from, question.to))
    }
  }

  min_count = question.min_count else default_min_count(sample.size())
  thresholds = Thresholds { min_count, min_lift: question.min_lift }
  depth = question.size else prefix_tree.largest_combination
  Analysis(
    sample,
    state.promotions.all().values(),
    thresholds,
    depth,
  ) catch TooManyCombinations(_) {
    fail error.new(
      422,
      "too many combinations are frequent, so raise min_count or ask for size=2",
      code: "too_many_combinations",
    )
  }
}

// One receipt in 10,000, and never fewer than 5.
fn default_min_count(receipts: Size) -> MinCount { max(5, receipts.ceil_div(10_000)) }

// Returns how many combinations pass the question's filters, and the page of them that it wants.
fn select(analysis: Analysis, groups: Size, question: Question) -> (Int, List<Combination>) {
  Question { size, product, verdict, offset, limit, .. } = question
  all = ranking.ranked(analysis, groups, Filter { size, product, verdict })
  (all.size, copy all[min(offset, all.size)..].first_items(limit))
}
