// The routes that report pairings. Each report is mined afresh from the data as it is at one
// moment, so it always reflects the latest returns, families and promotions.
//
// A request with several faults is refused for the first of these, in the function that's named:
// 1. `query.read_for_shop` or `read_for_regions`: a name that the report doesn't take, and then a
//    value that its option never allows (400).
// 2. `queue.read_in_turn`: no turn in time (429), or a session that ended while it waited (401).
// 3. `Viewer.open_shop` or `open_regions`: a store (404) or regions (403) that the caller may not
//    see, and then a region that has no store (400).
// 4. `Question.refuse_misfits`: `separate`, then `family` and then `to` (400).
// 5. `analyze`: too many frequent combinations (422).
part proofs/reports, report_claims

import error
import json { Json }
import server/http { Later, Request, SignedIn }
import server/verbs { Verbs }
import ./access { RegionAccess }
import ./basket { Group }
import ./calendar { Promotion }
import ./catalog { is_in_order }
import ./chance { Evidence, Hundredths, MinCount, MinLift, MinMargin, Thresholds, Verdict }
import ./codes { Code }
import ./grouping { By, NamedFamily, Grouper, Grouping, Member }
import ./mining { Analysis, Combination, Finding }
import ./prefix_tree { TooManyCombinations }
import ./ranking { Filter }
import ./reports/query { Question, Regions }
import ./reports/queue
import ./sample { Sale, Sample, sales_of }
import ./state { database, Families, State }

pub fn add_routes(edit router: http.Router<Text>) {
  // A request may compute for 40 times its `cpu` in all, so that has to cover the time limit.
  router.with(http.Options { time_limit: 120s, cpu: 4s, memory: 4 << 30 }, group => {
    group.read("GET /stores/:store/pairings", for_shop)
    group.read("GET /pairings", for_chain)
    group.read("GET /comparison", compare_regions)
  })
}

data Figures { receipts: Int, together: Int, expected: Hundredths, lift: Hundredths? }
Figures is Json { writes_null = true }

// By product, a pairing has no `families`.
data Pairing {
  families: List<Text>?,
  products: List<Text>,
  verdict: Verdict,
  all_weeks: Figures,
  ordinary_weeks: Figures,
}

pub data Report is Json {
  receipts: Int,
  min_count: MinCount,
  min_lift: MinLift,
  min_margin: MinMargin?,
  total: Int,
  pairings: List<Pairing>,
}

data RegionSize { region: Text, receipts: Int }
data InRegion { region: Text, verdict: Verdict, all_weeks: Figures, ordinary_weeks: Figures }
data Compared { families: List<Text>?, products: List<Text>, regions: List<InRegion> }

pub data Comparison is Json {
  regions: List<RegionSize>,
  min_count: MinCount,
  min_lift: MinLift,
  min_margin: MinMargin?,
  total: Int,
  pairings: List<Compared>,
}

fn figures(evidence: Evidence) -> Figures {
  Figures {
    receipts: evidence.receipts,
    together: evidence.together,
    expected: evidence.expected(),
    lift: evidence.lift(),
  }
}

fn unless_zero(min_margin: MinMargin) -> MinMargin? {
  if min_margin == 0 { none } else { min_margin }
}

// The handlers only pass on their inputs, since the proofs begin at the functions that they call.
fn for_shop(
  caller: SignedIn<Text>,
  request: Request,
  store: Code,
  asked: Later<Question>,
) -> Report {
  question = query.read_for_shop(request, asked)
  queue.read_in_turn(request, caller, state => shop_report(state, caller, store, question))
}

fn for_chain(
  caller: SignedIn<Text>,
  request: Request,
  wanted: Later<Regions>,
  asked: Later<Question>,
) -> Report {
  (regions, question) = query.read_for_regions(request, wanted, asked)
  queue.read_in_turn(request, caller, state => chain_report(state, caller, regions, question))
}

fn compare_regions(
  caller: SignedIn<Text>,
  request: Request,
  wanted: Later<Regions>,
  asked: Later<Question>,
) -> Comparison {
  (regions, question) = query.read_for_regions(request, wanted, asked)
  queue.read_in_turn(request, caller, state => region_comparison(state, caller, regions, question))
}

// This reads the ledger outside any loop, so that privacy.stet can compare two runs of it.
pub fn shop_report(state: State, caller: SignedIn<Text>, store: Str, question: Question) -> Report {
  claim if succeeds {
    result.is_true(basis_of(state, question, shop_sales(state, 0, store, question)), question)
  }

  permit = access.viewer_for(state, caller).open_shop(state, store)
  var sample = empty_sample(state.families, state.promotions.all().values(), question)
  sample.add_all(0, store, state.ledger.receipts_between(permit, question.from, question.to))
  report(analyze(sample, question), question)
}

pub fn chain_report(
  state: State,
  caller: SignedIn<Text>,
  wanted: Regions,
  question: Question,
) -> Report {
  claim if succeeds
      and access.viewer_for(state, caller) returns viewer
      and viewer.open_regions(state, wanted.region) returns opened {
    result.is_true(basis_of(state, question, pooled_sales(state, opened, question)), question)
  }

  regions = access.viewer_for(state, caller).open_regions(state, wanted.region)
  var sample = empty_sample(state.families, state.promotions.all().values(), question)
  for at, region in regions {
    invariant sample.sales == pooled_sales(state, regions[..at], question)

    add_region(edit sample, 0, state, region, question)
  }

  report(analyze(sample, question), question)
}

pub fn region_comparison(
  state: State,
  caller: SignedIn<Text>,
  wanted: Regions,
  question: Question,
) -> Comparison {
  claim if succeeds
      and access.viewer_for(state, caller) returns viewer
      and viewer.open_regions(state, wanted.region) returns opened {
    result.is_true(
      basis_of(state, question, grouped_sales(state, opened, question)),
      opened,
      question,
    )
  }

  regions = access.viewer_for(state, caller).open_regions(state, wanted.region)
  var sample = empty_sample(state.families, state.promotions.all().values(), question)
  for group, region in regions {
    invariant sample.sales == grouped_sales(state, regions[..group], question)

    add_region(edit sample, group, state, region, question)
  }

  comparison(analyze(sample, question), regions, question)
}

fn report(analysis: Analysis, question: Question) -> Report {
  claim if is_asked(analysis.thresholds, analysis.sales, question) {
    result.is_true(basis_in(analysis), question)
  }

  (total, page) = select(analysis, 1, question)
  pairings = page.map(combination => to_pairing(analysis, combination))
  Thresholds { min_count, min_lift, min_margin } = analysis.thresholds
  Report {
    receipts: analysis.receipts(0),
    min_count,
    min_lift,
    min_margin: unless_zero(min_margin),
    total,
    pairings,
  }
}

// A pairing's `families` and `products`.
fn codes_shown(analysis: Analysis, combination: Combination) -> (List<Text>?, List<Text>) {
  claim (result.0 is none) == (analysis.by() is :product)
  claim if analysis.has_found(combination) {
    members_shown(result.0, result.1) == combination.members
  } by {
    mining.found_is_wanted(analysis, combination)
    products_come_first(combination.members)
  }

  families = combination.members.filter(member => member.is_family).map(member => member.code)
  products = combination.members.filter(member => not member.is_family).map(member => member.code)
  (if analysis.by() is :family { some(families) } else { none }, products)
}

fn to_pairing(analysis: Analysis, combination: Combination) -> Pairing {
  claim if analysis.has_found(combination) { result.members() == combination.members }
  claim if analysis.has_found(combination) {
    result.is_true(basis_in(analysis), analysis.thresholds)
  }

  proof {
    if analysis.has_found(combination) { mining.found_is_wanted(analysis, combination) }
  }

  finding = analysis.findings(combination, 1)[0]
  (families, products) = codes_shown(analysis, combination)
  Pairing {
    families,
    products,
    verdict: finding.verdict,
    all_weeks: figures(finding.all),
    ordinary_weeks: figures(finding.ordinary),
  }
}

// Each region is judged by its own receipts, and has figures even for a pairing that's rare there.
fn to_compared(analysis: Analysis, combination: Combination, regions: [RegionAccess]) -> Compared {
  claim if analysis.has_found(combination) { result.members() == combination.members }
  claim if analysis.has_found(combination) {
    result.is_true(basis_in(analysis), regions, analysis.thresholds)
  }

  proof {
    if analysis.has_found(combination) { mining.found_is_wanted(analysis, combination) }
  }

  findings = analysis.findings(combination, regions.size)
  by_region = List.filled_by(regions.size, group => InRegion {
    region: regions[group].name,
    verdict: findings[group].verdict,
    all_weeks: figures(findings[group].all),
    ordinary_weeks: figures(findings[group].ordinary),
  })

  (families, products) = codes_shown(analysis, combination)
  Compared { families, products, regions: by_region }
}

fn comparison(analysis: Analysis, regions: [RegionAccess], question: Question) -> Comparison {
  claim if is_asked(analysis.thresholds, analysis.sales, question) {
    result.is_true(basis_in(analysis), regions, question)
  }

  (total, page) = select(analysis, regions.size, question)
  pairings = page.map(combination => to_compared(analysis, combination, regions))
  sizes = List.filled_by(regions.size, group => RegionSize {
    region: regions[group].name,
    receipts: analysis.receipts(group),
  })

  Thresholds { min_count, min_lift, min_margin } = analysis.thresholds
  Comparison {
    regions: sizes,
    min_count,
    min_lift,
    min_margin: unless_zero(min_margin),
    total,
    pairings,
  }
}

// A sample for this question, which has no receipts yet. It isn't given the whole state, so that
// privacy.stet can see that it doesn't depend on the ledger.
fn empty_sample(saved: Families, take promotions: List<Promotion>, question: Question) -> Sample {
  claim if succeeds {
    result.grouping() == asked_grouping(saved, question)
      and result.promotions() == old promotions
      and result.sales.is_empty()
  }

  var families = List<NamedFamily>()
  for (id, family) in take saved.all().to_list() {
    families.push(NamedFamily { id, products: family.products })
  }

  question.refuse_misfits(families)
  Sample(Grouping { by: question.by, families, separate: question.separate }, promotions)
}

fn add_region(
  edit sample: Sample,
  group: Group,
  state: State,
  region: RegionAccess,
  question: Question,
) {
  claim if (old sample).grouping() == asked_grouping(state.families, question) {
    sample.sales == (old sample).sales + region_sales(state, group, region, question)
  }

  claim sample.grouping() == (old sample).grouping()
  claim sample.promotions() == (old sample).promotions()

  for permit in region.shops {
    receipts = state.ledger.receipts_between(permit, question.from, question.to)
    sample.add_all(group, permit.shop, receipts)
  }
}

fn analyze(take sample: Sample, question: Question) -> Analysis {
  claim if succeeds {
    result.sales == (old sample).sales
      and result.grouping() == (old sample).grouping()
      and result.promotions == (old sample).promotions()
      and result.depth() == (question.size else 3)
      and is_asked(result.thresholds, result.sales, question)
  }

  thresholds = question.thresholds(sample.size())
  Analysis(sample, thresholds, question.depth()) catch TooManyCombinations(_) {
    fail error.new(
      422,
      "too many combinations are frequent, so raise min_count or ask for size=2",
      code: "too_many_combinations",
    )
  }
}

// Returns how many combinations pass the question's filters, and the page of them that it wants.
fn select(analysis: Analysis, groups: Size, question: Question) -> (Int, List<Combination>) {
  claim every combination in result.1 { analysis.has_found(combination) }
  claim result.1.all_distinct(combination => combination.members)

  Question { offset, limit, .. } = question
  all = ranking.ranked(analysis, groups, question.filter(analysis.grouper()))
  (all.size, copy all[min(offset, all.size)..].first_items(limit))
}
