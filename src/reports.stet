// The routes that report pairings. Each report is mined afresh from the data as it is at one
// moment, so it always reflects the latest returns, families and promotions.
part proofs/reports, report_claims

import error
import format
import json { Json }
import time
import url
import server/http { Later, Request, SignedIn }
import server/slots
import server/verbs { Verbs }
import ./access { RegionAccess }
import ./basket { Group }
import ./calendar { Promotion }
import ./catalog { is_in_order }
import ./chance { Evidence, Hundredths, MinCount, MinLift, MinMargin, Thresholds, Verdict }
import ./codes { Code }
import ./grouping { By, NamedFamily, Grouper, Grouping, Member }
import ./mining { Analysis, Combination, Finding }
import ./prefix_tree { TooManyCombinations }
import ./ranking { Filter }
import ./sample { Sale, Sample, sales_of }
import ./state { database, Families, State }

pub fn add_routes(edit router: http.Router<Text>) {
  // A request may compute for 40 times its `cpu` in all, so that has to cover the time limit.
  router.with(http.Options { time_limit: 120s, cpu: 4s, memory: 4 << 30 }, group => {
    group.read("GET /stores/:store/pairings", for_shop)
    group.read("GET /pairings", for_chain)
    group.read("GET /comparison", compare_regions)
  })
}

type CombinationSize = Int where 2 <= it <= 3
type PageSize = Int where 1 <= it <= 1_000
type Offset = Int where it >= 0

pub data Question is http.Query {
  from: time.Date = time.Date { year: 0, month: 1, day: 1 },
  to: time.Date = time.Date { year: 9999, month: 12, day: 31 },
  by: By = :product,
  separate: Code?,
  min_count: MinCount?,
  min_lift: MinLift = 1.5,
  min_margin: MinMargin?,
  size: CombinationSize?,
  product: Code?,
  family: Code?,
  verdict: Verdict?,
  offset: Offset = 0,
  limit: PageSize = 50,
}

// With none given, it's every region.
pub data Regions is http.Query { region: List<Code> = [] }

const shop_options = names_in<Question>()
const chain_options = shop_options + names_in<Regions>()

fn names_in<T: http.Query>() -> List<Text> {
  format.names_of<T, http.InQuery>().map(name => "{name}")
}

data Figures { receipts: Int, together: Int, expected: Hundredths, lift: Hundredths? }
Figures is Json { writes_null = true }

// By product, a pairing has no `families`.
data Pairing {
  families: List<Text>?,
  products: List<Text>,
  verdict: Verdict,
  all_weeks: Figures,
  ordinary_weeks: Figures,
}

pub data Report is Json {
  receipts: Int,
  min_count: MinCount,
  min_lift: MinLift,
  min_margin: MinMargin?,
  total: Int,
  pairings: List<Pairing>,
}

data RegionSize { region: Text, receipts: Int }
data InRegion { region: Text, verdict: Verdict, all_weeks: Figures, ordinary_weeks: Figures }
data Compared { families: List<Text>?, products: List<Text>, regions: List<InRegion> }

pub data Comparison is Json {
  regions: List<RegionSize>,
  min_count: MinCount,
  min_lift: MinLift,
  min_margin: MinMargin?,
  total: Int,
  pairings: List<Compared>,
}

fn figures(evidence: Evidence) -> Figures {
  Figures {
    receipts: evidence.receipts,
    together: evidence.together,
    expected: evidence.expected(),
    lift: evidence.lift(),
  }
}

fn unless_zero(min_margin: MinMargin) -> MinMargin? {
  if min_margin == 0 { none } else { min_margin }
}

// The handlers only pass on their inputs, since the proofs begin at the functions that they call.
fn for_shop(
  caller: SignedIn<Text>,
  request: Request,
  store: Code,
  asked: Later<Question>,
) -> Report {
  check_names(request, shop_options)
  question = asked.read()
  read_in_turn(request, caller, state => shop_report(state, caller, store, question))
}

fn for_chain(
  caller: SignedIn<Text>,
  request: Request,
  wanted: Later<Regions>,
  asked: Later<Question>,
) -> Report {
  check_names(request, chain_options)
  (regions, question) = (wanted.read(), asked.read())
  read_in_turn(request, caller, state => chain_report(state, caller, regions, question))
}

fn compare_regions(
  caller: SignedIn<Text>,
  request: Request,
  wanted: Later<Regions>,
  asked: Later<Question>,
) -> Comparison {
  check_names(request, chain_options)
  (regions, question) = (wanted.read(), asked.read())
  read_in_turn(request, caller, state => region_comparison(state, caller, regions, question))
}

// The library ignores a name that it doesn't know, so a misspelled one would give another report.
fn check_names(request: Request, options: [Text]) {
  query = request.target().cut('?').1 else return
  if url.parse_query(query).first_where(param => not options.has(param.name)) is some(unknown) {
    fail error.with_field(error.bad_request("this report has no such option"), unknown.name)
  }
}

// Mining takes a core and much memory, so reports queue for it and leave room for the registers.
// Each person is a tenant, and gets one turn at a time, so that they can't hold up everyone else.
fn read_in_turn<R: Copy + Owned>(
  request: Request,
  caller: SignedIn<Text>,
  work: pure fn(State) -> R fails error.Error,
) -> R {
  made = slots.run_when_free("reports", () => 2, 60s, max_per_tenant: 1, () => {
    access.check_still_signed_in(database.members(), caller)
    database.read(request, work)
  })

  made else fail error.new(429, "too many reports are waiting", code: "busy")
}

// This reads the ledger outside any loop, so that privacy.stet can compare two runs of it.
pub fn shop_report(state: State, caller: SignedIn<Text>, store: Str, question: Question) -> Report {
  claim if succeeds and saved_grouping(state.families, question) returns grouping {
    result.is_true(
      basis_of(state, grouping, shop_sales(state, grouping, 0, store, question)),
      question,
    )
  }

  permit = access.viewer_for(state, caller).open_shop(state, store)
  var sample = Sample(saved_grouping(state.families, question), state.promotions.all().values())
  filter = filter_for(sample.catalog.grouper, question)
  sample.add_all(0, store, state.ledger.receipts_between(permit, question.from, question.to))
  report(analyze(sample, question), filter, question)
}

pub fn chain_report(
  state: State,
  caller: SignedIn<Text>,
  wanted: Regions,
  question: Question,
) -> Report {
  claim if succeeds
      and access.viewer_for(state, caller) returns viewer
      and viewer.open_regions(state, wanted.region) returns opened
      and saved_grouping(state.families, question) returns grouping {
    result.is_true(
      basis_of(state, grouping, pooled_sales(state, grouping, opened, question)),
      question,
    )
  }

  regions = access.viewer_for(state, caller).open_regions(state, wanted.region)
  var sample = Sample(saved_grouping(state.families, question), state.promotions.all().values())
  filter = filter_for(sample.catalog.grouper, question)
  for at, region in regions {
    invariant sample.sales == pooled_sales(state, sample.grouping(), regions[..at], question)

    add_region(edit sample, 0, state, region, question)
  }

  report(analyze(sample, question), filter, question)
}

pub fn region_comparison(
  state: State,
  caller: SignedIn<Text>,
  wanted: Regions,
  question: Question,
) -> Comparison {
  claim if succeeds
      and access.viewer_for(state, caller) returns viewer
      and viewer.open_regions(state, wanted.region) returns opened
      and saved_grouping(state.families, question) returns grouping {
    result.is_true(
      basis_of(state, grouping, grouped_sales(state, grouping, opened, question)),
      opened,
      question,
    )
  }

  regions = access.viewer_for(state, caller).open_regions(state, wanted.region)
  var sample = Sample(saved_grouping(state.families, question), state.promotions.all().values())
  filter = filter_for(sample.catalog.grouper, question)
  for group, region in regions {
    invariant sample.sales == grouped_sales(state, sample.grouping(), regions[..group], question)

    add_region(edit sample, group, state, region, question)
  }

  comparison(analyze(sample, question), regions, filter, question)
}

fn report(analysis: Analysis, filter: Filter, question: Question) -> Report {
  claim if is_asked(analysis.thresholds, analysis.sales, question) {
    result.is_true(basis_in(analysis), question)
  }

  (total, page) = select(analysis, 1, filter, question)
  pairings = page.map(combination => to_pairing(analysis, combination))
  Thresholds { min_count, min_lift, min_margin } = analysis.thresholds
  Report {
    receipts: analysis.receipts(0),
    min_count,
    min_lift,
    min_margin: unless_zero(min_margin),
    total,
    pairings,
  }
}

// A pairing's `families` and `products`.
fn codes_shown(analysis: Analysis, combination: Combination) -> (List<Text>?, List<Text>) {
  claim (result.0 is none) == (analysis.by() is :product)
  claim if analysis.has_found(combination) {
    members_shown(result.0, result.1) == combination.members
  } by {
    mining.found_is_wanted(analysis, combination)
    products_come_first(combination.members)
  }

  families = combination.members.filter(member => member.is_family).map(member => member.code)
  products = combination.members.filter(member => not member.is_family).map(member => member.code)
  (if analysis.by() is :family { some(families) } else { none }, products)
}

fn to_pairing(analysis: Analysis, combination: Combination) -> Pairing {
  claim if analysis.has_found(combination) { result.members() == combination.members }
  claim if analysis.has_found(combination) {
    result.is_true(basis_in(analysis), analysis.thresholds)
  }

  proof {
    if analysis.has_found(combination) { mining.found_is_wanted(analysis, combination) }
  }

  finding = analysis.findings(combination, 1)[0]
  (families, products) = codes_shown(analysis, combination)
  Pairing {
    families,
    products,
    verdict: finding.verdict,
    all_weeks: figures(finding.all),
    ordinary_weeks: figures(finding.ordinary),
  }
}

// Each region is judged by its own receipts, and has figures even for a pairing that's rare there.
fn to_compared(analysis: Analysis, combination: Combination, regions: [RegionAccess]) -> Compared {
  claim if analysis.has_found(combination) { result.members() == combination.members }
  claim if analysis.has_found(combination) {
    result.is_true(basis_in(analysis), regions, analysis.thresholds)
  }

  proof {
    if analysis.has_found(combination) { mining.found_is_wanted(analysis, combination) }
  }

  findings = analysis.findings(combination, regions.size)
  by_region = List.filled_by(regions.size, group => InRegion {
    region: regions[group].name,
    verdict: findings[group].verdict,
    all_weeks: figures(findings[group].all),
    ordinary_weeks: figures(findings[group].ordinary),
  })

  (families, products) = codes_shown(analysis, combination)
  Compared { families, products, regions: by_region }
}

fn comparison(
  analysis: Analysis,
  regions: [RegionAccess],
  filter: Filter,
  question: Question,
) -> Comparison {
  claim if is_asked(analysis.thresholds, analysis.sales, question) {
    result.is_true(basis_in(analysis), regions, question)
  }

  (total, page) = select(analysis, regions.size, filter, question)
  pairings = page.map(combination => to_compared(analysis, combination, regions))
  sizes = List.filled_by(regions.size, group => RegionSize {
    region: regions[group].name,
    receipts: analysis.receipts(group),
  })

  Thresholds { min_count, min_lift, min_margin } = analysis.thresholds
  Comparison {
    regions: sizes,
    min_count,
    min_lift,
    min_margin: unless_zero(min_margin),
    total,
    pairings,
  }
}

fn saved_grouping(saved: Families, question: Question) -> Grouping {
  claim fails == (question.separate is not none and question.by is not :family)
  claim if succeeds {
    result.by == question.by
      and result.families == saved_families(saved)
      and result.separate == question.separate
  }

  Question { by, separate, .. } = question
  if separate is not none and by is not :family {
    fail error.with_field(error.bad_request("`separate` needs by=family"), "separate")
  }

  var families = List<NamedFamily>()
  for (id, family) in take saved.all().to_list() {
    families.push(NamedFamily { id, products: family.products })
  }

  Grouping { by, families, separate }
}

fn filter_for(grouper: Grouper, question: Question) -> Filter {
  Filter {
    size: question.size,
    member: question.product.map(code => grouper.member_of(code)),
    family: question.family.map(id => saved_family(grouper.grouping, id).members()),
    verdict: question.verdict,
  }
}

fn saved_family(grouping: Grouping, id: Str) -> NamedFamily {
  grouping.families.first_where(family => family.id == id)
    else fail error.with_field(error.bad_request("no such family"), "family")
}

fn add_region(
  edit sample: Sample,
  group: Group,
  state: State,
  region: RegionAccess,
  question: Question,
) {
  claim sample.sales
    == (old sample).sales + region_sales(state, sample.grouping(), group, region, question)
  claim sample.grouping() == (old sample).grouping()
  claim sample.promotions() == (old sample).promotions()

  for permit in region.shops {
    receipts = state.ledger.receipts_between(permit, question.from, question.to)
    sample.add_all(group, permit.shop, receipts)
  }
}

fn analyze(take sample: Sample, question: Question) -> Analysis {
  claim if succeeds {
    result.sales == (old sample).sales
      and result.grouping() == (old sample).grouping()
      and result.promotions == (old sample).promotions()
      and result.depth() == (question.size else 3)
      and is_asked(result.thresholds, result.sales, question)
  }

  if question.to < question.from {
    fail error.with_field(error.bad_request("`to` is before `from`"), "to")
  }

  min_count = question.min_count else default_min_count(sample.size())
  min_margin = question.min_margin else default_min_margin(question.by)
  thresholds = Thresholds { min_count, min_lift: question.min_lift, min_margin }
  depth = question.size else prefix_tree.largest_combination
  Analysis(sample, thresholds, depth) catch TooManyCombinations(_) {
    fail error.new(
      422,
      "too many combinations are frequent, so raise min_count or ask for size=2",
      code: "too_many_combinations",
    )
  }
}

// One receipt in 10,000, and never fewer than 5.
fn default_min_count(receipts: Size) -> MinCount { max(5, receipts.ceil_div(10_000)) }

table default_min_margin(by: By) -> MinMargin {
  :product => 0
  :family  => 3
}

// Returns how many combinations pass the question's filters, and the page of them that it wants.
fn select(
  analysis: Analysis,
  groups: Size,
  filter: Filter,
  question: Question,
) -> (Int, List<Combination>) {
  claim every combination in result.1 { analysis.has_found(combination) }
  claim result.1.all_distinct(combination => combination.members)

  Question { offset, limit, .. } = question
  all = ranking.ranked(analysis, groups, filter)
  (all.size, copy all[min(offset, all.size)..].first_items(limit))
}
