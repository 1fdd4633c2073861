// A report's query: its options, their defaults, and the refusals of a bad one.
import error
import format
import time
import url
import server/http { Later, Request }
import ../chance { MinCount, MinLift, MinMargin, Thresholds, Verdict }
import ../codes { Code }
import ../grouping { By, Grouper, Grouping, NamedFamily }
import ../prefix_tree
import ../ranking { Filter }

type CombinationSize = Int where 2 <= it <= 3
type PageSize = Int where 1 <= it <= 1_000
type Offset = Int where it >= 0

pub data Question is http.Query {
  from: time.Date = time.Date { year: 0, month: 1, day: 1 },
  to: time.Date = time.Date { year: 9999, month: 12, day: 31 },
  by: By = :product,
  separate: Code?,
  min_count: MinCount?,
  min_lift: MinLift = 1.5,
  min_margin: MinMargin?,
  size: CombinationSize?,
  product: Code?,
  family: Code?,
  verdict: Verdict?,
  offset: Offset = 0,
  limit: PageSize = 50,
}

// With none given, it's every region.
pub data Regions is http.Query { region: List<Code> = [] }

const shop_options = names_in<Question>()
const chain_options = shop_options + names_in<Regions>()

fn names_in<T: http.Query>() -> List<Text> {
  format.names_of<T, http.InQuery>().map(name => "{name}")
}

pub fn read_for_shop(request: Request, asked: Later<Question>) -> Question {
  refuse_unknown_names(request, shop_options)
  asked.read()
}

pub fn read_for_regions(
  request: Request,
  wanted: Later<Regions>,
  asked: Later<Question>,
) -> (Regions, Question) {
  refuse_unknown_names(request, chain_options)
  (wanted.read(), asked.read())
}

// The library ignores a name that it doesn't know, so a misspelled one would give another report.
fn refuse_unknown_names(request: Request, options: [Text]) {
  query = request.target().cut('?').1 else return
  if url.parse_query(query).first_where(param => not options.has(param.name)) is some(unknown) {
    fail error.with_field(error.bad_request("this report has no such option"), unknown.name)
  }
}

// Refuses options that don't fit each other or the saved families, in this order.
pub fn Question.refuse_misfits(self, families: [NamedFamily]) {
  claim fails
    == ((@separate is not none and @by is not :family)
      or (@family is some(id) and not families.any(family => family.id == id))
      or @to < @from)

  if @separate is not none and @by is not :family {
    fail error.with_field(error.bad_request("`separate` needs by=family"), "separate")
  }

  if @family is some(id) and not families.any(family => family.id == id) {
    fail error.with_field(error.bad_request("no such family"), "family")
  }

  if @to < @from {
    fail error.with_field(error.bad_request("`to` is before `from`"), "to")
  }
}

pub fn Question.filter(self, grouper: Grouper) -> Filter {
  Filter {
    size: @size,
    member: @product.map(code => grouper.member_of(code)),
    family: @family.map(id => family_named(grouper.grouping, id).members()),
    verdict: @verdict,
  }
}

fn family_named(grouping: Grouping, id: Str) -> NamedFamily {
  grouping.families.first_where(family => family.id == id)
    else panic("`refuse_misfits` lets only a saved family through")
}

// The most members that a pairing may have.
pub fn Question.depth(self) -> Int { @size else prefix_tree.largest_combination }

// For a report on this many receipts.
pub fn Question.thresholds(self, receipts: Size) -> Thresholds {
  Thresholds {
    min_count: @min_count else default_min_count(receipts),
    min_lift: @min_lift,
    min_margin: @min_margin else default_min_margin(@by),
  }
}

// One receipt in 10,000, and never fewer than 5.
fn default_min_count(receipts: Size) -> MinCount { max(5, receipts.ceil_div(10_000)) }

table default_min_margin(by: By) -> MinMargin {
  :product => 0
  :family  => 3
}
