// What it means for a report to be true of the saved data. Only claims use these.
import ../access { RegionAccess }
import ../basket { Group }
import ../calendar { Promotion }
import ../catalog { is_in_order }
import ../chance { Evidence, Thresholds }
import ../grouping { Grouping, Member, NamedFamily }
import ../mining { Analysis, Finding }
import ../reports/query { Question }
import ../reports/replies { Codes, Comparison, Figures, Heading, Judgment, Report }
import ../state { Families, State }
import ./findings { finding_matches_receipts, meet_by_chance, ordinary_sales }
import ./sales { Sale, receipts_with, sales_of }

// All that a report is drawn from.
pub spec data Basis { sales: List<Sale>, grouping: Grouping, promotions: List<Promotion> }

pub spec fn basis_of(state: State, question: Question, sales: [Sale]) -> Basis {
  promotions = state.promotions.entries().map(((_, promotion)) => promotion)
  Basis { sales, grouping: asked_grouping(state.families, question), promotions }
}

pub spec fn basis_in(analysis: Analysis) -> Basis {
  Basis { sales: analysis.sales, grouping: analysis.grouping(), promotions: analysis.promotions }
}

pub spec fn asked_grouping(saved: Families, question: Question) -> Grouping {
  families = saved.entries().map(((id, family)) => NamedFamily { id, products: family.products })
  if families.size > Size.max_items() { return Grouping {} }  // No real table has that many.
  Grouping { by: question.by, families, separate: question.separate }
}

pub spec fn shop_sales(state: State, group: Group, shop: Text, question: Question) -> [Sale] {
  receipts = state.ledger.sold(shop, question.from, question.to)
  sales_of(group, shop, receipts, asked_grouping(state.families, question))
}

pub spec fn region_sales(
  state: State,
  group: Group,
  region: RegionAccess,
  question: Question,
) -> [Sale] {
  region.shops.flat_map(permit => shop_sales(state, group, permit.shop, question))
}

// The regions' sales, all in one group.
pub spec fn pooled_sales(state: State, regions: [RegionAccess], question: Question) -> [Sale] {
  regions.flat_map(region => region_sales(state, 0, region, question))
}

// The regions' sales, each in the group that its position numbers.
pub spec fn grouped_sales(state: State, regions: [RegionAccess], question: Question) -> [Sale] {
  last = regions.last() else return []
  group = regions.size - 1
  grouped_sales(state, regions[..group], question) + region_sales(state, group, last, question)
}

// The thresholds are the question's, or else the default for just these sales.
pub spec fn is_asked(thresholds: Thresholds, sales: [Sale], question: Question) -> Bool {
  thresholds.min_lift == question.min_lift
    and thresholds.min_count == (question.min_count else max(5, (sales.size + 9_999) / 10_000))
    and thresholds.min_margin
      == (question.min_margin else if question.by is :family { 3 } else { 0 })
}

// It's a pair or a triple of the report's members, and no two are the same, or of one family.
spec fn Basis.allows(self, members: [Member]) -> Bool {
  members.size >= 2
    and is_in_order(members)
    and (every member in members { @grouping.has_member(member) })
    and every i in 0..members.size {
      every j in 0..i { not @grouping.are_family(members[j], members[i]) }
    }
}

spec fn Basis.is_frequent(self, members: [Member], thresholds: Thresholds) -> Bool {
  any group: Group {
    receipts_with(@sales, members, group) >= thresholds.min_count
  }
}

pub spec fn members_shown(codes: Codes) -> [Member] {
  opaque

  codes.products.map(code => Member.product(code))
    + (codes.families else []).map(id => Member.family(id))
}

// The codes are those of a frequent pair or triple, and have `families` just if it's by family.
pub spec fn Basis.may_list(self, codes: Codes, thresholds: Thresholds) -> Bool {
  opaque

  @allows(members_shown(codes))
    and (codes.families is none) == (@grouping.by is :product)
    and @is_frequent(members_shown(codes), thresholds)
}

spec fn shows(figures: Figures, evidence: Evidence) -> Bool {
  figures.receipts == evidence.receipts
    and figures.together == evidence.together
    and figures.expected == evidence.expected()
    and figures.lift == evidence.lift()
}

// The figures come from true counts of the group's receipts, and the verdict from those counts.
// Whatever those are, nothing survives, even tentatively, that chance explains in each store,
// ordinary week and class of size.
pub spec fn Basis.supports(
  self,
  judgment: Judgment,
  members: [Member],
  group: Group,
  thresholds: Thresholds,
) -> Bool {
  opaque

  Judgment { verdict, all_weeks, ordinary_weeks } = judgment
  ordinary = ordinary_sales(@sales, @promotions, members)
  if verdict is :survives | :tentative and meet_by_chance(ordinary, members, group) { return false }

  any finding: Finding {
    finding_matches_receipts(finding, @sales, @promotions, members, group)
      and verdict == chance.judge(finding.all, finding.ordinary, thresholds)
      and shows(all_weeks, finding.all)
      and shows(ordinary_weeks, finding.ordinary)
  }
}

pub spec fn thresholds_shown(heading: Heading) -> Thresholds {
  Heading { min_count, min_lift, min_margin, .. } = heading
  Thresholds { min_count, min_lift, min_margin: min_margin else 0 }
}

// These two say nothing of `total`, of the order, or of which pairings are left off the page.
pub spec fn is_true_report(report: Report, basis: Basis, question: Question) -> Bool {
  thresholds = thresholds_shown(report.heading.value)
  is_asked(thresholds, basis.sales, question)
    and report.heading.value.min_margin != 0
    and report.receipts == basis.sales.count(sale => sale.group == 0)
    and report.pairings.all_distinct(pairing => members_shown(pairing.codes.value))
    and every pairing in report.pairings {
      basis.may_list(pairing.codes.value, thresholds)
        and basis.supports(
          pairing.judgment.value,
          members_shown(pairing.codes.value),
          0,
          thresholds,
        )
    }
}

pub spec fn is_true_comparison(
  comparison: Comparison,
  basis: Basis,
  regions: [RegionAccess],
  question: Question,
) -> Bool {
  thresholds = thresholds_shown(comparison.heading.value)
  is_asked(thresholds, basis.sales, question)
    and comparison.heading.value.min_margin != 0
    and comparison.regions.size == regions.size
    and (every group, shown in comparison.regions {
      shown.region == regions[group].name
        and shown.receipts == basis.sales.count(sale => sale.group == group)
    })
    and comparison.pairings.all_distinct(pairing => members_shown(pairing.codes.value))
    and every pairing in comparison.pairings {
      members = members_shown(pairing.codes.value)
      basis.may_list(pairing.codes.value, thresholds)
        and pairing.regions.size == regions.size
        and every group, shown in pairing.regions {
          shown.region == regions[group].name
            and basis.supports(shown.judgment.value, members, group, thresholds)
        }
    }
}
