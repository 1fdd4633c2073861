// The forms of a report and of a comparison, and how they're filled in from an analysis.
import format { Flat }
import json { Json }
import ../access { RegionAccess }
import ../chance { Evidence, Hundredths, MinCount, MinLift, MinMargin, Thresholds, Verdict }
import ../claims/reports {
  basis_in, is_asked, is_true_comparison, is_true_report, members_shown, thresholds_shown,
}
import ../mining { Analysis, Combination, Finding }
import ../proofs/members { products_come_first }
import ../ranking
import ./query { Question }

// In JSON, a `Flat` record's fields are written among those of the record that has it.
pub data Report is Json { receipts: Int, heading: Flat<Heading>, pairings: List<Pairing> }
pub data Pairing { codes: Flat<Codes>, judgment: Flat<Judgment> }

pub data Comparison is Json {
  regions: List<RegionSize>,
  heading: Flat<Heading>,
  pairings: List<Compared>,
}

pub data RegionSize { region: Text, receipts: Int }
pub data Compared { codes: Flat<Codes>, regions: List<InRegion> }
pub data InRegion { region: Text, judgment: Flat<Judgment> }

// A margin of 0 isn't shown.
pub data Heading { min_count: MinCount, min_lift: MinLift, min_margin: MinMargin?, total: Int }

// A pairing's members. By product, it has no `families`.
pub data Codes { families: List<Text>?, products: List<Text> }

pub data Judgment { verdict: Verdict, all_weeks: Figures, ordinary_weeks: Figures }
pub data Figures { receipts: Int, together: Int, expected: Hundredths, lift: Hundredths? }
pub Figures is Json { writes_null = true }

// One pairing of either reply, with what each group of receipts says about it.
data Row { codes: Codes, by_group: List<Judgment> }

spec fn Row.is_true(self, analysis: Analysis, groups: Int) -> Bool {
  basis = basis_in(analysis)
  basis.may_list(@codes, analysis.thresholds)
    and @by_group.size == groups
    and every group, judgment in @by_group {
      basis.supports(judgment, members_shown(@codes), group, analysis.thresholds)
    }
}

pub fn report(analysis: Analysis, question: Question) -> Report {
  claim if is_asked(analysis.thresholds, analysis.sales, question) {
    is_true_report(result, basis_in(analysis), question)
  }

  (heading, rows) = page(analysis, 1, question)
  pairings = rows.map(row => Pairing { codes: Flat(row.codes), judgment: Flat(row.by_group[0]) })
  Report { receipts: analysis.receipts(0), heading: Flat(heading), pairings }
}

// Each region is judged by its own receipts, and has figures even for a pairing that's rare there.
pub fn comparison(analysis: Analysis, regions: [RegionAccess], question: Question) -> Comparison {
  claim if is_asked(analysis.thresholds, analysis.sales, question) {
    is_true_comparison(result, basis_in(analysis), regions, question)
  }

  (heading, rows) = page(analysis, regions.size, question)
  pairings = rows.map(row => Compared {
    codes: Flat(row.codes),
    regions: List.filled_by(regions.size, group => InRegion {
      region: regions[group].name,
      judgment: Flat(row.by_group[group]),
    }),
  })

  sizes = List.filled_by(regions.size, group => RegionSize {
    region: regions[group].name,
    receipts: analysis.receipts(group),
  })

  Comparison { regions: sizes, heading: Flat(heading), pairings }
}

// The page that the question wants, of the pairings that pass its filters.
fn page(analysis: Analysis, groups: Size, question: Question) -> (Heading, List<Row>) {
  claim thresholds_shown(result.0) == analysis.thresholds and result.0.min_margin != 0
  claim every row in result.1 { row.is_true(analysis, groups) }
  claim result.1.all_distinct(row => members_shown(row.codes))

  all = ranking.ranked(analysis, groups, question.filter(analysis.grouper()))
  wanted = all[min(question.offset, all.size)..].first_items(question.limit)
  Thresholds { min_count, min_lift, min_margin } = analysis.thresholds
  heading = Heading { min_count, min_lift, min_margin: unless_zero(min_margin), total: all.size }
  (heading, wanted.map(combination => Row.of(analysis, combination, groups)))
}

fn unless_zero(min_margin: MinMargin) -> MinMargin? {
  if min_margin == 0 { none } else { min_margin }
}

fn Row.of(analysis: Analysis, combination: Combination, groups: Size) -> Row {
  claim if analysis.has_found(combination) {
    members_shown(result.codes) == combination.members and result.is_true(analysis, groups)
  }

  proof {
    if analysis.has_found(combination) { mining.found_is_wanted(analysis, combination) }
  }

  Row {
    codes: Codes.of(analysis, combination),
    by_group: analysis.findings(combination, groups).map(finding => Judgment.of(finding)),
  }
}

fn Codes.of(analysis: Analysis, combination: Combination) -> Codes {
  claim (result.families is none) == (analysis.by() is :product)
  claim if analysis.has_found(combination) { members_shown(result) == combination.members } by {
    mining.found_is_wanted(analysis, combination)
    products_come_first(combination.members)
  }

  families = combination.members.filter(member => member.is_family).map(member => member.code)
  products = combination.members.filter(member => not member.is_family).map(member => member.code)
  Codes { families: if analysis.by() is :family { some(families) } else { none }, products }
}

fn Judgment.of(finding: Finding) -> Judgment {
  Judgment {
    verdict: finding.verdict,
    all_weeks: Figures.of(finding.all),
    ordinary_weeks: Figures.of(finding.ordinary),
  }
}

fn Figures.of(evidence: Evidence) -> Figures {
  Figures {
    receipts: evidence.receipts,
    together: evidence.together,
    expected: evidence.expected(),
    lift: evidence.lift(),
  }
}
