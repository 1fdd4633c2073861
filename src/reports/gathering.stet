// Makes each report from the receipts that its caller may see.
import error
import server/http { SignedIn }
import ../access { RegionAccess }
import ../basket { Group }
import ../calendar { Promotion }
import ../claims/reports {
  asked_grouping, basis_of, grouped_sales, is_asked, is_true_comparison, is_true_report,
  pooled_sales, region_sales, shop_sales,
}
import ../grouping { Grouping, NamedFamily }
import ../mining { Analysis }
import ../prefix_tree { TooManyCombinations }
import ../sample { Sample }
import ../state { Families, State }
import ./query { Question, Regions }
import ./replies { Comparison, Report }

// This reads the ledger outside any loop, so that privacy.stet can compare two runs of it.
pub fn shop_report(state: State, caller: SignedIn<Text>, store: Str, question: Question) -> Report {
  claim if succeeds {
    is_true_report(
      result,
      basis_of(state, question, shop_sales(state, 0, store, question)),
      question,
    )
  }

  permit = access.viewer_for(state, caller).open_shop(state, store)
  var sample = empty_sample(state.families, state.promotions.all().values(), question)
  sample.add_all(0, store, state.ledger.receipts_between(permit, question.from, question.to))
  replies.report(analyze(sample, question), question)
}

pub fn chain_report(
  state: State,
  caller: SignedIn<Text>,
  wanted: Regions,
  question: Question,
) -> Report {
  claim if succeeds
      and access.viewer_for(state, caller) returns viewer
      and viewer.open_regions(state, wanted.region) returns opened {
    is_true_report(
      result,
      basis_of(state, question, pooled_sales(state, opened, question)),
      question,
    )
  }

  regions = access.viewer_for(state, caller).open_regions(state, wanted.region)
  var sample = empty_sample(state.families, state.promotions.all().values(), question)
  for at, region in regions {
    invariant sample.sales == pooled_sales(state, regions[..at], question)

    add_region(edit sample, 0, state, region, question)
  }

  replies.report(analyze(sample, question), question)
}

pub fn region_comparison(
  state: State,
  caller: SignedIn<Text>,
  wanted: Regions,
  question: Question,
) -> Comparison {
  claim if succeeds
      and access.viewer_for(state, caller) returns viewer
      and viewer.open_regions(state, wanted.region) returns opened {
    is_true_comparison(
      result,
      basis_of(state, question, grouped_sales(state, opened, question)),
      opened,
      question,
    )
  }

  regions = access.viewer_for(state, caller).open_regions(state, wanted.region)
  var sample = empty_sample(state.families, state.promotions.all().values(), question)
  for group, region in regions {
    invariant sample.sales == grouped_sales(state, regions[..group], question)

    add_region(edit sample, group, state, region, question)
  }

  replies.comparison(analyze(sample, question), regions, question)
}

// A sample for this question, which has no receipts yet. It isn't given the whole state, so that
// privacy.stet can see that it doesn't depend on the ledger.
fn empty_sample(saved: Families, take promotions: List<Promotion>, question: Question) -> Sample {
  claim if succeeds {
    result.grouping() == asked_grouping(saved, question)
      and result.promotions() == old promotions
      and result.sales.is_empty()
  }

  var families = List<NamedFamily>()
  for (id, family) in take saved.all().to_list() {
    families.push(NamedFamily { id, products: family.products })
  }

  question.refuse_misfits(families)
  Sample(Grouping { by: question.by, families, separate: question.separate }, promotions)
}

fn add_region(
  edit sample: Sample,
  group: Group,
  state: State,
  region: RegionAccess,
  question: Question,
) {
  proved require sample.grouping() == asked_grouping(state.families, question)

  claim sample.sales == (old sample).sales + region_sales(state, group, region, question)
  claim sample.grouping() == (old sample).grouping()
  claim sample.promotions() == (old sample).promotions()

  for permit in region.shops {
    receipts = state.ledger.receipts_between(permit, question.from, question.to)
    sample.add_all(group, permit.shop, receipts)
  }
}

fn analyze(take sample: Sample, question: Question) -> Analysis {
  claim if succeeds {
    result.sales == (old sample).sales
      and result.grouping() == (old sample).grouping()
      and result.promotions == (old sample).promotions()
      and result.depth() == (question.size else 3)
      and is_asked(result.thresholds, result.sales, question)
  }

  thresholds = question.thresholds(sample.size())
  Analysis(sample, thresholds, question.depth()) catch TooManyCombinations(_) {
    fail error.new(
      422,
      "too many combinations are frequent, so raise min_count or ask for size=2",
      code: "too_many_combinations",
    )
  }
}
