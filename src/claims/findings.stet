// What it means for mining to be right, in terms of the receipts alone. Only claims use these, and
// no proof checks that they say what README.md does, so they're for a reader to check.
import ../basket { Group, Stratum }
import ../calendar { Promotion, Week }
import ../catalog { is_in_order }
import ../chance { Evidence }
import ../grouping { Grouping, Member }
import ../mining { Analysis, Finding }
import ./sales { Sale, receipts_with, sales_in }

// What a report is meant to find, in terms of the receipts and the families alone.
pub spec fn should_list(analysis: Analysis, members: [Member]) -> Bool {
  2 <= members.size <= analysis.depth()
    and is_in_order(members)
    and (every i in 0..members.size {
      every j in 0..i { not analysis.grouping().are_family(members[j], members[i]) }
    })
    and any group: Group {
      receipts_with(analysis.sales, members, group) >= analysis.thresholds.min_count
    }
}

// Each of its counts is a count of receipts that still have those members, and chance is worked
// out from the same receipts.
pub spec fn finding_matches_receipts(
  finding: Finding,
  sales: [Sale],
  promotions: [Promotion],
  members: [Member],
  group: Group,
) -> Bool {
  opaque

  ordinary = ordinary_sales(sales, promotions, members)
  evidence_matches_receipts(finding.all, sales, members, group)
    and is_chance(finding.all.by_chance, sales, members, group)
    and evidence_matches_receipts(finding.ordinary, ordinary, members, group)
    and is_chance(finding.ordinary.by_chance, ordinary, members, group)
}

// The evidence has the true counts of the group's receipts among these sales.
pub spec fn evidence_matches_receipts(
  evidence: Evidence,
  sales: [Sale],
  members: [Member],
  group: Group,
) -> Bool {
  evidence.receipts == receipts_with(sales, [], group)
    and evidence.together == receipts_with(sales, members, group)
    and evidence.has_each_member
      == every member in members { receipts_with(sales, [member], group) > 0 }
}

// The sales that are left once the weeks in which any of these members was promoted are removed.
pub spec fn ordinary_sales(sales: [Sale], promotions: [Promotion], members: [Member]) -> [Sale] {
  sales.filter(sale => {
    not is_promotional(promotions, sale.grouping, members, calendar.week_of(sale.receipt.day))
  })
}

pub spec fn is_promotional(
  promotions: [Promotion],
  grouping: Grouping,
  members: [Member],
  week: Week,
) -> Bool {
  any member in members {
    any promotion in promotions {
      promotion.covers(member, grouping) and promotion.runs_in(week)
    }
  }
}

// What chance gives a combination is the largest of its splits' sums.
pub spec fn is_chance(billionths: Int, sales: [Sale], members: [Member], group: Group) -> Bool {
  (any member in members { billionths == sum_of_parts(sales, members, member, group) })
    and every member in members { sum_of_parts(sales, members, member, group) <= billionths }
}

// The sum for the split into `member` and the rest, which has one part for each stratum.
pub spec fn sum_of_parts(sales: [Sale], members: [Member], member: Member, group: Group) -> Int {
  opaque

  strata(sales).sum(stratum => part_of(sales_in(sales, stratum), members, member, group))
}

pub spec fn part_of(there: [Sale], members: [Member], member: Member, group: Group) -> Int {
  opaque

  chance.part(
    receipts_with(there, [member], group),
    receipts_with(there, others(members, member), group),
    receipts_with(there, [], group),
  )
}

// Each stratum that has any of these sales, once.
pub spec fn strata(sales: [Sale]) -> [Stratum] {
  claim result.all_distinct(stratum => stratum)
  claim every stratum: Stratum { result.has(stratum) == (sales_in(sales, stratum).size > 0) }

  last = sales.last() else return []
  earlier = strata(sales[..sales.size - 1])
  if earlier.has(last.stratum()) { earlier } else { earlier + [last.stratum()] }
}

pub spec fn others(members: [Member], member: Member) -> [Member] {
  members.filter(other => other != member)
}

// In no store, week and class of size does one of the members meet the rest more often than chance
// gives there.
pub spec fn meet_by_chance(sales: [Sale], members: [Member], group: Group) -> Bool {
  opaque

  any member in members { meets_rest_by_chance(sales, members, member, group) }
}

pub spec fn meets_rest_by_chance(
  sales: [Sale],
  members: [Member],
  member: Member,
  group: Group,
) -> Bool {
  every stratum: Stratum {
    there = sales_in(sales, stratum)
    receipts_with(there, members, group) * receipts_with(there, [], group)
      <= receipts_with(there, [member], group)
        * receipts_with(there, others(members, member), group)
  }
}
