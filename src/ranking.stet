// Which combinations a report lists, and in what order.
import ./chance { Hundredths, Verdict }
import ./grouping { Member }
import ./mining { Analysis, Combination, Finding }

// A field that's none lets everything through. A combination needs just one of `family`'s members.
pub data Filter {
  size: Int? = none,
  member: Member? = none,
  family: Set<Member>? = none,
  verdict: Verdict? = none,
}

// Lower comes first. Within a verdict, what counts is the receipts beyond chance, and not the lift,
// which is highest for flukes among products that hardly sell.
fn rank(finding: Finding) -> (Int, Hundredths) {
  evidence = if finding.verdict is :survives | :tentative { finding.ordinary } else { finding.all }
  (Int(finding.verdict), -evidence.excess())
}

data Ranked { rank: (Int, Hundredths), combination: Combination, product_count: Size }

// Ties go by the families and then by the products, which come first among the members.
fn Ranked.key(self) -> ((Int, Hundredths), [Member], [Member]) {
  (@rank, @combination.members[@product_count..], @combination.members[..@product_count])
}

spec fn Filter.passes(self, members: [Member], findings: [Finding]) -> Bool {
  (if @size is some(size) { members.size == size })
    and (if @member is some(member) { members.has(member) })
    and (if @family is some(family) {
      any member in members { family.has(member) }
    })
    and any finding in findings {
      if @verdict is some(verdict) { finding.verdict == verdict }
    }
}

// The combinations that pass the filter in some group, each placed by the best such group.
pub fn ranked(analysis: Analysis, groups: Size, filter: Filter) -> List<Combination> {
  // Ranking makes nothing up, and lists nothing twice.
  claim every combination in result { analysis.has_found(combination) }
  claim result.all_distinct(combination => combination.members)

  // It leaves out just what the filter does.
  claim every combination in analysis.combinations() {
    if analysis.findings(combination, groups) returns findings {
      result.has(combination) == filter.passes(combination.members, findings)
    }
  }

  var listed = List<Ranked>()
  found = analysis.combinations()
  spec all = found
  for at, combination in take found {
    invariant every row in listed {
      any i in 0..at { all[i] == row.combination }
    }

    invariant listed.all_distinct(row => row.combination.members)
    invariant every i in 0..at {
      if analysis.findings(all[i], groups) returns given {
        (any row in listed { row.combination == all[i] }) == filter.passes(all[i].members, given)
      }
    }

    if filter.size is some(size) and combination.members.size != size { continue }
    if filter.member is some(member) and not combination.members.has(member) { continue }
    if filter.family is some(family) and not combination.members.any(member => family.has(member)) {
      continue
    }

    findings = analysis.findings(combination, groups)
      .filter(finding => filter.verdict is none or filter.verdict == finding.verdict)

    if findings.map(finding => rank(finding)).min() is some(best) {
      product_count = combination.members.count(member => not member.is_family)
      listed.push(Ranked { rank: best, combination, product_count })
    }
  }

  listed.sort_by(row => row.key())
  var in_order = List<Combination>()
  for row in take listed { in_order.push(row.combination) }
  in_order
}
