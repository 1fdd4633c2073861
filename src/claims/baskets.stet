// What it means for a finding to be right about an analysis's baskets, and the rule on triples that
// follows from that. findings.stet says the same of the receipts that the baskets stand for.
part of mining

// How many of the group's baskets have all of these members, outside the `removed` periods.
pub spec fn support(
  baskets: [Basket],
  path: [MemberId],
  group: Group,
  removed: Set<Period>,
) -> Int {
  holding(baskets, path).count(basket => basket.group == group and not removed.has(basket.period))
}

// The evidence has the true counts of those baskets.
pub spec fn evidence_matches_baskets(
  evidence: Evidence,
  baskets: [Basket],
  path: [MemberId],
  group: Group,
  removed: Set<Period>,
) -> Bool {
  evidence.receipts == support(baskets, [], group, removed)
    and evidence.together == support(baskets, path, group, removed)
    and evidence.has_each_member == every id in path { support(baskets, [id], group, removed) > 0 }
}

// Its counts are true with and without the promotional periods, and its verdict comes from them.
pub spec fn Analysis.finding_matches_baskets(
  self,
  finding: Finding,
  combination: Combination,
  group: Group,
) -> Bool {
  promotional = @schedule.promotional_periods(combination.members)
  evidence_matches_baskets(finding.all, @tree.baskets(), combination.path, group, Set())
    and evidence_matches_baskets(
      finding.ordinary,
      @tree.baskets(),
      combination.path,
      group,
      promotional,
    )
    and finding.verdict == chance.judge(finding.all, finding.ordinary, @thresholds)
}

// A triple never outnumbers a pair inside it, with or without the promotional weeks.
pub proof fn triple_never_outnumbers_pair(
  analysis: Analysis,
  pair: Combination,
  triple: Combination,
  group: Group,
  of_pair: Finding,
  of_triple: Finding,
) {
  require analysis.finding_matches_baskets(of_pair, pair, group)
    and analysis.finding_matches_baskets(of_triple, triple, group)
  require pair.members.size > 0
  require every id in pair.path { triple.path.has(id) }
  require every member in pair.members { triple.members.has(member) }

  claim of_triple.all.together <= of_pair.all.together

  // The condition only leaves out a run that has no memory left for the periods.
  claim if analysis.schedule.promotional_periods(pair.members) returns _
      and analysis.schedule.promotional_periods(triple.members) returns _ {
    of_triple.ordinary.together <= of_pair.ordinary.together
  }

  support_only_falls(analysis.tree.baskets(), pair.path, triple.path, group, Set(), Set())
  support_only_falls(
    analysis.tree.baskets(),
    pair.path,
    triple.path,
    group,
    analysis.schedule.promotional_periods(pair.members),
    analysis.schedule.promotional_periods(triple.members),
  )
}
