test "counts are found whether their cells lie close together or far apart" {
  last = each(12, 1_000_000_000_000)
  counts = Counts(Map.of_pairs([(last, 2), (10, 7)]))
  expect [9, 10, 11, last, last + 1].map(cell => counts.get(cell)) == [0, 7, 0, 2, 0]
}

test "periods are found whether they lie close together or far apart" {
  last = Period(each(12, 400_000))
  periods = PeriodSet(Set.of([last, 10]))
  asked = [Period(Int.min_value()), 9, 10, 11, last, last + 1]
  expect asked.filter(period => periods.has(period)) == [10, last]
}
