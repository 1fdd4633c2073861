test "weeks are found whether they lie close together or far apart" {
  last = each(12, 400_000)
  weeks = WeekSet(Set.of([last, 10]))
  expect [Int.min_value(), 9, 10, 11, last, last + 1].filter(week => weeks.has(week)) == [10, last]
}
