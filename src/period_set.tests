test "periods are found whether they lie close together or far apart" {
  last = Period(each(12, 400_000))
  periods = PeriodSet(Set.of([last, 10]))
  asked = [Period(Int.min_value()), 9, 10, 11, last, last + 1]
  expect asked.filter(period => periods.has(period)) == [10, last]
}
