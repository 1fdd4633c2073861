test "counts are found whether their cells lie close together or far apart" {
  last = each(12, 1_000_000_000_000)
  counts = Counts(Map.of_pairs([(last, 2), (10, 7)]))
  expect [9, 10, 11, last, last + 1].map(cell => counts.get(cell)) == [0, 7, 0, 2, 0]
}
