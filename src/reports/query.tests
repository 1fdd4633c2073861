test "the default minimum count is one receipt in 10,000, and at least 5" {
  expect [0, 50_000, 50_001, 1_000_000].map(size => default_min_count(size)) == [5, 5, 6, 100]
}
