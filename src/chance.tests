const usual = Thresholds { min_count: 5, min_lift: 1.5, min_margin: 0 }

fn pair(receipts: Size, together: Size, first: Size, second: Size) -> Evidence {
  by_chance = if receipts == 0 { 0 } else { first * second * billion / receipts }
  Evidence { receipts, together, by_chance, has_each_member: first > 0 and second > 0 }
}

test "a pair is compared with the product of its shares" {
  evidence = pair(300, 20, 40, 50)
  expect evidence.expected() == 6.67 and evidence.excess() == 13.33
  expect evidence.lift() is some(lift) and lift == 3
  expect pair(300, 0, 0, 50).lift() is none and pair(0, 0, 0, 0).expected() == 0
}

test "a threshold is met exactly, and not by rounding" {
  (exact, just_under) = (pair(3_000, 5, 100, 100), pair(2_999, 5, 100, 100))
  expect judge(exact, exact, usual) == :survives
  expect judge(just_under, just_under, usual) == :popularity

  too_few = pair(3_000, 4, 4, 4)
  expect judge(too_few, too_few, usual) == :rare
}

test "what's left without the promotional weeks decides the verdict" {
  strong = pair(1_000, 50, 100, 100)
  expect judge(strong, pair(800, 20, 40, 40), usual) == :survives
  expect judge(strong, pair(800, 6, 70, 70), usual) == :promotion
  expect judge(strong, pair(800, 0, 1, 70), usual) == :promotion
  expect judge(strong, pair(800, 0, 0, 70), usual) == :inconclusive
  expect judge(strong, pair(800, 0, 0, 0), usual) == :inconclusive
  expect judge(strong, pair(80, 4, 8, 8), usual) == :inconclusive
  expect judge(strong, pair(0, 0, 0, 0), usual) == :inconclusive
}

test "a pairing that a promotion drowned out survives" {
  expect judge(pair(1_000, 60, 820, 60), pair(200, 20, 20, 20), usual) == :survives
}

test "a pairing that's no better than chance in all weeks is put down to popularity" {
  // That's so even if the few receipts left in ordinary weeks beat chance, or none are left.
  ordinary = each(pair(80, 4, 8, 8), pair(0, 0, 0, 0), pair(800, 0, 0, 70), pair(800, 6, 70, 70))
  expect judge(pair(1_000, 50, 500, 100), ordinary, usual) == :popularity
}

const wary = Thresholds { ..usual, min_margin: 3 }

test "a pairing is tentative unless its ordinary weeks have the margin" {
  (enough, too_few) = (pair(72, 36, 36, 36), pair(70, 35, 35, 35))
  expect judge(pair(1_000, 40, 200, 200), enough, wary) == :survives
  expect judge(pair(1_000, 200, 200, 200), too_few, wary) == :tentative
  expect judge(too_few, too_few, usual) == :survives
}

test "the margin goes by `expected` as it's shown" {
  rounded_down = Evidence { ..pair(72, 36, 36, 36), by_chance: 18_004_999_999 }
  rounded_up = Evidence { ..rounded_down, by_chance: 18_005_000_000 }
  expect judge(rounded_down, rounded_down, wary) == :survives
  expect judge(rounded_up, rounded_up, wary) == :tentative
}
