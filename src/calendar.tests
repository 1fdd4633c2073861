fn date(text: Str) -> time.Date { time.Date.read(text) else panic("that's a date") }

fn products(words: Str) -> List<Member> { words.words().map(code => Member.product(code)) }

test "a new week begins on each Monday, and on no other day" (day: time.Date) {
  next = day.plus_days(1) else return
  expect week_of(next) == week_of(day) + if next.weekday() == 1 { 1 } else { 0 }
}

test "a promotion from Sunday to Monday runs in both weeks, and in no other" {
  promotion = Promotion {
    first_day: date("2027-01-03"),
    last_day: date("2027-01-04"),
    products: none,
  }

  expect promotion.runs_in(week_of(date(each("2026-12-28", "2027-01-10"))))
  expect not promotion.runs_in(week_of(date(each("2026-12-27", "2027-01-11"))))
}

test "a combination loses the weeks of its own products' promotions, and of storewide ones" {
  promotions = [
    Promotion { first_day: date("2027-01-04"), last_day: date("2027-01-04"), products: ["hay"] },
    Promotion { first_day: date("2027-01-11"), last_day: date("9999-12-31"), products: ["bowl"] },
    Promotion { first_day: date("2026-12-26"), last_day: date("2026-12-26"), products: none },
  ]

  period = Period(week_of(date("2027-01-04")))
  schedule =
    Schedule(promotions, [period + 1, period, period - 1, period - 2], Grouper(Grouping {}))
  expect schedule.promotional_periods(products("lead collar")) == Set.of([period - 2])
  expect schedule.promotional_periods(products("lead hay")) == Set.of([period - 2, period])
  expect schedule.promotional_periods(products("bowl hay"))
    == Set.of([period - 2, period, period + 1])
}
