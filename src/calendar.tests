fn date(text: Str) -> time.Date { time.Date.read(text) else panic("that's a date") }

test "a new week begins on each Monday, and on no other day" (day: time.Date) {
  next = day.plus_days(1) else return
  expect week_of(next) == week_of(day) + if next.weekday() == 1 { 1 } else { 0 }
}

test "a promotion from Sunday to Monday runs in both weeks, and in no other" {
  promotion = Promotion {
    first_day: date("2027-01-03"),
    last_day: date("2027-01-04"),
    products: none,
  }

  expect promotion.runs_in(week_of(date(each("2026-12-28", "2027-01-10"))))
  expect not promotion.runs_in(week_of(date(each("2026-12-27", "2027-01-11"))))
}
