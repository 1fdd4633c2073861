import time
import ./grouping { NamedFamily }
import ./receipt { Line, Receipt }

const plain_week = time.Date { year: 2027, month: 1, day: 4 }
const sale_week = time.Date { year: 2027, month: 1, day: 17 }
const usual = Thresholds { min_count: 5, min_lift: 1.5, min_margin: 0 }

const families: List<NamedFamily> = [
  NamedFamily { id: "kibble", products: ["small", "medium", "large"] },
  NamedFamily { id: "spare", products: ["unsold"] },
]

fn lines(words: Str) -> List<Line> { words.words().map(product => Line { product, quantity: 2 }) }

fn Sample.sell(edit self, times: Int, words: Str, day: time.Date = plain_week) {
  for _ in 0..times { @add(0, "york", Receipt(day, lines(words))) }
}

fn Combination.name(self) -> Text { @members.map(member => member.code).join("+") }

fn verdicts(take sample: Sample) -> List<Text> {
  analysis = Analysis(sample, usual, 3)
  described = analysis.combinations().map(combination => {
    "{combination.name()} {analysis.findings(combination, 1)[0].verdict.name}"
  })

  described.sorted()
}

fn finding_for(take sample: Sample, name: Str) -> Finding {
  analysis = Analysis(sample, usual, 3)
  named = analysis.combinations().filter(combination => combination.name() == name)
  analysis.findings(named[0], 1)[0]
}

test "a real pairing survives, and a best seller's company is put down to popularity" {
  var sample = Sample(Grouping {}, [])
  sample.sell(10, "lead collar bag")
  sample.sell(30, "hay bag")
  expect verdicts(sample) == [
    "bag+collar popularity",
    "bag+collar+lead popularity",
    "bag+hay popularity",
    "bag+lead popularity",
    "collar+lead survives",
  ]
}

test "a best seller added to a good pair doesn't make a good triple" {
  // The pair is on 10 receipts of 100, and the best seller is on 80, including 8 of those.
  var sample = Sample(Grouping {}, [])
  for (times, words) in [(8, "lead collar bag"), (2, "lead collar"), (72, "bag"), (18, "hay")] {
    sample.sell(times, words)
  }

  triple = finding_for(sample, "bag+collar+lead")
  expect triple.all.expected() == 8 and triple.verdict == :popularity
}

test "a pairing that's only bought while one of its products is promoted doesn't survive" {
  on_monday = time.Date { year: 2027, month: 1, day: 11 }
  promotion = Promotion { first_day: on_monday, last_day: on_monday, products: ["chew"] }
  var sample = Sample(Grouping {}, [promotion])
  sample.sell(10, "chew ball", sale_week)
  sample.sell(10, "lead collar", sale_week)
  for words in ["chew", "ball", "hay"] { sample.sell(5, words) }
  expect verdicts(sample) == ["ball+chew promotion", "collar+lead survives"]
}

test "products of one family aren't paired, and those in no family are" {
  var sample = Sample(Grouping { families }, [])
  sample.sell(5, "small large")
  sample.sell(5, "new newer")
  expect verdicts(sample) == ["new+newer survives"]
}

test "by family, a receipt counts once, however many of a family's products it has" {
  var sample = Sample(Grouping { by: :family, families }, [])
  for words in ["small bowl", "large bowl", "small large bowl"] { sample.sell(2, words) }
  sample.sell(6, "hay")
  expect finding_for(sample, "bowl+kibble").all.together == 6
  expect verdicts(sample) == ["bowl+kibble survives"]
}

test "a family is on promotion when a product that it lists is, and not one that has its code" {
  (product, verdict) = each(("medium", "promotion"), ("kibble", "survives"), ("unsold", "survives"))
  promotion = Promotion { first_day: sale_week, last_day: sale_week, products: [product] }
  var sample = Sample(Grouping { by: :family, families }, [promotion])
  for words in ["small bowl", "hay"] { sample.sell(10, words, sale_week) }
  for words in ["large", "bowl"] { sample.sell(1, words) }
  expect verdicts(sample) == ["bowl+kibble {verdict}"]
}

test "a separate product is a member by itself, and its family goes by the others" {
  var sample = Sample(Grouping { by: :family, families, separate: "small" }, [])
  for (times, words) in [(5, "small bowl"), (6, "large bowl"), (1, "small medium large bowl")] {
    sample.sell(times, words)
  }

  expect finding_for(sample, "bowl+small").all.together == 6
  expect finding_for(sample, "bowl+kibble").all.together == 7
}

test "a separate product is never paired with its own family, even in a triple" {
  var sample = Sample(Grouping { by: :family, families, separate: "small" }, [])
  for words in ["small large bowl", "hay"] { sample.sell(5, words) }
  expect verdicts(sample) == ["bowl+kibble survives", "bowl+small survives"]
}

test "a separate product and the rest of its family each have their own promotions" {
  (product, of_family, of_small) =
    each(("small", "survives", "promotion"), ("medium", "promotion", "survives"))

  promotion = Promotion { first_day: sale_week, last_day: sale_week, products: [product] }
  var sample = Sample(Grouping { by: :family, families, separate: "small" }, [promotion])
  for words in ["small large bowl", "hay"] { sample.sell(10, words, sale_week) }
  for words in ["small", "large", "bowl"] { sample.sell(1, words) }
  expect verdicts(sample) == ["bowl+kibble {of_family}", "bowl+small {of_small}"]
}

test "a receipt that's all returned isn't counted" {
  var sample = Sample(Grouping {}, []), returned = Receipt(plain_week, lines("hay bowl"))
  returned.take_back(receipt.units_by_product(lines("hay bowl")))
  sample.add(0, "york", returned)
  expect sample.size() == 0 and verdicts(sample) == []
}

// These periods cost time for each pairing, and memory for each promoted product.
test "only the promotions decide how many periods are taken out, and not the receipts' dates" (
  days: List<time.Date>,
  promotions: List<Promotion>,
) {
  var sample = Sample(Grouping {}, promotions)
  for day in days { sample.sell(1, "hay", day) }
  promoted: List<Text> = promotions.flat_map(promotion => promotion.products else [])
  periods = Analysis(sample, usual, 3).schedule
    .promotional_periods(promoted.map(code => Member.product(code)))
  expect periods.size <= 2 * promotions.size
}
