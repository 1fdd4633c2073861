// Lemmas that carry what's proved of baskets and paths over to receipts and product codes.
part of mining

// A path has one list of codes, and a list of codes has one path.
proof fn has_one_name(analysis: Analysis, one: Combination, other: Combination) {
  require analysis.is_named(one), analysis.is_named(other)

  claim (one.products == other.products) == (one.path == other.path)

  if one.products == other.products {
    prove every product in one.path { other.path.has(product) }
    prove every product in other.path { one.path.has(product) }
    same_members_sorted(one.path, other.path, (a, b) => a.family < b.family)
  }

  if one.path == other.path {
    prove every code in one.products { other.products.has(code) }
    prove every code in other.products { one.products.has(code) }
    same_members_sorted(one.products, other.products, (a, b) => a < b)
  }
}

// Counting the baskets that have a path is counting the sales that have its codes.
proof fn counts_agree(
  baskets: [Basket],
  sales: [Sale],
  catalog: Catalog,
  codes: [Text],
  path: [Product],
  group: Group,
  removed: Set<Week>,
) {
  require are_baskets_of(baskets, sales, catalog), catalog.names(codes, path)

  claim support(baskets, path, group, removed) == receipts_with(sales, codes, group, removed)
  decreases sales.size

  if sales.size > 0 {
    last = sales.size - 1
    counts_agree(baskets[..last], sales[..last], catalog, codes, path, group, removed)
    prove sales[last].has_all(codes)
      == every product in path { baskets[last].products.has(product) }
  }
}

// That goes for every group, so the tree and the receipts agree on what's frequent.
proof fn groups_agree(analysis: Analysis, codes: [Text], path: [Product]) {
  require analysis.catalog.names(codes, path)

  claim every group: Group {
    holding(analysis.tree.baskets(), path).count(basket => basket.group == group)
      == receipts_with(analysis.sales, codes, group, Set())
  } by {
    counts_agree(
      analysis.tree.baskets(),
      analysis.sales,
      analysis.catalog,
      codes,
      path,
      group,
      Set(),
    )
  }
}

pub proof fn found_is_wanted(analysis: Analysis, combination: Combination) {
  require analysis.has_found(combination)

  claim analysis.should_list(combination.products)

  Combination { path, products } = combination
  groups_agree(analysis, products, path)
  prove every i in 0..products.size {
    every j in 0..i {
      not are_family(analysis.families(), products[j], products[i])
    }
  } by {
    catalog.tells_apart(analysis.catalog, products[j], products[i])
  }
}

spec fn products_of(catalog: Catalog, codes: [Text]) -> [Product] {
  codes.map(code => catalog.product_of(code) else Product { family: 0, number: 0 })
}

// Where the tree would have these codes.
spec fn path_of(catalog: Catalog, codes: [Text]) -> [Product] {
  products_of(catalog, codes).sorted_by(product => product.family)
}

// A frequent list of codes is on some receipt, so each code has a number, and the tree has them.
proof fn wanted_is_found(analysis: Analysis, codes: List<Text>) {
  require analysis.should_list(codes)

  claim analysis.has_found(Combination { path: path_of(analysis.catalog, codes), products: codes })

  path = path_of(analysis.catalog, codes)
  products = products_of(analysis.catalog, codes)
  prove any sale in analysis.sales { sale.has_all(codes) }
  prove every code in codes { analysis.catalog.product_of(code) is not none }
  prove every i in 0..codes.size {
    every j in 0..i { products[j].family != products[i].family }
  } by {
    catalog.tells_apart(analysis.catalog, codes[j], codes[i])
  }

  permutation_distinct(products, path, product => product.family)
  prove has_rising_families(path, -1)
  prove analysis.catalog.names(codes, products)
  prove analysis.catalog.names(codes, path)
  groups_agree(analysis, codes, path)
}

proof fn exact_counts_receipts(
  analysis: Analysis,
  combination: Combination,
  evidence: Evidence,
  group: Group,
  removed: Set<Week>,
) {
  require analysis.is_named(combination)
  require is_exact(evidence, analysis.tree.baskets(), combination.path, group, removed)

  claim counts_receipts(evidence, analysis.sales, combination.products, group, removed)

  Combination { path, products } = combination
  baskets = analysis.tree.baskets()
  counts_agree(baskets, analysis.sales, analysis.catalog, [], [], group, removed)
  counts_agree(baskets, analysis.sales, analysis.catalog, products, path, group, removed)
  prove every at in 0..path.size {
    every code in products {
      if analysis.catalog.product_of(code) == path[at] {
        support(baskets, [path[at]], group, removed)
            == receipts_with(analysis.sales, [code], group, removed)
          and support(baskets, path[..at] + path[at + 1..], group, removed)
            == receipts_with(analysis.sales, others(products, code), group, removed)
      }
    }
  } by {
    rest = path[..at] + path[at + 1..]
    rest_is_named(analysis, combination, at, code)
    counts_agree(baskets, analysis.sales, analysis.catalog, [code], [path[at]], group, removed)
    counts_agree(
      baskets,
      analysis.sales,
      analysis.catalog,
      others(products, code),
      rest,
      group,
      removed,
    )
  }
}

proof fn rest_is_named(analysis: Analysis, combination: Combination, at: Int, code: Text) {
  require analysis.is_named(combination), 0 <= at < combination.path.size
  require analysis.catalog.product_of(code) == combination.path[at]

  claim analysis.catalog.names(
    others(combination.products, code),
    combination.path[..at] + combination.path[at + 1..],
  )

  Combination { path, products } = combination
  rest = path[..at] + path[at + 1..]
  prove every product: Product {
    rest.has(product) == (path.has(product) and product != path[at])
  }
}

proof fn finding_counts(
  analysis: Analysis,
  combination: Combination,
  finding: Finding,
  group: Group,
  promotional: Set<Week>,
) {
  require analysis.is_named(combination)
  require every week: Week {
    promotional.has(week)
      == any code in combination.products { analysis.schedule.promotes(code, week) }
  }

  require is_exact(finding.all, analysis.tree.baskets(), combination.path, group, Set())
  require is_exact(finding.ordinary, analysis.tree.baskets(), combination.path, group, promotional)

  claim finding.counts(analysis.sales, analysis.promotions, combination.products, group)

  exact_counts_receipts(analysis, combination, finding.all, group, Set())

  // The same goes for ordinary weeks, and then leaving out those weeks is leaving out their sales.
  exact_counts_receipts(analysis, combination, finding.ordinary, group, promotional)
  removal_counts(
    finding.ordinary, analysis.sales, analysis.promotions, combination.products, group, promotional,
  )
}

proof fn removal_counts(
  evidence: Evidence,
  sales: [Sale],
  promotions: [Promotion],
  codes: [Text],
  group: Group,
  weeks: Set<Week>,
) {
  require every sale in sales {
    weeks.has(calendar.week_of(sale.receipt.day))
      == is_promotional(promotions, codes, calendar.week_of(sale.receipt.day))
  }

  require counts_receipts(evidence, sales, codes, group, weeks)

  claim counts_receipts(evidence, ordinary_sales(sales, promotions, codes), codes, group, Set())

  left = ordinary_sales(sales, promotions, codes)
  removal_agrees(sales, promotions, codes, [], group, weeks)

  // That's the number of receipts. Next is the whole combination, and then each split.
  removal_agrees(sales, promotions, codes, codes, group, weeks)
  prove every code in codes {
    receipts_with(sales, [code], group, weeks) == receipts_with(left, [code], group, Set())
      and receipts_with(sales, others(codes, code), group, weeks)
        == receipts_with(left, others(codes, code), group, Set())
  } by {
    removal_agrees(sales, promotions, codes, [code], group, weeks)
    removal_agrees(sales, promotions, codes, others(codes, code), group, weeks)
  }
}

proof fn removal_agrees(
  sales: [Sale],
  promotions: [Promotion],
  codes: [Text],
  counted: [Text],
  group: Group,
  weeks: Set<Week>,
) {
  require every sale in sales {
    weeks.has(calendar.week_of(sale.receipt.day))
      == is_promotional(promotions, codes, calendar.week_of(sale.receipt.day))
  }

  claim receipts_with(sales, counted, group, weeks)
    == receipts_with(ordinary_sales(sales, promotions, codes), counted, group, Set())
}
