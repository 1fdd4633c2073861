// Lemmas that carry what's proved of baskets and paths over to receipts and product codes.
part of mining

// A path has one list of codes, and a list of codes has one path.
proof fn has_one_name(analysis: Analysis, one: Combination, other: Combination) {
  require analysis.is_named(one), analysis.is_named(other)

  claim (one.products == other.products) == (one.path == other.path)

  if one.products == other.products {
    prove every product in one.path { other.path.has(product) }
    prove every product in other.path { one.path.has(product) }
    same_members_sorted(one.path, other.path, (a, b) => a.family < b.family)
  }

  if one.path == other.path {
    prove every code in one.products { other.products.has(code) }
    prove every code in other.products { one.products.has(code) }
    same_members_sorted(one.products, other.products, (a, b) => a < b)
  }
}

// Counting the baskets that have a path is counting the sales that have its codes.
proof fn counts_agree(
  baskets: [Basket],
  sales: [Sale],
  catalog: Catalog,
  codes: [Text],
  path: [Product],
  group: Group,
) {
  require are_baskets_of(baskets, sales, catalog), catalog.names(codes, path)

  claim support(baskets, path, group, Set()) == receipts_with(sales, codes, group)
  decreases sales.size

  if sales.size > 0 {
    last = sales.size - 1
    counts_agree(baskets[..last], sales[..last], catalog, codes, path, group)
    prove sales[last].has_all(codes)
      == every product in path { baskets[last].products.has(product) }
  }
}

// That goes for every group, so the tree and the receipts agree on what's frequent.
proof fn groups_agree(analysis: Analysis, codes: [Text], path: [Product]) {
  require analysis.catalog.names(codes, path)

  claim every group: Group {
    holding(analysis.tree.baskets(), path).count(basket => basket.group == group)
      == receipts_with(analysis.sales, codes, group)
  } by {
    counts_agree(analysis.tree.baskets(), analysis.sales, analysis.catalog, codes, path, group)
  }
}

pub proof fn found_is_wanted(analysis: Analysis, combination: Combination) {
  require analysis.has_found(combination)

  claim analysis.should_list(combination.products)

  Combination { path, products } = combination
  groups_agree(analysis, products, path)
  prove every i in 0..products.size {
    every j in 0..i {
      not are_family(analysis.families(), products[j], products[i])
    }
  } by {
    catalog.tells_apart(analysis.catalog, products[j], products[i])
  }
}

spec fn products_of(catalog: Catalog, codes: [Text]) -> [Product] {
  codes.map(code => catalog.product_of(code) else Product { family: 0, number: 0 })
}

// Where the tree would have these codes.
spec fn path_of(catalog: Catalog, codes: [Text]) -> [Product] {
  products_of(catalog, codes).sorted_by(product => product.family)
}

// A frequent list of codes is on some receipt, so each code has a number, and the tree has them.
proof fn wanted_is_found(analysis: Analysis, codes: List<Text>) {
  require analysis.should_list(codes)

  claim analysis.has_found(Combination { path: path_of(analysis.catalog, codes), products: codes })

  path = path_of(analysis.catalog, codes)
  products = products_of(analysis.catalog, codes)
  prove any sale in analysis.sales { sale.has_all(codes) }
  prove every code in codes { analysis.catalog.product_of(code) is not none }
  prove every i in 0..codes.size {
    every j in 0..i { products[j].family != products[i].family }
  } by {
    catalog.tells_apart(analysis.catalog, codes[j], codes[i])
  }

  permutation_distinct(products, path, product => product.family)
  prove has_rising_families(path, -1)
  prove analysis.catalog.names(codes, products)
  prove analysis.catalog.names(codes, path)
  groups_agree(analysis, codes, path)
}

proof fn exact_counts_receipts(
  analysis: Analysis,
  combination: Combination,
  evidence: Evidence,
  group: Group,
  baskets: [Basket],
  sales: [Sale],
) {
  require analysis.is_named(combination), are_baskets_of(baskets, sales, analysis.catalog)
  require is_exact(evidence, baskets, combination.path, group, Set())

  claim counts_receipts(evidence, sales, combination.products, group)

  Combination { path, products } = combination
  counts_agree(baskets, sales, analysis.catalog, [], [], group)
  counts_agree(baskets, sales, analysis.catalog, products, path, group)
  prove every product in path {
    every code in products {
      if analysis.catalog.product_of(code) == product {
        support(baskets, [product], group, Set()) == receipts_with(sales, [code], group)
      }
    }
  } by {
    counts_agree(baskets, sales, analysis.catalog, [code], [product], group)
  }
}

proof fn rest_is_named(analysis: Analysis, combination: Combination, at: Int, code: Text) {
  require analysis.is_named(combination), 0 <= at < combination.path.size
  require analysis.catalog.product_of(code) == combination.path[at]

  claim analysis.catalog.names(
    others(combination.products, code),
    combination.path[..at] + combination.path[at + 1..],
  )

  Combination { path, products } = combination
  rest = path[..at] + path[at + 1..]
  prove every product: Product {
    rest.has(product) == (path.has(product) and product != path[at])
  }
}

proof fn finding_counts(
  analysis: Analysis,
  combination: Combination,
  finding: Finding,
  group: Group,
  promotional: Set<Week>,
) {
  require analysis.is_named(combination)
  require analysis.are_promotional(promotional, combination.products)
  require is_chance(finding.all.by_chance, analysis.sales, combination.products, group)
  require is_chance(
    finding.ordinary.by_chance,
    ordinary_sales(analysis.sales, analysis.promotions, combination.products),
    combination.products,
    group,
  )
  require is_exact(finding.all, analysis.tree.baskets(), combination.path, group, Set())
  require is_exact(finding.ordinary, analysis.tree.baskets(), combination.path, group, promotional)

  claim finding.counts(analysis.sales, analysis.promotions, combination.products, group)

  baskets = analysis.tree.baskets()
  exact_counts_receipts(analysis, combination, finding.all, group, baskets, analysis.sales)

  // The same goes for the baskets and the sales that are left without the promotional weeks.
  Combination { path, products } = combination
  removal_agrees(
    baskets, analysis.sales, analysis.catalog, analysis.promotions, products, promotional,
  )
  removal_is_exact(finding.ordinary, baskets, path, group, promotional)
  sales_left = ordinary_sales(analysis.sales, analysis.promotions, products)
  baskets_left = outside(baskets, promotional)
  exact_counts_receipts(analysis, combination, finding.ordinary, group, baskets_left, sales_left)
}

spec fn outside(baskets: [Basket], weeks: Set<Week>) -> [Basket] {
  baskets.filter(basket => not weeks.has(basket.week))
}

// Counting without some weeks is counting the baskets that are outside them.
proof fn removal_is_exact(
  evidence: Evidence,
  baskets: [Basket],
  path: [Product],
  group: Group,
  weeks: Set<Week>,
) {
  require is_exact(evidence, baskets, path, group, weeks)

  claim is_exact(evidence, outside(baskets, weeks), path, group, Set())

  support_outside(baskets, [], group, weeks)
}

proof fn support_outside(baskets: [Basket], path: [Product], group: Group, weeks: Set<Week>) {
  claim support(baskets, path, group, weeks) == support(outside(baskets, weeks), path, group, Set())
}

// Leaving out the promotional weeks' baskets is leaving out the promotional weeks' sales.
proof fn removal_agrees(
  baskets: [Basket],
  sales: [Sale],
  catalog: Catalog,
  promotions: [Promotion],
  codes: [Text],
  weeks: Set<Week>,
) {
  require are_baskets_of(baskets, sales, catalog), are_dated_like(baskets, sales, promotions)
  require every basket in baskets {
    weeks.has(basket.week) == is_promotional(promotions, codes, basket.week)
  }

  claim are_baskets_of(outside(baskets, weeks), ordinary_sales(sales, promotions, codes), catalog)
  decreases sales.size

  if sales.size > 0 {
    last = sales.size - 1
    removal_agrees(baskets[..last], sales[..last], catalog, promotions, codes, weeks)
  }
}
