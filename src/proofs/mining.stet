// Lemmas that carry what's proved of baskets and paths over to receipts and product codes.
part of mining

proof fn has_one_name(analysis: Analysis, one: Combination, other: Combination) {
  require analysis.is_named(one), analysis.is_named(other)

  claim (one.products == other.products) == (one.path == other.path)

  if one.products == other.products {
    prove every product in one.path { other.path.has(product) }
    prove every product in other.path { one.path.has(product) }
    same_members_sorted(one.path, other.path, (a, b) => a.family < b.family)
  }

  if one.path == other.path {
    prove every code in one.products { other.products.has(code) }
    prove every code in other.products { one.products.has(code) }
    same_members_sorted(one.products, other.products, (a, b) => a < b)
  }
}
