// Numbers the products of one report, so that mining compares numbers and not codes.
import ./basket { Product }
import ./codes { Code }

// A product's number is its position in `products`.
pub type Catalog {
  family_of: Map<Text, Size>,
  family_count: Size,
  products: Map<Text, Product> = Map(),
}
  claim every code, product in @products {
    if @family_of.get(code) is some(family) { product.family == family }
  }

pub spec fn Catalog.are_family(self, first: Str, second: Str) -> Bool {
  @family_of.has(first) and @family_of.get(first) == @family_of.get(second)
}

spec fn is_listed(families: [List<Code>], family: Size, product: Str) -> Bool {
  family < families.size and any code in families[family] { code == product }
}

// Each list has the products of one family.
pub fn Catalog.new(families: [List<Code>]) -> Catalog {
  claim every code, family in result.family_of { is_listed(families, family, code) }
  claim every codes in families {
    every code in codes { result.family_of.has(code) }
  }

  var family_of = Map<Text, Size>()
  for family, codes in families {
    for code in codes { family_of[code] = family }
  }

  Catalog { family_of, family_count: families.size }
}

// A product that isn't in any family gets one of its own.
pub fn Catalog.product(edit self, code: Str) -> Product {
  if @products.get(code) is some(known) { return known }
  number = @products.size
  product = Product { family: @family_of.get(code) else (@family_count + number), number }
  @products[code] = product
  product
}

pub spec fn Catalog.names(self, product: Product, code: Str) -> Bool {
  @products.get(code) == product
}

pub fn Catalog.code(self, product: Product) -> Str {
  require @products.value_at(product.number) == product

  claim @names(product, result)

  @products.key_at(product.number)
}
