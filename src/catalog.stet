// Numbers the products of one report, so that mining compares numbers and not codes.
import ./basket { Product }
import ./codes { Code }

// A product's number is its position in `products`.
pub type Catalog {
  family_of: Map<Text, Size>,
  family_count: Size,
  products: Map<Text, Product> = Map(),
}

// Each list has the products of one family.
pub fn Catalog.new(families: [List<Code>]) -> Catalog {
  var family_of = Map<Text, Size>()
  for family, codes in families {
    for code in codes { family_of[code] = family }
  }

  Catalog { family_of, family_count: families.size }
}

// A product that isn't in any family gets one of its own.
pub fn Catalog.product(edit self, code: Str) -> Product {
  if @products.get(code) is some(known) { return known }
  number = @products.size
  product = Product { family: @family_of.get(code) else (@family_count + number), number }
  @products[code] = product
  product
}

pub fn Catalog.code(self, product: Product) -> Str { @products.key_at(product.number) }
