// The name of a store, a region, a product, a family, a promotion, a receipt or a return. Codes are
// compared exactly, so "KIBBLE" and "kibble" are two products.
pub type Code = Text where 1 <= it.size <= 64

// The products of a family or a promotion, as head office sends them.
pub type ProductList = List<Code> where 1 <= it.size <= 10_000, "must have 1 to 10,000 products"

// The bytes of a request that holds such a list, which leaves room for all of the longest codes.
pub const max_product_list_body = 1_000_000

pub fn without_repeats(products: [Code]) -> List<Code> { Set.of(products).keys() }
