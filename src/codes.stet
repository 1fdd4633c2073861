// The name of a store, a region, a product, a family, a promotion, a receipt or a return. Codes are
// compared exactly, so "KIBBLE" and "kibble" are two products.
pub type Code = Text where 1 <= it.size <= 64
