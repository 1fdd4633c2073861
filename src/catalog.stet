// Numbers the members of one report, so that mining compares numbers and not codes.
import ./basket { Product }
import ./grouping { Grouper, Grouping, Member }

pub type Catalog { pub readonly grouper: Grouper, products: Map<Member, Product> = Map() }
  claim every member, _ in @products { @grouper.grouping.has_member(member) }
  // A member's number is its position.
  claim every member, product in @products {
    @products.entry_list().get(product.number) is some(entry)
      and entry.key == member
      and product.family
        == (@grouper.shared_family(member) else (@grouper.grouping.families.size + product.number))
  }

pub fn Catalog.new(take grouping: Grouping) -> Catalog {
  claim result.grouping() == old grouping

  Catalog { grouper: Grouper(grouping) }
}

pub spec fn Catalog.grouping(self) -> Grouping { @grouper.grouping }

pub spec fn Catalog.product_of(self, member: Member) -> Product? { @products.get(member) }

// A member that it hasn't seen gets a new number, and a family of its own if it shares none.
fn Catalog.product(edit self, code: Str) -> Product {
  spec wanted = (old self).grouping().member_of(code)
  claim @product_of(wanted) == result and @grouping() == (old self).grouping()
  claim if (old self).product_of(wanted) is some(known) { result == known }
  claim every other: Member {
    other == wanted or @product_of(other) == (old self).product_of(other)
  }

  member = @grouper.member_of(code)
  if @products.get(member) is some(known) { return known }
  number = @products.size
  family = @grouper.shared_family(member) else (@grouper.grouping.families.size + number)
  product = Product { family, number }
  @products[member] = product
  product
}

// Numbers the member that each of these products counts toward.
pub fn Catalog.products_for(edit self, codes: [Text]) -> List<Product> {
  claim result.size == codes.size and @grouping() == (old self).grouping()
  claim every at, code in codes { @product_of(@grouping().member_of(code)) == result[at] }
  claim every member: Member {
    if (old self).product_of(member) is some(known) { @product_of(member) == known }
  }

  codes.map(code => @product(code))
}

// The members and the products stand for each other, in any order.
pub spec fn Catalog.names(self, members: [Member], products: [Product]) -> Bool {
  (every member in members {
    @product_of(member) is some(product) and products.has(product)
  })
    and every product in products {
      any member in members { @product_of(member) == product }
    }
}

// Each member comes after the one before, so none is repeated.
pub spec fn is_in_order(members: [Member]) -> Bool { members.strictly_sorted((a, b) => a < b) }

pub fn Catalog.sorted_members(self, products: [Product]) -> List<Member> {
  claim result.size == products.size and @names(result, products)
  claim if products.all_distinct(product => product) { is_in_order(result) }

  products.map(product => copy @member(product)).sorted()
}

pub fn Catalog.member(self, product: Product) -> read Member {
  require @products.value_at(product.number) == product

  claim @product_of(result) == product

  @products.key_at(product.number)
}

// Two members never share a number, and they share a family's number just if a family includes
// both.
pub proof fn tells_apart(catalog: Catalog, first: Member, second: Member) {
  require first != second

  claim if catalog.product_of(first) is some(one) and catalog.product_of(second) is some(other) {
    one != other and (one.family == other.family) == catalog.grouping().are_family(first, second)
  }
}
