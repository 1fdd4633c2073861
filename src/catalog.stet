// Numbers the members of one report, so that mining compares numbers and not codes.
import ./basket { Product }
import ./codes { Code }
import ./grouping { Member }

// Some family lists both products. Each list has the products of one family.
pub spec fn are_family(families: [List<Code>], first: Member, second: Member) -> Bool {
  any family in 0..families.size {
    is_listed(families, family, first.code) and is_listed(families, family, second.code)
  }
}

spec fn is_listed(families: [List<Code>], family: Int, product: Text) -> Bool {
  0 <= family < families.size and any code in families[family] { code == product }
}

pub type Catalog {
  pub readonly families: ProofOnly<List<List<Code>>>,
  family_of: Map<Text, Size>,
  family_count: Size,
  products: Map<Member, Product> = Map(),
}
  claim @family_count == @families.size
  claim every code, family in @family_of { is_listed(@families, family, code) }
  claim every family, codes in @families {
    every code in codes { @family_of.get(code) == family }
  }
  // A member's number is its position, and one that isn't in any family has one of its own.
  claim every member, product in @products {
    @products.entry_list().get(product.number) is some(entry)
      and entry.key == member
      and product.family == (@family_of.get(member.code) else (@family_count + product.number))
  }

pub fn Catalog.new(families: [List<Code>]) -> Catalog {
  claim result.families == families

  var family_of = Map<Text, Size>()
  for family, codes in families {
    for code in codes {
      if family_of.put(code, family) is some(earlier) and earlier != family {
        panic("the families' index keeps each product in one of them")
      }
    }
  }

  Catalog { families: proof_only(families), family_of, family_count: families.size }
}

pub spec fn Catalog.product_of(self, member: Member) -> Product? { @products.get(member) }

// A member that it hasn't seen gets a new number.
fn Catalog.product(edit self, member: Member) -> Product {
  claim @product_of(member) == result and @families == old @families
  claim if (old self).product_of(member) is some(known) { result == known }
  claim every other: Member {
    other == member or @product_of(other) == (old self).product_of(other)
  }

  if @products.get(member) is some(known) { return known }
  number = @products.size
  product = Product { family: @family_of.get(member.code) else (@family_count + number), number }
  @products[member] = product
  product
}

pub fn Catalog.products_for(edit self, members: [Member]) -> List<Product> {
  claim result.size == members.size and @families == old @families
  claim every at, member in members { @product_of(member) == result[at] }
  claim every member: Member {
    if (old self).product_of(member) is some(known) { @product_of(member) == known }
  }

  members.map(member => @product(member))
}

// The members and the products stand for each other, in any order.
pub spec fn Catalog.names(self, members: [Member], products: [Product]) -> Bool {
  (every member in members {
    @product_of(member) is some(product) and products.has(product)
  })
    and every product in products {
      any member in members { @product_of(member) == product }
    }
}

// Each member comes after the one before, so none is repeated.
pub spec fn is_in_order(members: [Member]) -> Bool { members.strictly_sorted((a, b) => a < b) }

pub fn Catalog.sorted_members(self, products: [Product]) -> List<Member> {
  claim result.size == products.size and @names(result, products)
  claim if products.all_distinct(product => product) { is_in_order(result) }

  products.map(product => copy @member(product)).sorted()
}

pub fn Catalog.member(self, product: Product) -> read Member {
  require @products.value_at(product.number) == product

  claim @product_of(result) == product

  @products.key_at(product.number)
}

// Two members never share a number, and they share a family's number just if a family lists both.
pub proof fn tells_apart(catalog: Catalog, first: Member, second: Member) {
  require first != second

  claim if catalog.product_of(first) is some(one) and catalog.product_of(second) is some(other) {
    one != other and (one.family == other.family) == are_family(catalog.families, first, second)
  }
}
