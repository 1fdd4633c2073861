// What a report's pairings are made of, and which of those members each product counts toward.
import json { Json }
import ./codes { Code }

pub type By = product | family
pub By is Json

// A product or a whole family. It's a record so that it can be sorted, and products come first.
pub data Member { is_family: Bool, code: Text }
Member is Ordered

pub fn Member.product(take code: Text) -> Member { Member { is_family: false, code } }

pub fn Member.family(take id: Text) -> Member { Member { is_family: true, code: id } }

// A saved family, together with the id that it's saved under.
pub data NamedFamily { id: Text, products: List<Code> }

pub spec fn NamedFamily.lists(self, product: Text) -> Bool {
  any code in @products { code == product }
}

// The member is this family, or one of its products.
pub spec fn NamedFamily.includes(self, member: Member) -> Bool {
  if member.is_family { member.code == @id } else { @lists(member.code) }
}

// The family itself and its products, whichever of them a report has as members.
pub fn NamedFamily.members(self) -> Set<Member> {
  claim every member: Member { result.has(member) == @includes(member) }

  var members = Set.of(@products.map(code => Member.product(code)))
  members.add(Member.family(@id))
  members
}

// By family, the `separate` product is a member by itself, and its family goes by the others.
pub data Grouping { by: By = :product, families: List<NamedFamily> = [], separate: Text? = none }

pub spec fn Grouping.member_of(self, product: Text) -> Member {
  opaque

  if @by is :family
      and @separate != product
      and @families.first_where(family => family.lists(product)) is some(own) {
    Member.family(own.id)
  } else {
    Member.product(product)
  }
}

// By product, every product is a member. By family, it's the families, the products in none and the
// separate one.
pub spec fn Grouping.has_member(self, member: Member) -> Bool {
  opaque

  if not member.is_family and @separate == member.code { return true }
  member.is_family == (@by is :family and any family in @families { family.includes(member) })
}

// They're two products of one family, or a product and its own family.
pub spec fn Grouping.are_family(self, first: Member, second: Member) -> Bool {
  opaque

  any family in @families { family.includes(first) and family.includes(second) }
}

// A grouping, with the position of each product's family.
pub type Grouper { pub readonly grouping: Grouping, family_of: Map<Text, Size> }
  claim every code, at in @family_of {
    at < @grouping.families.size and @grouping.families[at].lists(code)
  }
  claim every at, family in @grouping.families {
    every code in family.products { @family_of.get(code) == at }
  }

pub fn Grouper.new(take grouping: Grouping) -> Grouper {
  claim result.grouping == old grouping

  var family_of = Map<Text, Size>()
  for at, family in grouping.families {
    for code in family.products {
      if family_of.put(code, at) is some(earlier) and earlier != at {
        panic("the families' index keeps each product in one of them")
      }
    }
  }

  Grouper { grouping, family_of }
}

pub fn Grouper.member_of(self, product: Str) -> Member {
  claim result == @grouping.member_of(product) and @grouping.has_member(result)

  if @grouping.by is :family
      and @grouping.separate != product
      and @family_of.get(product) is some(at) {
    Member.family(@grouping.families[at].id)
  } else {
    Member.product(product)
  }
}

// The position of the family that this member may share with another, which it mustn't be paired
// with. A whole family can only share with the separate product.
pub fn Grouper.shared_family(self, member: Member) -> Size? {
  claim if result is some(at) { at < @grouping.families.size }

  if not member.is_family { return @family_of.get(member.code) }
  at = try @family_of.get(try @grouping.separate)
  if @grouping.families[at].id == member.code { at } else { none }
}

// A family gets the sales and promotions of just the products that it lists, apart from the
// separate one, and any other member gets just its own.
pub proof fn counts_toward(grouper: Grouper, product: Text, member: Member) {
  require grouper.grouping.has_member(member)

  claim (grouper.grouping.member_of(product) == member)
    == if member.is_family {
      grouper.grouping.separate != product and any family in grouper.grouping.families {
        family.id == member.code and family.lists(product)
      }
    } else {
      member.code == product
    }
}
