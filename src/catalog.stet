// Numbers the members of one report, so that mining compares numbers and not codes.
import ./basket { MemberId }
import ./grouping { Grouper, Grouping, Member }

pub type Catalog { pub readonly grouper: Grouper, ids: Map<Member, MemberId> = Map() }
  claim every member, _ in @ids { @grouper.grouping.has_member(member) }
  // A member's number is its position.
  claim every member, id in @ids {
    @ids.entry_list().get(id.number) is some(entry)
      and entry.key == member
      and id.family
        == (@grouper.shared_family(member) else (@grouper.grouping.families.size + id.number))
  }

pub fn Catalog.new(take grouping: Grouping) -> Catalog {
  claim result.grouping() == old grouping

  Catalog { grouper: Grouper(grouping) }
}

pub spec fn Catalog.grouping(self) -> Grouping { @grouper.grouping }

pub spec fn Catalog.id_of(self, member: Member) -> MemberId? { @ids.get(member) }

// The id of the member that this product counts toward. A member that it hasn't seen gets a new
// number, and a family of its own if it shares none.
fn Catalog.assign_id(edit self, product: Str) -> MemberId {
  spec wanted = (old self).grouping().member_of(product)
  claim @id_of(wanted) == result and @grouping() == (old self).grouping()
  claim if (old self).id_of(wanted) is some(known) { result == known }
  claim every other: Member { other == wanted or @id_of(other) == (old self).id_of(other) }

  member = @grouper.member_of(product)
  if @ids.get(member) is some(known) { return known }
  number = @ids.size
  family = @grouper.shared_family(member) else (@grouper.grouping.families.size + number)
  id = MemberId { family, number }
  @ids[member] = id
  id
}

pub fn Catalog.assign_ids(edit self, products: [Text]) -> List<MemberId> {
  claim result.size == products.size and @grouping() == (old self).grouping()
  claim every at, product in products { @id_of(@grouping().member_of(product)) == result[at] }
  claim every member: Member {
    if (old self).id_of(member) is some(known) { @id_of(member) == known }
  }

  products.map(product => @assign_id(product))
}

// The members and the ids stand for each other, in any order.
pub spec fn Catalog.names(self, members: [Member], ids: [MemberId]) -> Bool {
  (every member in members { @id_of(member) is some(id) and ids.has(id) }) and every id in ids {
    any member in members { @id_of(member) == id }
  }
}

// Each member comes after the one before, so none is repeated.
pub spec fn is_in_order(members: [Member]) -> Bool { members.strictly_sorted((a, b) => a < b) }

pub fn Catalog.sorted_members(self, ids: [MemberId]) -> List<Member> {
  claim result.size == ids.size and @names(result, ids)
  claim if ids.all_distinct(id => id) { is_in_order(result) }

  ids.map(id => copy @member(id)).sorted()
}

pub fn Catalog.member(self, id: MemberId) -> read Member {
  require @ids.value_at(id.number) == id

  claim @id_of(result) == id

  @ids.key_at(id.number)
}

// Two members never share a number, and they share a family's number just if a family includes
// both.
pub proof fn tells_apart(catalog: Catalog, first: Member, second: Member) {
  require first != second

  claim if catalog.id_of(first) is some(one) and catalog.id_of(second) is some(other) {
    one != other and (one.family == other.family) == catalog.grouping().are_family(first, second)
  }
}
