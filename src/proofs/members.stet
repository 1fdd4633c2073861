// A lemma on how a reply shows a pairing's members.
import ../catalog { is_in_order }
import ../grouping { Member }

pub proof fn products_come_first(members: [Member]) {
  require is_in_order(members)

  spec products = members.filter(member => not member.is_family).map(member => member.code)
  spec families = members.filter(member => member.is_family).map(member => member.code)
  claim members
    == products.map(code => Member.product(code)) + families.map(id => Member.family(id))

  decreases members.size

  if members.last() is some(last) { products_come_first(members[..members.size - 1]) }
}
