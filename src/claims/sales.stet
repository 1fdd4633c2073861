// Which receipts a report counts, and which members each has. Only claims use these.
import ../basket { Group, Stratum }
import ../calendar { week_of }
import ../grouping { Grouping, Member }
import ../receipt { Receipt }

// A receipt that a report counts.
pub data Sale { group: Group, shop: Text, receipt: Receipt, grouping: Grouping }

// A receipt whose items have all come back isn't one.
pub spec fn sales_of(group: Group, shop: Text, receipts: [Receipt], grouping: Grouping) -> [Sale] {
  receipts
    .filter(receipt => receipt.keeps_any())
    .map(receipt => Sale { group, shop, receipt, grouping })
}

pub spec fn Sale.stratum(self) -> Stratum {
  Stratum { shop: @shop, week: week_of(@receipt.day), size_class: @receipt.size_class() }
}

pub spec fn sales_in(sales: [Sale], stratum: Stratum) -> [Sale] {
  sales.filter(sale => sale.stratum() == stratum)
}

// A receipt has a family while it keeps any product of it.
pub spec fn Sale.has(self, member: Member) -> Bool {
  opaque

  any product: Text {
    @receipt.keeps(product) and @grouping.member_of(product) == member
  }
}

pub spec fn Sale.has_all(self, members: [Member]) -> Bool {
  every member in members { @has(member) }
}

// How many of the group's receipts still have all of these members.
pub spec fn receipts_with(sales: [Sale], members: [Member], group: Group) -> Int {
  sales.count(sale => sale.has_all(members) and sale.group == group)
}
