// All that the registers have posted. The tables are private, so other modules can write to them
// only for a store's register, and read them only for someone who may see that store.
import error
import time
import server/store
import ./access { AtRegister, ShopAccess }
import ./receipt { Receipt, TooMany }

// Units that came back, and the receipt that they were sold on, which may be another store's.
pub data Return { sold_at: Text, receipt: Text, units: Map<Text, Size> }

// A store, and a number that's unique within it.
type Key = (Text, Text)

// By store and day number. A proof can follow a range of numbers, but not one of dates.
data ReceiptIndexes { day: store.Index<(Text, Int)> }

ReceiptIndexes is store.Indexes<(Text, Text), Receipt> {
  fn add_keys(edit self, key: Key, receipt: Receipt) { @day.add((key.0, receipt.day.day_number())) }
}

pub type Ledger {
  // By store and receipt number.
  receipts: store.Table<(Text, Text), Receipt, store.InMemory, ReceiptIndexes> = store.Table(),
  // By the store that took the return, and its number there.
  returns: store.Table<(Text, Text), Return> = store.Table(),
}

pub Ledger is store.Tables

pub fn Ledger.new() -> Ledger { Ledger {} }

// A register that gets no reply sends the same thing again, and that changes nothing.
pub type Outcome = recorded | repeated

pub spec fn Ledger.sale(self, shop: Text, id: Text) -> Receipt? { @receipts.row((shop, id)) }

// Nothing has changed since `before`, but for new receipts on which nothing has been returned.
pub spec fn Ledger.only_adds_sales(self, before: Ledger) -> Bool {
  identical(@returns, before.returns)
    and @receipts.has_same_origin(before.receipts)
    and every key: Key {
      if before.receipts.row(key) is some(earlier) {
        @receipts.row(key) == earlier
      } else if @receipts.row(key) is some(added) {
        every item in added.items { item.returned == 0 }
      }
    }
}

pub fn Ledger.record_sale(
  edit self,
  register: AtRegister,
  id: Str,
  take receipt: Receipt,
) -> Outcome {
  // A new id is always accepted, and its receipt is saved under the register's store.
  claim if (old self).sale(register.shop, id) is none {
    succeeds and result is :recorded and @sale(register.shop, id) == old receipt
  }

  // The same sale again changes nothing, and another sale with that id is refused.
  claim if (old self).sale(register.shop, id) is some(earlier) {
    identical(self, old self)
      and if earlier.is_same_sale(old receipt) { succeeds and result is :repeated } else { fails }
  }

  claim identical(@returns, old @returns)
  claim identical(self, old self) or @receipts.differs_only_at(old @receipts, (register.shop, id))

  if @receipts.get((register.shop, id)) is some(earlier) {
    if earlier.is_same_sale(receipt) { return :repeated }
    fail error.conflict("another receipt has this id", code: "id_reused")
  }

  @receipts.insert((register.shop, id), receipt)
  :recorded
}

pub fn Ledger.record_return(
  edit self,
  register: AtRegister,
  id: Str,
  take returned: Return,
) -> Outcome {
  // A new return is accepted just if its receipt has that much left.
  claim if (old @returns).row((register.shop, id)) is none {
    succeeds
      == ((old self).sale((old returned).sold_at, (old returned).receipt) is some(sale)
        and sale.has_left((old returned).units))
  }

  claim if succeeds and (old @returns).row((register.shop, id)) is none {
    result is :recorded and identical(@returns.row((register.shop, id)), some(old returned))
  }

  // The same return again changes nothing, and another return with that id is refused.
  claim if (old @returns).row((register.shop, id)) is some(earlier) {
    identical(self, old self)
      and if earlier == old returned { succeeds and result is :repeated } else { fails }
  }

  if @returns.get((register.shop, id)) is some(earlier) {
    if earlier == returned { return :repeated }
    fail error.conflict("another return has this id", code: "id_reused")
  }

  key = (returned.sold_at, returned.receipt)
  var receipt =
    @receipts.get(key) else fail error.new(404, "no such receipt", code: "unknown_receipt")
  receipt.take_back(returned.units) catch TooMany(_) {
    fail error.conflict("that's more than is left on the receipt", code: "too_many_returned")
  }

  @receipts.put(key, receipt)
  @returns.insert((register.shop, id), returned)
  :recorded
}

pub fn Ledger.receipt(self, permit: ShopAccess, id: Str) -> Receipt? {
  @receipts.get((permit.shop, id))
}

// The store's receipts from the `first` day through the `last`, each once, in order of id.
pub spec fn Ledger.sold(self, shop: Text, first: time.Date, last: time.Date) -> [Receipt] {
  @rows_sold(shop, first.day_number(), last.day_number()).map(row => row.1)
}

spec fn Ledger.rows_sold(self, shop: Text, first: Int, last: Int) -> [(Key, Receipt)] {
  @receipts.entries().filter(row => row.0.0 == shop and first <= row.1.day.day_number() <= last)
}

// Finds those through the index.
pub fn Ledger.receipts_between(
  self,
  permit: ShopAccess,
  first: time.Date,
  last: time.Date,
) -> List<Receipt> {
  claim result == @sold(permit.shop, first, last)

  // The store's claims don't say that a walk of an index gives each row once, or in what order.
  keys = in_order(@keys_between(permit.shop, first.day_number(), last.day_number()))
  proof has_rows_sold(self, keys, permit.shop, first.day_number(), last.day_number())
  keys.map(key => @receipts.get(key) else panic("the index has only saved receipts"))
}

spec fn Ledger.is_sold(self, key: Key, shop: Text, first: Int, last: Int) -> Bool {
  @receipts.row(key) is some(receipt)
    and first <= receipt.day.day_number() <= last
    and key.0 == shop
}

fn Ledger.keys_between(self, shop: Text, first: Int, last: Int) -> List<Key> {
  claim every key in result { @is_sold(key, shop, first, last) }
  claim every id: Text {
    if @is_sold((shop, id), shop, first, last) { result.has((shop, id)) }
  }

  @receipts.all_by(it => it.day).from((shop, first)).through((shop, last)).keys()
}

fn in_order(take keys: List<Key>) -> List<Key> {
  claim result.strictly_sorted((a, b) => a < b)
  claim every key: Key { result.has(key) == (old keys).has(key) }

  keys.sort()
  keys.dedup()
  keys
}

proof fn has_rows_sold(ledger: Ledger, keys: [Key], shop: Text, first: Int, last: Int) {
  require every key: Key { keys.has(key) == ledger.is_sold(key, shop, first, last) }
  require keys.strictly_sorted((a, b) => a < b)

  claim keys == ledger.rows_sold(shop, first, last).map(row => row.0)

  rows = ledger.rows_sold(shop, first, last)
  listed = rows.map(row => row.0)
  prove ledger.receipts.entries().strictly_sorted((a, b) => a.0 < b.0)
  same_members_sorted(keys, listed, (a, b) => a < b)
}

pub spec fn Ledger.has_same_receipts(self, other: Ledger, shop: Text) -> Bool {
  every id: Text { identical(@sale(shop, id), other.sale(shop, id)) }
}

// What a store sold depends on its own rows alone.
pub proof fn sold_is_own(
  one: Ledger,
  other: Ledger,
  shop: Text,
  first: time.Date,
  last: time.Date,
) {
  require one.has_same_receipts(other, shop)

  claim identical(one.sold(shop, first, last), other.sold(shop, first, last))

  ones = one.rows_sold(shop, first.day_number(), last.day_number())
  others = other.rows_sold(shop, first.day_number(), last.day_number())
  prove one.receipts.entries().strictly_sorted((a, b) => a.0 < b.0)
  prove other.receipts.entries().strictly_sorted((a, b) => a.0 < b.0)
  prove every row in ones { others.has(row) }

  prove every row in others { ones.has(row) } by {
    prove identical(one.sale(shop, row.0.1), other.sale(shop, row.0.1))
  }

  same_members_sorted(ones, others, (a, b) => a.0 < b.0)
}

// Whether every receipt of `before` is still here, with the sale that it first recorded.
pub fn Ledger.keeps_sales(self, before: Ledger) -> Bool {
  @receipts.all_changes(before.receipts, (_, earlier, later) => match (earlier, later) {
    (none, _) => true
    (some(_), none) => false
    (some(first), some(now)) => first.is_same_sale(now)
  })
}

// Whether every return of `before` is still here, unchanged.
pub fn Ledger.keeps_returns(self, before: Ledger) -> Bool {
  @returns.all_old_rows(before.returns, _ => false)
}

// Whether each receipt's returned units have moved by just those of the returns that were saved for
// it since `before`. Either table can break that, so it looks at the changes to both.
pub fn Ledger.matches_returns(self, before: Ledger) -> Bool {
  @receipts.all_changes(before.receipts, (key, _, _) => @has_followed_returns(before, key))
    and @returns.all_changes(before.returns, (_, _, later) => {
      returned = later else return true
      key = (returned.sold_at, returned.receipt)
      receipt = @receipts.get(key) else return false
      returned.units.all((product, _) => receipt.items.any(item => item.product == product))
        and @has_followed_returns(before, key)
    })
}

fn Ledger.has_followed_returns(self, before: Ledger, key: Key) -> Bool {
  receipt = @receipts.get(key) else return true
  earlier = before.receipts.get(key)
  for at, item in receipt.items {
    was_returned = earlier?.items.get(at)?.returned else 0
    came_back =
      @returns.total_change(before.returns, returned => returned.units_of(key, item.product))
    if came_back != item.returned - was_returned { return false }
  }

  true
}

fn Return.units_of(self, key: Key, product: Text) -> Size {
  if @sold_at == key.0 and @receipt == key.1 { @units.get(product) else 0 } else { 0 }
}

// Each receipt's returned units are the total of all the returns that name it. An item's `returned`
// is never over its `bought`, so nobody has been given back more than they bought.
pub spec fn Ledger.adds_up(self) -> Bool {
  every key: Key {
    every product: Text {
      @returns.sum(returned => returned.units_of(key, product))
        == if @receipts.row(key) is some(receipt) { receipt.units_returned(product) } else { 0 }
    }
  }
}
