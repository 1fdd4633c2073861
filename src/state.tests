// This breaks the first rule in `State.rules` on purpose, and ledger.tests breaks the others. The
// routes never do, so nothing else would notice if a rule were weakened.

import time

// Returns whether the rules let someone with this role make this edit.
fn is_allowed(role: Int, make_edit: fn(edit State)) -> Bool {
  before = State {}
  var after = copy before, tx = saved_state.fake_tx("ann", Moment.epoch(), role: role)
  make_edit(edit after)
  saved_state.run_rules(before, after, edit tx)
  tx.broken_rule is none
}

test "only head office changes the chain's setup" {
  role = each(0, access.head_office_role)
  day = time.date(Moment.epoch())
  changed = each("shops", "roles", "families", "promotions")
  was_allowed = is_allowed(role, state => match changed {
    "shops" => state.shops.put("york", Shop { region: "north" })
    "roles" => state.roles.put("ann", :buyer)
    "families" => state.families.put("hay", Family { products: ["hay-1kg"] })
    else =>
      state.promotions.put("sale", Promotion { first_day: day, last_day: day, products: none })
  })

  expect was_allowed == (role == access.head_office_role)
}
