// This breaks the first two rules in `State.rules` on purpose, and ledger.tests breaks the others.
// The routes never do, so nothing else would notice if a rule were weakened.

import time

// Returns whether the rules let someone with this role make this edit.
fn is_allowed(role: Int, make_edit: fn(edit State)) -> Bool {
  before = State {}
  var after = copy before, tx = saved_state.fake_tx("ann", Moment.epoch(), role: role)
  make_edit(edit after)
  saved_state.run_rules(before, after, edit tx)
  tx.broken_rule is none
}

test "only head office changes the chain's setup" {
  role = each(0, access.head_office_role)
  day = time.date(Moment.epoch())
  changed = each("shops", "roles", "families", "promotions")
  was_allowed = is_allowed(role, state => match changed {
    "shops" => state.shops.put("york", Shop { region: "north" })
    "roles" => state.roles.put("ann", :buyer)
    "families" => state.families.put("hay", Family { products: ["hay-1kg"] })
    else =>
      state.promotions.put("sale", Promotion { first_day: day, last_day: day, products: none })
  })

  expect was_allowed == (role == access.head_office_role)
}

test "a promotion is saved with products, and not families" {
  (code, is_product) = each(("food", false), ("f1", true), ("hay", true), ("never-sold", true))
  day = time.date(Moment.epoch())
  was_allowed = is_allowed(access.head_office_role, state => {
    state.families.put("food", Family { products: ["f1", "hay"] })
    state.families.put("hay", Family { products: ["hay-1kg"] })
    state.promotions.put("sale", Promotion {
      first_day: day,
      last_day: day,
      products: ["f2", code],
    })
  })

  expect was_allowed == is_product
}
