// The stored data, and the rules that every change to it has to pass.
import server/saved_state { Tx }
import server/store
import ./access
import ./calendar { Promotion }
import ./codes { Code }
import ./ledger { Ledger }

// A store of the chain. It's called a shop in the code, where `store` is the database.
pub data Shop { region: Code }

// A manager has the code of their store.
pub type Role = head_office | buyer | manager(Code)

pub data Family { products: List<Code> }

pub spec fn Family.lists(self, product: Text) -> Bool {
  any code in @products { code == product }
}

pub data FamilyIndexes { product: store.Index<Text> }

pub FamilyIndexes is store.Indexes<Text, Family> {
  // No product is in two families.
  fn add_keys(edit self, _id: Text, family: Family) {
    claim every code: Text {
      @product.has(code) == ((old self).product.has(code) or family.lists(code))
    }

    for product in family.products { @product.add_unique(product) }
  }
}

pub type Families = store.Table<Text, Family, store.InMemory, FamilyIndexes>

pub type State {
  pub shops: store.Table<Text, Shop> = store.Table(),
  // By member. Head office has no rows here, since its role is the server library's.
  pub roles: store.Table<Text, Role> = store.Table(),
  pub families: Families = store.Table(),
  pub promotions: store.Table<Text, Promotion> = store.Table(),
  pub ledger: Ledger = Ledger.new(),
}

pub State is store.Tables

// Whether this is a family's id, and no family lists a product with the same code.
pub fn State.names_only_a_family(self, code: Text) -> Bool {
  claim result
    == (@families.row(code) is not none and every id: Text {
      if @families.row(id) is some(family) { not family.lists(code) }
    })

  @families.has(code) and @families.count_by(it => it.product, code) == 0
}

pub const database = saved_state.Database<State>.new()

pub State is saved_state.Stored {
  keeps_members = true

  // Each is proved for every route, and also tested at every write.
  fn rules(before: State, after: State, edit tx: Tx) {
    // A new table won't compile until it's listed here.
    State { shops, roles, families, promotions, ledger } = after

    is_untouched = shops.all_changes(before.shops, (_, _, _) => false)
      and roles.all_changes(before.roles, (_, _, _) => false)
      and families.all_changes(before.families, (_, _, _) => false)
      and promotions.all_changes(before.promotions, (_, _, _) => false)
    kept_setup = tx.keeps_rule(
      "only head office changes the chain's setup",
      is_untouched or tx.role >= access.head_office_role,
    )
    proved require kept_setup

    // It doesn't look at changes to families, since a later one may take any id.
    kept_promotions = tx.keeps_rule(
      "a promotion is saved with products, and not families",
      promotions.all_changes(before.promotions, (_, _, later) => {
        listed = later?.products else return true
        not listed.any(code => after.names_only_a_family(code))
      }),
    )
    proved require kept_promotions

    kept_sales =
      tx.keeps_rule("a sale is never removed or rewritten", ledger.keeps_sales(before.ledger))
    proved require kept_sales

    kept_returns =
      tx.keeps_rule("a return is never removed or rewritten", ledger.keeps_returns(before.ledger))
    proved require kept_returns

    kept_units = tx.keeps_rule(
      "a receipt's returned units are those of its saved returns",
      ledger.matches_returns(before.ledger),
    )
    proved require kept_units

    // This one is never run. The last rule stands in for it, on the rows that a change edits.
    if not tx.skips_proof {
      proved require if before.ledger.adds_up() { ledger.adds_up() }
    }
  }
}

pub proof fn new_state_adds_up() { claim State {}.ledger.adds_up() }
