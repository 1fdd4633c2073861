// Proves that what a manager is told doesn't depend on any other store's receipts, or on the table
// of returns. Nothing calls this code, and main.stet imports it so that it's proved.
//
// There's a proof for each route that reads the ledger for a person. Add one for each new route.
import error
import server/http { SignedIn }
import ./access
import ./ledger { Ledger }
import ./reports/gathering
import ./reports/query { Question, Regions }
import ./sales
import ./state { State }

type Outcome<T> = replied(T) | refused(error.Error)

inline fn outcome<T>(state: State, reply: fn(State) -> T fails error.Error) -> Outcome<T> {
  :replied(reply(state) catch refusal { return :refused(refusal) })
}

// This doesn't call `viewer_for`, or a mistake there would change the rule along with the code.
fn store_managed_by(state: State, caller: SignedIn<Text>) -> Text? {
  if caller.role >= access.head_office_role { return none }
  some(:manager(own)) = state.roles.get(caller.id) else return none
  own
}

// Puts any `other` ledger in place of the real one. If it has the same receipts for a manager's own
// store, they have to get the very same reply or refusal.
inline fn is_private<T>(
  state: State,
  other: Ledger,
  caller: SignedIn<Text>,
  reply: fn(State) -> T fails error.Error,
) -> ProofOnly<Bool> fails nothing {
  own = store_managed_by(state, caller) else return proof_only(true)
  before = outcome(state, reply)
  var changed = copy state

  // allow(lost-edit): the copy is only for asking again.
  changed.ledger = copy other
  after = outcome(changed, reply)
  proof_only(if state.ledger.has_same_receipts(other, own) { identical(before, after) })
}

pub fn receipt_is_private(
  state: State,
  other: Ledger,
  caller: SignedIn<Text>,
  store: Str,
  id: Str,
) -> ProofOnly<Bool> fails nothing {
  claim result

  is_private(state, other, caller, now => sales.receipt_reply(now, caller, store, id))
}

pub fn shop_report_is_private(
  state: State,
  other: Ledger,
  caller: SignedIn<Text>,
  store: Str,
  question: Question,
) -> ProofOnly<Bool> fails nothing {
  claim result

  proof {
    if state.ledger.has_same_receipts(other, store) {
      ledger.sold_is_own(state.ledger, other, store, question.from, question.to)
    }
  }

  is_private(state, other, caller, now => gathering.shop_report(now, caller, store, question))
}

pub fn chain_report_is_private(
  state: State,
  other: Ledger,
  caller: SignedIn<Text>,
  wanted: Regions,
  question: Question,
) -> ProofOnly<Bool> fails nothing {
  claim result

  is_private(state, other, caller, now => gathering.chain_report(now, caller, wanted, question))
}

pub fn comparison_is_private(
  state: State,
  other: Ledger,
  caller: SignedIn<Text>,
  wanted: Regions,
  question: Question,
) -> ProofOnly<Bool> fails nothing {
  claim result

  is_private(
    state,
    other,
    caller,
    now => gathering.region_comparison(now, caller, wanted, question),
  )
}
