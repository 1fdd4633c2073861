// The routes for receipts and returns.
import error
import json { Json }
import time
import server/http { Request, Response, SignedIn }
import server/verbs { Verbs }
import ./access
import ./codes { Code }
import ./ledger { Outcome, Return }
import ./receipt { Line, Receipt, units_by_product }
import ./state { database, State }

pub fn add_routes(edit router: http.Router<Text>) {
  router.read("GET /stores/:store/receipts/:id*", show)

  // Only a register's key opens these, and it says which store they're for.
  router.with(http.Options { caller_kinds: ["team_key"], max_body: 2_000_000 }, group => {
    group.write("POST /receipts", post_receipt)
    group.write("POST /receipts/batch", post_batch)
    group.write("POST /returns", post_return)
  })
}

type Lines = List<Line> where 1 <= it.size <= 500, "must have 1 to 500 lines"

data ReceiptForm is Json { id: Code, date: time.Date, items: Lines }
data Posted is Json { id: Text, outcome: Outcome }

fn posted(id: Str, outcome: Outcome) -> Response {
  http.json_of(if outcome is :recorded { 201 } else { 200 }, Posted { id, outcome })
}

fn post_receipt(caller: SignedIn<Text>, request: Request, form: ReceiptForm) -> Response {
  database.write(request, caller, (state, tx) => {
    register = access.register_for(tx, caller)
    posted(form.id, state.ledger.record_sale(register, form.id, Receipt(form.date, form.items)))
  })
}

type ReceiptForms = List<ReceiptForm> where it.size <= 1_000, "can have at most 1,000 receipts"

data Batch is Json { receipts: ReceiptForms }
data BatchPosted is Json { recorded: Int, repeated: Int }

// For a register that was offline, or to load a store's history. If one receipt is refused, none
// is saved.
fn post_batch(caller: SignedIn<Text>, request: Request, batch: Batch) -> Response {
  database.write(request, caller, (state, tx) => {
    register = access.register_for(tx, caller)
    spec before = state.ledger
    var recorded = 0
    for at, form in batch.receipts {
      invariant state.ledger.only_adds_sales(before)

      outcome = state.ledger.record_sale(
        register,
        form.id,
        Receipt(form.date, form.items),
      ) catch e {
        fail error.with_field(e, "receipts[{at}].id")
      }

      if outcome is :recorded { recorded += 1 }
    }

    http.json_of(200, BatchPosted { recorded, repeated: batch.receipts.size - recorded })
  })
}

// `sold_at` is only needed for an item that was bought at another store.
data ReturnForm is Json { id: Code, receipt: Code, sold_at: Code?, items: Lines }

fn post_return(caller: SignedIn<Text>, request: Request, form: ReturnForm) -> Response {
  database.write(request, caller, (state, tx) => {
    register = access.register_for(tx, caller)
    returned = Return {
      sold_at: form.sold_at else register.shop,
      receipt: form.receipt,
      units: units_by_product(form.items),
    }

    posted(form.id, state.ledger.record_return(register, form.id, returned))
  })
}

data ItemReply { product: Text, bought: Int, returned: Int }
pub data ReceiptReply is Json { id: Text, date: time.Date, items: List<ItemReply> }

fn show(
  caller: SignedIn<Text>,
  request: Request,
  store: Code,
  id: http.WithSlashes,
) -> ReceiptReply {
  database.read(request, state => receipt_reply(state, caller, store, id.text))
}

// privacy.stet proves what this depends on, so keep the handler's logic here.
pub fn receipt_reply(state: State, caller: SignedIn<Text>, store: Str, id: Str) -> ReceiptReply {
  permit = access.viewer_for(state, caller).open_shop(state, store)
  receipt = error.found(state.ledger.receipt(permit, id))
  items = receipt.items.map(item => ItemReply {
    product: item.product,
    bought: item.bought,
    returned: item.returned,
  })

  ReceiptReply { id, date: receipt.day, items }
}
