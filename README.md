# Bought Together Counts

An HTTP service that finds the pairs and triples of products that a pet supply chain's customers buy
together, and says which of them popularity or a promotion explains. Registers post receipts and
returns, head office keeps the product families and promotion dates, store managers see their own
store, and buyers compare regions. SPEC.md is the brief, and NOTES.md has the rules and any open
question.

## Run it

```sh
stet build
ADMIN_NAME=office ADMIN_PASSWORD='a long password' tmp/main
```

Those two settings make the first head office account. It listens on `HOST` and `PORT`
(127.0.0.1:8080), and keeps its data in the folder `DATA` (data). In another shell:

```sh
# send TOKEN METHOD PATH [JSON]
send() {
  curl -s -X "$2" "127.0.0.1:8080$3" -H "Authorization: Bearer $1" \
    ${4:+-H "Content-Type: application/json" -d "$4"}
}
field() { python3 -c "import json, sys; print(json.load(sys.stdin)['$1'])"; }

office=$(curl -s 127.0.0.1:8080/login -d 'name=office&password=a+long+password' | field token)
send "$office" PUT /stores/york '{"region":"north"}'
register=$(send "$office" POST /stores/york/registers '{"label":"front"}' | field key)

for n in 1 2 3 4 5; do
  send "$register" POST /receipts '{"id":"a'$n'","date":"2027-01-04",
    "items":[{"product":"lead","quantity":1},{"product":"collar","quantity":2}]}'
  send "$register" POST /receipts '{"id":"b'$n'","date":"2027-01-04",
    "items":[{"product":"hay","quantity":1}]}'
done
send "$office" GET /stores/york/pairings
```

The last reply says that a collar and a lead were on 5 of the 10 receipts, where chance gives 2.5:

```json
{"receipts":10,"min_count":5,"min_lift":1.50,"total":1,"pairings":[
  {"products":["collar","lead"],"verdict":"survives",
   "all_weeks":{"receipts":10,"together":5,"expected":2.50,"lift":2.00},
   "ordinary_weeks":{"receipts":10,"together":5,"expected":2.50,"lift":2.00}}]}
```

Sizes and flavors can split a real pairing into pieces too small to be listed, so a report can also
count whole families:

```sh
send "$office" PUT /families/leads '{"products":["lead","long-lead"]}'
send "$office" GET '/stores/york/pairings?by=family'
```

```json
{"receipts":10,"min_count":5,"min_lift":1.50,"min_margin":3,"total":1,"pairings":[
  {"families":["leads"],"products":["collar"],"verdict":"tentative",
   "all_weeks":{"receipts":10,"together":5,"expected":2.50,"lift":2.00},
   "ordinary_weeks":{"receipts":10,"together":5,"expected":2.50,"lift":2.00}}]}
```

`tentative` tells a buyer that the pairing looks good, but on so few receipts that it could be luck.
Don't move a shelf for it yet. Look at more weeks or more stores first.

To see which families one product goes with, when the rest of its family would drown it, name it as
`separate`. Add `product` to list only its own pairings:

```sh
send "$office" PUT /families/collars '{"products":["collar","wide-collar"]}'
send "$office" GET '/stores/york/pairings?by=family&separate=lead&product=lead'
```

The pairing now has `"families":["collars"]` and `"products":["lead"]`.

## Routes

Bodies are JSON, a `?` marks an optional field, and `items` is a list of `{product, quantity}`.

| Who | Route | Body |
|---|---|---|
| Anyone | `POST /login` | `name`, `password` |
| | `GET /healthz` | |
| A register | `POST /receipts` | `id`, `date`, `items` |
| | `POST /receipts/batch` | `receipts`, a list of those |
| | `POST /returns` | `id`, `receipt`, `items`, `sold_at?` (the store, if it's another) |
| Any person | `POST /logout` | |
| | `POST /password` | `password`, `new_password` |
| | `GET /stores`, `GET /families`, `GET /promotions` | |
| Its manager, buyers, head office | `GET /stores/:store/pairings` | |
| | `GET /stores/:store/receipts/:id` | |
| Buyers, head office | `GET /pairings`, for regions taken together | |
| | `GET /comparison`, for regions side by side | |
| Head office | `PUT /stores/:store` | `region` |
| | `GET`, `POST /stores/:store/registers` | `label`, `password?` |
| | `GET`, `POST /people` | `name`, `password`, `role` (`head_office`, `buyer` or `manager`), `store?`, `your_password?` |
| | `DELETE /stores/:store/registers/:id`, `DELETE /people/:id` | `your_password?`, or no body |
| | `PUT`, `DELETE /families/:id` | `products` |
| | `PUT`, `DELETE /promotions/:id` | `first_day`, `last_day`, `products?` (storewide without it) |

Over ten minutes after logging in, head office has to send its own password to make a register's key
(as `password`), or to revoke one or add or remove a person (as `your_password`). Without it, the
reply is 403 `bad_password`. A store has at most 100 register keys, and the next gets 409
`too_many_keys`.

A register's key is trusted with returns against any store's receipts, and a return can't be undone.
So revoke a key as soon as it may have leaked.

A promotion lists products, and gets 400 if it lists a family's id. So a product that shares a
family's id has to be in a family before it can be promoted. Any other code is accepted, since it may
not be on sale yet. Check your spelling: a mistyped product removes no week.

## Reports

Each pairing has figures for `all_weeks`, and for `ordinary_weeks`, which leaves out its promotional
weeks. `lift` is `together` divided by `expected`, which is what chance would give. A pairing is
*frequent* if it's on `min_count` receipts, and *beats chance* if its lift reaches `min_lift`. Its
verdict is one of these, and a report lists them in this order:

| Verdict | Meaning |
|---|---|
| `survives` | It's frequent and beats chance in ordinary weeks, by any margin that's asked for. These belong on one shelf. |
| `tentative` | It would survive, but lacks the margin, so it may be a fluke. |
| `inconclusive` | It beats chance, but too little is left in ordinary weeks to tell why. Either it beats chance in those too but isn't frequent, or one of its products is on none of their receipts, as at a launch. |
| `promotion` | It beats chance only with its promotional weeks in, though each of its products is sold in ordinary ones. |
| `popularity` | Its products sell well enough to meet about this often anyway. |
| `rare` | In a comparison: it's frequent in another region, but not in this one. |

**How chance is worked out.** What chance gives a pair is a sum, with one part for each store, week
(Monday to Sunday) and class of size, so products don't survive just for selling in the same stores
or season, or to customers who buy a lot. A part is the receipts there that have one product, times
those that have the other, divided by all the receipts there, rounded down to nine decimal places.
Only receipts that the report counts come into it, so `from` and `to` can cut a week short. A triple
has such a sum for each of its three splits into one product and the other two, and gets the largest.
`ordinary_weeks` leaves out the parts for the pairing's promotional weeks.

**A receipt's size** is the number of different products that it still has after returns. It's small
with 1 to 4, medium with 5 to 9, and large with 10 or more. Sizes within one class aren't told apart,
so unrelated products can still survive if they share receipts of 50 where most large ones have 10.

**The margin.** Luck alone moves a count by about its square root, and `min_margin` is how many of
those a pairing has to be above chance. So it's `tentative` unless, in its ordinary weeks,
(`together` − `expected`)² is at least `min_margin`² × `together`. With a margin of 3, a lift of 2
needs 36 receipts. A reply shows `min_margin` unless it's 0.

**By family,** read *members* for products in all of the above but a receipt's size, which always
counts products. A member is a saved family, which a pairing shows in `families`, or a product that's
in none. A receipt has a family while it keeps any product of it, and a family is on promotion when
any product that it lists is. `product` then keeps the pairings that have that product's family, or
the product itself if it has none. `family` keeps those that have the family or, by product, one of
its products.

**With `separate`,** that one product is a member by itself, with its own promotional weeks, and is
shown in `products`. Its family goes by the other products that it lists, both on receipts and in
promotions, and the two are never paired with each other. `product` with that code keeps the pairings
that have the product itself, and `family` with its family's keeps those that have either.

| Query | Default |
|---|---|
| `by` (`product` or `family`) | `product` |
| `separate` (one product, and only with `by=family`) | none |
| `from`, `to` (dates, both included) | every date |
| `region` (may be repeated; not for a store's report) | every region |
| `min_count` | one receipt in 10,000, and at least 5 |
| `min_lift` (above 1) | 1.5 |
| `min_margin` (0 to 10) | 3 by family, and 0 by product |
| `size` (2 or 3), `product`, `family`, `verdict` | no filter |
| `offset`, `limit` (up to 1,000) | 0, 50 |

Any other name gets 400, and is shown in the reply's `field`. So does `region` in a store's report.

A report is mined when it's asked for. With a million receipts from 100 stores (slow/year.py), one
store's takes under 0.1 s, a comparison 3 s and the chain's 7 s, or 13 s with `min_count=20`. By
family, a comparison and the chain's take 4 s and 7 s with 2,000 families, or 9 s and 20 s with 100
large ones, with or without `separate`. A slower machine may take twice that. Under a run of such
reports the server peaks at about 1.9 GB. Time and memory grow with the number of stores, weeks and
classes of size in which each frequent member and pair is sold. With 100 large families, a report by
family on three million receipts runs out of memory (507), and needs `from`.

## What's proved, and what isn't

The proofs cover the answers that are given, so they don't rule out a request that crashes, or runs
out of time or memory. They take the server library's word for how its tables work.

**Proved of each report that's made,** by product or by family, with or without `separate`
(src/report_claims.stet says it exactly). The pairings that it shows follow these rules. That it
shows the right ones, with none missing, is only tested.
- It's drawn from just the saved receipts of its store or regions, in the dates asked for, each
  once. A region has just the stores that are in it now.
- Each count is exact. A receipt counts once if it still has all of the members, whatever its
  quantities and however many of a family's products it has. One that's all returned doesn't count
  at all.
- A pairing's ordinary weeks leave out just those, Monday to Sunday, in which a saved promotion
  covers one of its products, or a product that one of its families lists.
- A separate product's receipts and promotions count toward it alone, and not toward its family.
- A triple never outnumbers a pair inside it, in all weeks or in ordinary ones.
- No pairing has two products of a family that head office saved, and none is listed twice. Each is
  frequent, and in a comparison that means in at least one region.
- By family, `families` has only saved families, and `products` only products that are in none, or
  the separate one. No product is paired with its own family, even that one. Both lists are sorted.
- What chance gives is just the sum described above, in all weeks and in ordinary ones, with each
  receipt in the class of its size after returns. `expected` and `lift` come from it, and are rounded
  as NOTES.md says.
- Each verdict is the one that its receipts call for, by the table above, with the thresholds that
  were asked for or the default `min_count` and `min_margin`. With a margin of 0, none is `tentative`.
- Nothing survives, even tentatively, that was only bought in promotional weeks. Nor does a pair
  whose members meet, in each store, ordinary week and class of size, no more often than chance gives
  there. The same goes for a triple, if one of its members never meets the other two more often than
  that.
- Before filters and paging, every frequent pair and triple is found, unless two of its members are
  of one family.

This doesn't prove that the products of a surviving pairing are related, since the sum for chance
allows for nothing but the store, the week and the class of size.

**Proved of the saved data, for every route.** All but the last are also checked at every write.
- Only head office changes the stores, families, promotions, and managers' and buyers' roles.
- No promotion is added or changed to list a saved family's id, unless a family then lists a product
  with that code.
- No sale or return is ever removed or rewritten.
- A receipt's returned units change only when a return is saved for it, and by just that much.
- So they're always the total of that receipt's returns, if only this service has written the data.

**Proved of recording a sale or a return**
- A receipt has just the products of its lines, each once, with their quantities added up.
- A valid receipt with a new id is accepted. A new return is accepted if that much is left on its
  receipt, and refused otherwise. It takes back all of its units or none.
- The same receipt or return again changes nothing, and a different one with its id is refused.

**Proved of access**
- The access check lets a manager open their own store, and no other store or region. It lets buyers
  and head office open any that exists.
- No other store's receipts make any difference to what a manager gets from the three report routes
  or the receipt route, be it a count, the default `min_count` or a refusal (src/privacy.stet). The
  compiler checks that no other route calls the ledger's two readers. This says nothing of timing:
  all reports share one queue, so a manager can wait, or get 429, while two other people's are
  mined. Nor does it cover a manager who has a register's key: by posting returns, they can learn
  what's on another store's receipts.
- A route adds or removes a person, or revokes a register's key, only after the server library has
  confirmed a caller, with a grace of at most ten minutes. Keys are made with no longer a grace. That
  the library is given the request's own caller and password, and refuses as it should, is only
  tested.

**Checked as it runs:** a product is in at most one family. The database refuses a write that would
break that, and a report tests it again, since the proof about families rests on it.

**Only tested**
- Signing in, reading a request, passing its values to the proved code, and writing the JSON.
  test/model.py compares whole reports with a slow model.
- Which pairings a report shows: what its filters keep (such as `product` and `family` with
  `separate`), its order, its `total` and its pages. Also that a `family` that isn't saved is refused.
- That a register's key posts for its own store, and that only head office makes a key or another
  head office account.
- That a valid report is made at all, and that mining gives up only when too much is frequent. A long
  one gets its whole two minutes (slow/time_limit.py), and one on receipts dated in 100,000
  different weeks is still made.
- That one person's reports don't hold up another's, and that a report isn't made for a session that
  ended while it waited.
- That requests sent at the same time act one after another, that a batch is saved whole or not at
  all, and that what was accepted outlasts a crash, a power loss or a failed write.
- That a session over ten minutes old can't add or remove a person or a register's key without its
  owner's password.
- That a promotion of a family gets its 400, and that any other code is accepted.
- That each report takes its own options, and refuses any other name.
- That each route lets in just the right callers, and that a manager learns nothing of another
  store's receipts from the other routes.
