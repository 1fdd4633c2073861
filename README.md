# Bought Together Counts

An HTTP service that finds the pairs and triples of products that a pet supply chain's customers buy
together, and says which of them popularity or a promotion explains. Registers post receipts and
returns, head office keeps the product families and promotion dates, store managers see their own
store, and buyers compare regions. SPEC.md is the brief, and NOTES.md has the rules and the open
questions.

## Run it

```sh
stet build
ADMIN_NAME=office ADMIN_PASSWORD='a long password' tmp/main
```

Those two settings make the first head office account. It listens on `HOST` and `PORT`
(127.0.0.1:8080), and keeps its data in the folder `DATA` (data). In another shell:

```sh
# send TOKEN METHOD PATH [JSON]
send() {
  curl -s -X "$2" "127.0.0.1:8080$3" -H "Authorization: Bearer $1" \
    ${4:+-H "Content-Type: application/json" -d "$4"}
}
field() { python3 -c "import json, sys; print(json.load(sys.stdin)['$1'])"; }

office=$(curl -s 127.0.0.1:8080/login -d 'name=office&password=a+long+password' | field token)
send "$office" PUT /stores/york '{"region":"north"}'
register=$(send "$office" POST /stores/york/registers '{"label":"front"}' | field key)

for n in 1 2 3 4 5; do
  send "$register" POST /receipts '{"id":"a'$n'","date":"2027-01-04",
    "items":[{"product":"lead","quantity":1},{"product":"collar","quantity":2}]}'
  send "$register" POST /receipts '{"id":"b'$n'","date":"2027-01-04",
    "items":[{"product":"hay","quantity":1}]}'
done
send "$office" GET /stores/york/pairings
```

The last reply says that a collar and a lead were on 5 of the 10 receipts, where chance gives 2.5:

```json
{"receipts":10,"min_count":5,"min_lift":1.50,"total":1,"pairings":[
  {"products":["collar","lead"],"verdict":"survives",
   "all_weeks":{"receipts":10,"together":5,"expected":2.50,"lift":2.00},
   "ordinary_weeks":{"receipts":10,"together":5,"expected":2.50,"lift":2.00}}]}
```

## Routes

Bodies are JSON, a `?` marks an optional field, and `items` is a list of `{product, quantity}`.

| Who | Route | Body |
|---|---|---|
| Anyone | `POST /login` | `name`, `password` |
| | `GET /healthz` | |
| A register | `POST /receipts` | `id`, `date`, `items` |
| | `POST /receipts/batch` | `receipts`, a list of those |
| | `POST /returns` | `id`, `receipt`, `items`, `sold_at?` (the store, if it's another) |
| Any person | `POST /logout` | |
| | `POST /password` | `password`, `new_password` |
| | `GET /stores`, `GET /families`, `GET /promotions` | |
| Its manager, buyers, head office | `GET /stores/:store/pairings` | |
| | `GET /stores/:store/receipts/:id` | |
| Buyers, head office | `GET /pairings`, for regions taken together | |
| | `GET /comparison`, for regions side by side | |
| Head office | `PUT /stores/:store` | `region` |
| | `GET`, `POST /stores/:store/registers`, `DELETE …/:id` | `label`, `password?` |
| | `GET`, `POST /people`, `DELETE /people/:id` | `name`, `password`, `role` (`head_office`, `buyer` or `manager`), `store?` |
| | `PUT`, `DELETE /families/:id` | `products` |
| | `PUT`, `DELETE /promotions/:id` | `first_day`, `last_day`, `products?` (storewide without it) |

## Reports

Each pairing has figures for `all_weeks`, and for `ordinary_weeks`, which leaves out its promotional
weeks. `lift` is `together` divided by `expected`, which is what chance would give. A pairing is
*frequent* if it's on `min_count` receipts, and *beats chance* if its lift reaches `min_lift`. Its
verdict is one of these, and a report lists them in this order:

| Verdict | Meaning |
|---|---|
| `survives` | It's frequent and beats chance in ordinary weeks. These belong on one shelf. |
| `inconclusive` | It beats chance, but too little is left in ordinary weeks to tell why. |
| `promotion` | It beats chance only with its promotional weeks in. |
| `popularity` | Its products sell well enough to meet about this often anyway. |
| `rare` | In a comparison: it's frequent in another region, but not in this one. |

| Query | Default |
|---|---|
| `from`, `to` (dates, both included) | every date |
| `region` (may be repeated; not for a store's report) | every region |
| `min_count` | one receipt in 10,000, and at least 5 |
| `min_lift` (above 1) | 1.5 |
| `size` (2 or 3), `product`, `verdict` | no filter |
| `offset`, `limit` (up to 1,000) | 0, 50 |

A report is mined when it's asked for. With a million receipts from 100 stores (slow/year.py), one
store's takes about 0.05 s and the chain's about 4 s. Under a run of such reports the server peaks
at about 1.5 GB.

## What's proved, and what isn't

Mining turns each receipt into a *basket*, which is its week and its products, with no quantities.

**Proved**
- Mining that finishes yields every frequent pair and triple of different families, and no others.
- The counts behind each verdict are exact, with each basket counted once, in all weeks and in
  ordinary ones. In both, a triple never outnumbers a pair inside it.
- Mining never yields a combination with two products of one of the families that it's given.
- A week runs from Monday to Sunday, and is promotional for a pairing just if a promotion covers one
  of its products in that week.
- A pairing survives just if it's frequent and beats chance in ordinary weeks. One that was only
  bought in promotional weeks, or no more often than chance, never does.
- A return takes back all of its units or none, and is refused just if it's for more than is left on
  the receipt. A receipt keeps just the products that aren't fully returned.
- The access check never lets a manager open another store, or a region.

**Checked on every write:** only head office changes the stores, roles, families and promotions, and
no sale or return is ever removed or rewritten.

**Only tested**
- What feeds mining: finding a report's receipts, families and promotions, and making baskets of the
  kept products. What follows it: telling the other four verdicts apart, rounding, ranking, filters
  and paging. test/model.py compares whole reports with a slow model.
- That mining gives up only when too many combinations are frequent.
- That a receipt or a return that's sent twice, even at the same time, is recorded once, and that a
  return reaches its own receipt.
- That what was accepted outlasts a crash, a power loss or a failed write.
- That each route makes the right access check.
