# Bought Together Counts

This HTTP service helps a pet supply chain decide what belongs on the same shelf. It finds the pairs
and triples of products that customers buy together, and says which of them are explained by
popularity or by a promotion.

Registers post receipts and returns, and head office keeps the product families and the promotion
dates. Store managers see their own store's results, and buyers compare regions. SPEC.md is the
brief, and NOTES.md has the rules that must always hold and the finer points that aren't given here.

## Run it

Build the server and start it. The two settings make the first head office account.

```sh
stet build
ADMIN_NAME=office ADMIN_PASSWORD='a long password' tmp/main
```

It listens on `HOST` and `PORT` (127.0.0.1:8080), and keeps its data in the folder `DATA` (data).
In another shell, with bash, curl and Python 3, open a store, post ten receipts and ask for a report:

```sh
# send TOKEN METHOD PATH [JSON]
send() {
  curl -s -w '\n' -X "$2" "127.0.0.1:8080$3" -H "Authorization: Bearer $1" \
    ${4:+-H "Content-Type: application/json" -d "$4"}
}
field() { python3 -c "import json, sys; print(json.load(sys.stdin)['$1'])"; }

office=$(curl -s 127.0.0.1:8080/login -d 'name=office&password=a+long+password' | field token)
send "$office" PUT /stores/york '{"region":"north"}'
register=$(send "$office" POST /stores/york/registers '{"label":"front"}' | field key)

for n in 1 2 3 4 5; do
  send "$register" POST /receipts '{"id":"a'$n'","date":"2027-01-04",
    "items":[{"product":"lead","quantity":1},{"product":"collar","quantity":2}]}'
  send "$register" POST /receipts '{"id":"b'$n'","date":"2027-01-04",
    "items":[{"product":"hay","quantity":1}]}'
done
send "$office" GET /stores/york/pairings
```

The last reply says that a collar and a lead were on 5 of the 10 receipts, where chance gives 2.5.
No promotion explains that, so the pairing `survives`:

```json
{"receipts":10,"min_count":5,"min_lift":1.50,"total":1,"pairings":[
  {"products":["collar","lead"],"verdict":"survives",
   "all_weeks":{"receipts":10,"together":5,"expected":2.50,"lift":2.00},
   "ordinary_weeks":{"receipts":10,"together":5,"expected":2.50,"lift":2.00}}]}
```

Sizes and flavors can split a real pairing into pieces too small to be listed, so a report can also
count whole families:

```sh
send "$office" PUT /families/leads '{"products":["lead","long-lead"]}'
send "$office" GET '/stores/york/pairings?by=family'
```

```json
{"receipts":10,"min_count":5,"min_lift":1.50,"min_margin":3,"total":1,"pairings":[
  {"families":["leads"],"products":["collar"],"verdict":"tentative",
   "all_weeks":{"receipts":10,"together":5,"expected":2.50,"lift":2.00},
   "ordinary_weeks":{"receipts":10,"together":5,"expected":2.50,"lift":2.00}}]}
```

`tentative` tells a buyer that the pairing looks good, but on so few receipts that it could be luck.
Don't move a shelf for it yet. Look at more weeks or more stores first.

To see which families one product goes with, when the rest of its family would drown it, name it as
`separate`. Add `product` to list only its own pairings:

```sh
send "$office" PUT /families/collars '{"products":["collar","wide-collar"]}'
send "$office" GET '/stores/york/pairings?by=family&separate=lead&product=lead'
```

The pairing now has `"families":["collars"]` and `"products":["lead"]`.

## Routes

Bodies are JSON, a `?` marks an optional field, and `items` is a list of `{product, quantity}`.

| Who | Route | Body |
|---|---|---|
| Anyone | `POST /login` | `name`, `password` |
| | `GET /healthz` | |
| A register | `POST /receipts` | `id`, `date`, `items` |
| | `POST /receipts/batch` | `receipts`, a list of those |
| | `POST /returns` | `id`, `receipt`, `items`, `sold_at?` (the store, if it's another) |
| Any person | `POST /logout` | |
| | `POST /password` | `password`, `new_password` |
| | `GET /stores`, `GET /families`, `GET /promotions` | |
| Its manager, buyers, head office | `GET /stores/:store/pairings` | |
| | `GET /stores/:store/receipts/:id` | |
| Buyers, head office | `GET /pairings`, for regions taken together | |
| | `GET /comparison`, for regions side by side | |
| Head office | `PUT /stores/:store` | `region` |
| | `GET`, `POST /stores/:store/registers` | `label`, `password?` |
| | `GET`, `POST /people` | `name`, `password`, `role` (`head_office`, `buyer` or `manager`), `store?`, `your_password?` |
| | `DELETE /stores/:store/registers/:id`, `DELETE /people/:id` | `your_password?`, or no body |
| | `PUT`, `DELETE /families/:id` | `products` |
| | `PUT`, `DELETE /promotions/:id` | `first_day`, `last_day`, `products?` (storewide without it) |

**Passwords.** Over ten minutes after logging in, head office has to send its own password to make a
register's key (as `password`), or to revoke one or add or remove a person (as `your_password`).
Without it, the reply is 403 `bad_password`, ahead of any 404 or 409. A removal's body has to be valid
if it's sent. Since these four requests may hold a password, their replies aren't kept, and a repeat
with the same `Idempotency-Key` gets 409 `already_done`.

**Registers' keys.** An item may go back to any store, so a key is trusted with returns against any
store's receipts, and the reply tells it whether a receipt has the product. A return can't be undone.
So revoke a key as soon as it may have leaked.

**Promotions.** A promotion lists products, and not families. It gets 400, with `products` in `field`,
if one of its codes is the id of a family that's saved at that moment and no family lists a product
with that code. The message names the first such code. A later family may take any id, so a promotion
that was saved may be refused when it's sent again. Any other code is accepted, since it may not be on
sale yet. So check your spelling, because a mistyped product removes no week.

## Reports

A report lists *pairings*, and each is a pair or a triple of *members*. The query says what those are:

- **By product,** which is the default, each product is a member.
- **By family,** each saved family is a member, and so is each product that's in none. A pairing shows
  the first kind in `families` and the second in `products`. A receipt has a family while it keeps any
  product of it, and a family is on promotion when any product that it lists is, sold or not.
- **By family with `separate`,** that one product is a member by itself too. Its family goes by the
  other products that it lists, both on receipts and in promotions.

A pairing has figures for `all_weeks`, and for `ordinary_weeks`, which leaves out its *promotional
weeks*. Those are the weeks, Monday to Sunday, in which any of its members was on promotion for at
least a day. A promotion applies in every store, and a storewide one covers every member.

| Figure | Meaning |
|---|---|
| `receipts` | This many receipts were counted. |
| `together` | This many of them have all of the members. |
| `expected` | This many would have them by chance, to the nearest hundredth. |
| `lift` | This is `together` divided by what chance gives, rounded down. It's null if chance gives nothing. |

A pairing is *frequent* if it's on `min_count` receipts, and *beats chance* if its lift reaches
`min_lift`. Its verdict is one of these, and a report lists them in this order:

| Verdict | Meaning |
|---|---|
| `survives` | It's frequent and beats chance in ordinary weeks, by any margin that's asked for. That's enough even if a promotion hides it in all weeks. These belong on one shelf. |
| `tentative` | It would survive, but lacks the margin, so it may be a fluke. |
| `inconclusive` | It beats chance, but too little is left in ordinary weeks to tell why. Either it beats chance in those too but isn't frequent, or one of its members is on none of their receipts, as at a launch. |
| `promotion` | It beats chance only with its promotional weeks in, though each of its members is sold in ordinary ones. |
| `popularity` | Its members sell well enough to meet about this often anyway. |
| `rare` | In a comparison, it's frequent in another region, but not in this one. |

A comparison lists what's frequent in at least one region, and judges each region by its own receipts.

### Chance
What chance gives a pair is a sum, with one part for each store, week and class of size. So members
don't survive just for selling in the same stores or season, or to customers who buy a lot. A part is
the receipts there that have one member, times those that have the other, divided by all the receipts
there, and rounded down to nine decimal places. Only receipts that the report counts come into it, so
`from` and `to` can cut a week short, and `ordinary_weeks` has no parts for promotional weeks.

A triple has such a sum for each of its three splits into one member and the other two, and gets the
largest. So a good pair with the best seller added isn't a good triple. But a triple can survive in
the chain's report though a different split explains it in each store.

A receipt's size is the number of different products that it still has after returns, even in a
report by family. It's small with 1 to 4, medium with 5 to 9, and large with 10 or more. Sizes within
one class aren't told apart, so unrelated products can still survive if they share receipts of 50
where most large ones have 10.

Luck alone moves a count by about its square root, and the *margin* is how many of those a pairing has
to be above chance. So it's `tentative` unless, in its ordinary weeks, (`together` − `expected`)² is at
least `min_margin`² × `together`, with `expected` as it's shown. With a margin of 3, a lift of 2 needs
36 receipts. A reply shows `min_margin` unless it's 0.

### Options

| Option | Meaning | Default |
|---|---|---|
| `by` | It's `product` or `family`. | `product` |
| `separate` | It names one product, and needs `by=family`. | none |
| `from`, `to` | Receipts on these dates and between them are counted. | every date |
| `region` | It may be repeated, and a store's report doesn't take it. | every region |
| `min_count` | A frequent pairing is on this many receipts. | one in 10,000, and at least 5 |
| `min_lift` | This lift, which has to be above 1, beats chance. | 1.5 |
| `min_margin` | This is the margin, from 0 to 10. | 3 by family, and 0 by product |
| `size` | It keeps just the pairs (2) or the triples (3). | no filter |
| `product` | It keeps the pairings that have the member which this product counts toward. | no filter |
| `family` | It keeps those that have this saved family, or one of its products as a member. | no filter |
| `verdict` | It keeps those that have this verdict. | no filter |
| `offset`, `limit` | They choose the page. | 0 and 50 |

A name that the report doesn't take gets 400, even if it has no value, and so does a value that isn't
allowed. The reply's `field` has the name. Names are compared exactly, once they're decoded, and only
the reports refuse unknown ones.

A request with several faults is refused for the first of these: its first unknown name, a value that
its option never allows, a store or regions that the caller may not see, an unknown region, `separate`
without `by=family`, a `family` that isn't saved, and a `to` that's before `from`.

## Limits

| What | Limit |
|---|---|
| A code of a store, region, product, family, promotion, receipt or return | It has 1 to 64 bytes. |
| A receipt or a return | It has 1 to 500 lines, each with a quantity from 1 to 1,000,000. |
| A batch | It has up to 1,000 receipts in 2 MB. |
| A family or a promotion | It lists 1 to 10,000 products in 1 MB. |
| A page of families or promotions | It has 200, or fewer if they're large. Pass the reply's `next` as `cursor`. |
| A store's register keys | It has at most 100, and the next gets 409 `too_many_keys`. |
| A page of a report | Its `limit` is at most 1,000. |
| A report's frequent members and pairings | With over 500,000, it gets 422 `too_many_combinations`. Raise `min_count`, or ask for `size=2`. |
| Reports at once | Two run at a time, and one for each person. Others wait for up to a minute, and then get 429 `busy`. |
| A report's time | One that isn't ready two minutes after it was asked for gets 504. Ask for fewer days. |
| A report's memory | One that needs over 4 GB, or more than the server has free, gets 507 or 503. Ask for fewer days. |

A report is mined when it's asked for. slow/year.py times reports on a million receipts from 100
stores, and these are the ranges of several runs on four cores. Times depend heavily on the machine
and its load, so run that script on yours before you rely on them.

| Report | A comparison | The whole chain |
|---|---|---|
| By product | 5 to 7 s | 9 to 13 s, or 20 to 24 s with `min_count=20` |
| By family, with 2,000 families | 5 to 8 s | 11 to 14 s |
| By family, with 100 large families | 11 to 19 s | 26 to 48 s |

One store's report takes about 0.1 s, and `separate` makes little difference. Under a run of such
reports the server peaks at about 1.9 GB. Time and memory grow with the number of stores, weeks and
classes of size in which each frequent member and pair is sold. With 100 large families, a report by
family on three million receipts runs out of memory, and needs `from`.

## What's proved, and what's only tested

In short, it's proved that the pairings which a report shows have the right figures and verdicts, that
no route rewrites a sale or a return, and that a manager's reports don't depend on another store's
receipts. It's only tested that a report shows the right pairings in the right order, that requests
and replies are read and written correctly, that callers are who they say they are, and that the data
outlasts a crash.

The proofs cover the answers that are given, so they don't rule out a request that crashes, or runs
out of time or memory. They take the server library's word for how its tables work. Nor do they show
that a surviving pairing's members are related, since chance allows only for the store, the week and
the class of size. `stet prove` checks the proofs, and `stet test --scripts` runs the tests.

### Proved
**Of each report that's made,** whatever its members (src/claims says this exactly):
- It's drawn from just the saved receipts of its store or regions, in the dates asked for, each once.
  A region has just the stores that are in it now.
- The figures and verdicts that it shows follow the rules under Reports, with the thresholds that were
  asked for or the default `min_count` and `min_margin`.
- Rules 1, 2, 4 and 5 of NOTES.md hold, and rule 5 covers `tentative` too. An item that's fully
  returned isn't counted, and nor is a receipt that has no other.
- Each pairing is frequent, is listed once, and shows its members sorted and in the right list.
- Before filters and paging, every frequent pair and triple is found, unless two of its members are
  of one family.

**Of the saved data, for every route** (src/state.stet). All but the last are also checked at every
write.
- Only head office changes the stores, families, promotions, and managers' and buyers' roles.
- No promotion is saved with a family's id in place of a product.
- No sale or return is ever removed or rewritten.
- A receipt's returned units change only when a return is saved for it, and by just that much.
- So they're always the total of that receipt's returns, if only this service has written the data.

**Of recording a sale or a return** (src/receipt.stet and src/ledger.stet):
- A receipt has just the products of its lines, each once, with their quantities added up.
- A valid receipt with a new id is accepted. A new return is accepted if that much is left on its
  receipt, and refused otherwise. It takes back all of its units or none.
- The same receipt or return again changes nothing, and a different one with its id is refused.

**Of access** (src/access.stet, src/privacy.stet and src/main.stet):
- The access check lets a manager open their own store, and no other store or region. It lets buyers
  and head office open any that exists.
- No other store's receipts make any difference to what a manager gets from the three report routes
  or the receipt route, be it a count, the default `min_count` or a refusal. The compiler checks that
  no other route calls the ledger's two readers. This says nothing of timing, since all reports share
  one queue. Nor does it cover a manager who has a register's key, and so can post returns.
- A route adds or removes a person, or revokes a register's key, only after the server library has
  confirmed a caller, with a grace of at most ten minutes. Keys are made with no longer a grace.

### Checked as it runs
A product is in at most one family. The database refuses a write that would break that, and a report
tests it again, since the proof about families rests on it.

### Only tested
The tests of each subject are in src/scenes, and test/model.py compares whole reports with a slow
model. These things rest on the tests alone:
- Signing in works, a request's values reach the proved code, and the JSON says what that code gave.
- A report's filters, order, `total` and pages are right, so no pairing is missing from it.
- A bad query or a promotion of a family gets its 400, a good one is accepted, and a query with
  several faults is refused for the right one.
- A valid report is made at all, and mining gives up only when too much is frequent. A long one gets
  its whole two minutes (slow/time_limit.py), and one on receipts from 100,000 weeks is still made.
- One person's reports don't hold up another's, and none is made for a session that ended while it
  waited.
- Requests sent at the same time act one after another, a batch is saved whole or not at all, and what
  was accepted outlasts a crash, a power loss or a failed write.
- Each route lets in just the right callers, and a manager learns nothing of another store's receipts
  from the other routes. A register's key posts for its own store, and only head office makes a key or
  another head office account.
- The library is given an old session's own caller and password, and refuses it as it should.
