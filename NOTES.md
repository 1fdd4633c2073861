# Notes

## Open questions
The spec is silent on these. Each says what the service does today.

1. **Which weeks are promotional for a pairing?** Those, Monday to Sunday, in which any of its own
   products was on promotion for at least a day. A chain promotes something nearly every week, so
   removing every such week for every pairing would leave nothing. A promotion that names no
   products is storewide, and removes its weeks for all pairings. Promotions are chain-wide.
2. **What would chance give a triple?** The most that any one of its products would give by landing
   at random on the receipts that have the other two. Treating all three as independent would make
   every good pair look like a good triple with the best seller added.
3. **May an item go back to another store?** Yes. So a register can post a return against any
   store's receipt, if it knows or guesses the receipt's number. The reply tells whoever has the key
   whether that receipt has the product, and a return can't be undone. Refusing `sold_at` would end
   both.
4. **What about a product that head office hasn't put in a family?** It's counted, as a family of
   its own, so that no sale is refused while the catalog catches up.
5. **Should chance allow for where and when a product is sold?** It doesn't: a report pools its
   stores and weeks. Two products that only one of two equal stores stocks, and that meet there just
   by chance, get `popularity` in that store but `survives` for the chain, with a lift of 2. Seasonal
   goods do the same. The alternative is to add up what chance gives in each store and week.
6. **Should each region of a comparison have its own default `min_count`?** They share one, so a
   pairing can be `rare` for a region there, and survive in that region's own report.
7. **What if a product was only ever sold on promotion,** as at a launch? Its pairings that beat
   chance get `promotion`, if ordinary weeks have any receipt. They could be `inconclusive`.
8. **Should adding a person need head office's password again?** It doesn't, so a stolen session can
   add a head office account, and with that make registers' keys.

## Rules that must always hold
1. A receipt counts once toward a combination, whatever its quantities and however often it's sent.
2. A triple never outnumbers a pair inside it.
3. An item that's fully returned drops out of its original receipt. One that's partly returned
   stays, and nobody returns more than they bought. A receipt's returned units are those of the
   returns that were saved for it.
4. A product is never reported as paired with its own family.
5. A pairing is never said to survive if a promotion explains it, or its products' popularity over
   the report's receipts as a whole (see question 5).
6. A store manager sees no other store's results, and can't work them out from a count or a refusal.
7. A receipt or a return that the service has accepted is never lost.

## Other rules
Receipts and returns:
- A code (of a store, region, product, family, promotion, receipt or return) has 1 to 64 bytes, and
  is compared exactly, so `KIBBLE` and `kibble` are two products.
- A code in a URL's path gets 400 if it has a control character, or a part that's `.` or `..`, and
  only a receipt's may have a slash (as `%2F`). A receipt with such an id is still saved and counted.
- A register's key says which store it posts for, and ids only have to be unique within a store.
- A new receipt or return gets 201, the same one again gets 200, and a different one with that id
  gets 409 `id_reused`. The order of the lines doesn't matter, and a product's lines are added up.
- A receipt or a return has 1 to 500 lines, each with a quantity from 1 to 1,000,000.
- A batch has up to 1,000 receipts in 2 MB, and is saved whole or not at all.
- A receipt's date is the store's own. Any real date is accepted, even a future one.
- A return that comes before its receipt gets 404 `unknown_receipt`, and can be sent again later.
  One for more than is left gets 409 `too_many_returned`.
- Receipts, returns and stores can't be deleted.

Reports:
- A receipt whose items have all come back isn't counted, even in the number of receipts.
- Families, promotions and regions apply as they are now, to all past receipts. So a store that
  moves to another region takes its receipts along.
- A verdict goes by the two thresholds alone, with no test of significance.
- A pairing can survive though it doesn't beat chance in all weeks, since a promotion can hide it.
- `lift` is rounded down, and is null where chance gives nothing. `expected` is rounded to nearest.
- Within a verdict, pairings are ranked by their receipts beyond chance (in ordinary weeks, for
  those that survive), and then by their codes. A comparison ranks each by its best region.
- A comparison lists what's frequent in at least one region. It applies one `min_count` to each
  region, and the default comes from all of their receipts together.
- In a comparison, `verdict` keeps the pairings that have that verdict in any region, and ranks them
  by the best of those regions.
- A report with over 500,000 frequent products and combinations gets 422 `too_many_combinations`.
  Raise `min_count`, or ask for `size=2`.
- Two reports run at a time, and just one for each person. Others wait for up to a minute, and then
  get 429 `busy`. One whose session has ended by its turn gets 401.
- A report that isn't ready two minutes after it was asked for gets 504. One that needs over 4 GB,
  or more than the server has free, gets 507 or 503. Ask for fewer days.

Setup and people:
- A product is in at most one family, and a second gets 409 `in_another_family`.
- A family or a promotion lists 1 to 10,000 products in 1 MB. A promotion names products, not
  families.
- `GET /families` and `GET /promotions` give 200 at a time, or fewer if they're large. Pass the
  reply's `next` as `cursor`.
- A manager has one store. Another store gets 404, and reports on regions get 403.
- Head office sets each person's first password. If it's lost, remove the person and add them again.
- Nobody can remove their own account, so head office always has someone.
- A register's key is shown once, and outlasts the person who made it. Making one over ten minutes
  after logging in needs the password again.
