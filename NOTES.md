# Notes

## Open questions
None.

## Rules that must always hold
Each holds by product and by family. A pairing's *members* are products or, by family, saved
families, the products that are in none, and any product that the report names as `separate`. That
one's family then goes by its other products, on receipts and in promotions.

1. A receipt counts once toward a combination, whatever its quantities, however many of a family's
   products it has, and however often it's sent.
2. A triple never outnumbers a pair inside it.
3. An item that's fully returned drops out of its original receipt. One that's partly returned
   stays, and nobody returns more than they bought. A receipt's returned units are those of the
   returns that were saved for it. It has a family while it keeps any product of it.
4. A product is never reported as paired with its own family. So no pair or triple has both a
   `separate` product and the family that lists it, though each is a member.
5. A pairing is never said to survive if a promotion explains it, or its members' popularity. So it
   never survives if its members meet, in each store, ordinary week and class of size, no more often
   than chance gives there. For a triple, that's by one and the same split throughout.
6. A store manager sees no other store's results, and can't work them out from a count or a refusal.
7. A receipt or a return that the service has accepted is never lost.
8. A session that's over ten minutes old can't add or remove a person or a register's key without
   its owner's password.

## Other rules
Receipts and returns:
- A code (of a store, region, product, family, promotion, receipt or return) has 1 to 64 bytes, and
  is compared exactly, so `KIBBLE` and `kibble` are two products.
- A code in a URL's path gets 400 if it has a control character, or a part that's `.` or `..`, and
  only a receipt's may have a slash (as `%2F`). A receipt with such an id is still saved and counted.
- A register's key says which store it posts for, and ids only have to be unique within a store.
- A new receipt or return gets 201, the same one again gets 200, and a different one with that id
  gets 409 `id_reused`. The order of the lines doesn't matter, and a product's lines are added up.
- A receipt or a return has 1 to 500 lines, each with a quantity from 1 to 1,000,000.
- A batch has up to 1,000 receipts in 2 MB, and is saved whole or not at all.
- A receipt's date is the store's own. Any real date is accepted, even a future one.
- A return that comes before its receipt gets 404 `unknown_receipt`, and can be sent again later.
  One for more than is left gets 409 `too_many_returned`.
- An item may go back to any store. So a register can post a return against any store's receipt
  whose number it knows or guesses, and the reply tells it whether that receipt has the product.
- Receipts, returns and stores can't be deleted.

Reports:
- A receipt whose items have all come back isn't counted, even in the number of receipts.
- Families, promotions and regions apply as they are now, to all past receipts. So a store that
  moves to another region takes its receipts along.
- A product that's in no family is counted, as a family of its own.
- A pairing's promotional weeks are those, Monday to Sunday, in which any of its own products was on
  promotion for at least a day. By family, that's any product that one of its families lists, sold or
  not. A promotion that names no products is storewide, and removes its weeks for all pairings.
  Promotions are chain-wide.
- Chance gives a triple the most that any one of its members would give by landing at random on the
  receipts that have the other two, within each store, week and class of size. So a good pair with
  the best seller added isn't a good triple.
- A triple keeps the largest of its three sums, so chance explains it only by one and the same split
  throughout. It can survive in the chain's report though a different split explains it in each store.
- A pairing that would survive is `tentative` unless, in its ordinary weeks, (`together` −
  `expected`)² is at least `min_margin`² × `together`, with `expected` as it's shown. In a
  comparison, each region goes by its own figures.
- A pairing that would get `promotion` is `inconclusive` if one of its members is on none of the
  receipts counted in its ordinary weeks, as at a launch. In a comparison, each region goes by its
  own receipts.
- A pairing can survive though it doesn't beat chance in all weeks, since a promotion can hide it.
- `lift` is rounded down, and is null where chance gives nothing. `expected` is rounded to nearest.
- Within a verdict, pairings are ranked by their receipts beyond chance (in ordinary weeks, for
  `survives` and `tentative`). Ties go by `families` and then by `products`, code by code, with a list
  before any longer one that it begins. A comparison ranks each by its best region.
- A family and a product with the same code are different members.
- A pairing has to pass every filter given, and no filter changes a figure.
- A name in a report's query that it doesn't take gets 400, even with an empty value or none. The
  first is in `field`, ahead of any bad value. Names are compared exactly, once decoded. Other routes
  ignore such names.
- A `by` or a `min_margin` that isn't allowed gets 400, with that name in `field`. So does a `family`
  that isn't saved. An empty `min_margin` or `family` counts as left out, like an empty `min_count`.
- `separate` gets 400, with its name in `field`, without `by=family` or if it's given twice. An empty
  one counts as left out, unless a code is given beside it, which gets that 400, as for `product`.
  Naming a product that's in no family, sold or not, changes nothing.
- A comparison lists what's frequent in at least one region. It applies one `min_count` to each
  region, and the default comes from all of their receipts together. So a pairing can be `rare` for
  a region there, and survive in that region's own report.
- In a comparison, `verdict` keeps the pairings that have that verdict in any region, and ranks them
  by the best of those regions.
- A report with over 500,000 frequent members and combinations gets 422 `too_many_combinations`.
  Raise `min_count`, or ask for `size=2`.
- Two reports run at a time, and just one for each person. Others wait for up to a minute, and then
  get 429 `busy`. One whose session has ended by its turn gets 401.
- A report that isn't ready two minutes after it was asked for gets 504. One that needs over 4 GB,
  or more than the server has free, gets 507 or 503. Ask for fewer days.

Setup and people:
- A product is in at most one family, and a second gets 409 `in_another_family`.
- A family or a promotion lists 1 to 10,000 products in 1 MB. A promotion names products, not
  families. So it gets 400, with `products` in `field`, if one of its codes is a saved family's id
  and no family lists a product with that code. The message names the first such code.
- Only the families saved at that moment count for that. Saving a family is never refused over a
  promotion, and leaves it as it is, though sending that promotion again may then get the 400.
- `GET /families` and `GET /promotions` give 200 at a time, or fewer if they're large. Pass the
  reply's `next` as `cursor`.
- A manager has one store. Another store gets 404, and reports on regions get 403.
- Head office sets each person's first password. If it's lost, remove the person and add them again.
- Adding a person of any role over ten minutes after logging in needs `your_password`, the caller's
  own. The refusals are those for making a register's key, and a refused request adds nobody.
- So does removing a person or revoking a key, with the same refusals, which come before a 404 or a
  409. The body may be left out, but one that's sent has to be valid. Since these requests may hold a
  password, a repeat with the same `Idempotency-Key` gets 409 `already_done`, as for adding.
- Nobody can remove their own account, so head office always has someone.
- A register's key is shown once, and outlasts the person who made it. Making one over ten minutes
  after logging in needs the password again.
