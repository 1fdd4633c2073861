# Notes

## Open questions
None.

## Rules that must always hold
Each holds for every kind of *member* that README.md describes: by product, by family, and with
`separate`.

1. A receipt counts once toward a combination, whatever its quantities, however many of a family's
   products it has, and however often it's sent.
2. A triple never outnumbers a pair inside it.
3. An item that's fully returned drops out of its original receipt. One that's partly returned
   stays, and nobody returns more than they bought. A receipt's returned units are those of the
   returns that were saved for it. It has a family while it keeps any product of it.
4. A product is never reported as paired with its own family. So no pair or triple has two products
   of one family, or both a `separate` product and the family that lists it.
5. A pairing is never said to survive if a promotion explains it, or its members' popularity. So it
   never survives if it was only bought in promotional weeks, or if its members meet, in each store,
   ordinary week and class of size, no more often than chance gives there. For a triple, that's by
   one and the same split throughout.
6. A store manager sees no other store's results, and can't work them out from a count or a refusal.
7. A receipt or a return that the service has accepted is never lost.
8. A session that's over ten minutes old can't add or remove a person or a register's key without
   its owner's password.

## Other rules
Receipts and returns:
- Codes are compared exactly, so `KIBBLE` and `kibble` are two products.
- A code in a URL's path gets 400 if it has a control character, or a part that's `.` or `..`, and
  only a receipt's may have a slash (as `%2F`). A receipt with such an id is still saved and counted.
- Ids only have to be unique within a store. A new receipt or return gets 201, the same one again
  gets 200, and a different one with that id gets 409 `id_reused`. The order of the lines doesn't
  matter.
- A receipt's date is the store's own. Any real date is accepted, even a future one.
- A return that comes before its receipt gets 404 `unknown_receipt`, and can be sent again later.
  One for more than is left gets 409 `too_many_returned`.
- Stores can't be deleted.

Reports:
- A receipt whose items have all come back isn't counted, even in the number of receipts.
- Families, promotions and regions apply as they are now, to all past receipts. So a store that
  moves to another region takes its receipts along.
- A family and a product with the same code are different members.
- Within a verdict, pairings are ranked by their receipts beyond chance (in ordinary weeks, for
  `survives` and `tentative`). Ties go by `families` and then by `products`, code by code, with a list
  before any longer one that it begins.
- A pairing has to pass every filter given, and no filter changes a figure.
- A comparison ranks each pairing by its best region. With `verdict`, it keeps those that have that
  verdict in any region, and ranks them by the best of those.
- A comparison applies one `min_count` to each region, and the default comes from all of their
  receipts together. So a pairing can be `rare` for a region there, and survive in that region's own
  report.
- An empty `separate`, `product`, `family`, `min_count` or `min_margin` counts as left out. But
  `separate` or `product` gets 400 if it's given twice, even if one of the two is empty. `separate`
  may name any product, even one that's in no family or was never sold.
- A report whose session has ended by its turn in the queue gets 401.

Setup and people:
- A family that lists another family's product gets 409 `in_another_family`.
- A manager has one store. Another store gets 404, and reports on regions get 403.
- Head office sets each person's first password. If it's lost, remove the person and add them again.
- Nobody can remove their own account (409 `own_account`), so head office always has someone.
- A register's key is shown once, and outlasts the person who made it.
