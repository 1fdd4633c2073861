# Reviews

## 2027-01-08, at 49d80d6 (after `separate`)

**No bug was found.** Every answer followed README.md and NOTES.md. But see the first question below,
where following them gives buyers thousands of false pairings.

### For the owner to decide
Each was seen in the built program, and the worst is first.

1. **Should chance allow for the size of a basket?** Unrelated products survive because some
   customers buy many things and others few.
   - Input: the million receipts of slow/year.py. Each `sku-…` product is drawn by its popularity
     alone, so collar and lead are the only pairing that belongs on one shelf.
   - `GET /pairings?verdict=survives` has a `total` of 11,623, even with `min_margin=3`. Second in it
     are the three best sellers, with a lift of 1.89 in ordinary weeks. By family it's 5,603, and with
     `separate=sku-00000&product=sku-00000` it's 1,582, of which none is real.
   - With five draws for every basket, and the script otherwise the same, those totals are 1, 1 and 0.
   - This isn't listed as a bug, since the sum for chance and the default lift of 1.5 are the ones
     that README.md gives, and the owner set the sum. But it defeats SPEC.md's aim of discounting
     popularity, as pooling stores and weeks once did.
2. **Should one product's promotion take the week out for its whole family?** In that year, with 100
   families of 80 products and a tenth of the products on promotion at a time, 144,368 of the 148,279
   pairings by family are `inconclusive`. None of the first 1,000 of those has an ordinary receipt
   left, so a real pairing among them couldn't survive.
3. **Should an old head office session need its password to remove a person or a key?** One that was
   over ten minutes old couldn't add anyone, but removed the other head office account and revoked a
   register's key (204 each). That register's next receipt got 401. A session lasts 30 days, so a
   stolen one can stop every register until each is given a new key.
4. **Should one sale in another store end a launch?** Chew is on promotion on 4 January 2027. York
   has five each of {chew, toy} and {hay} that day, and five of {toy} on the 11th. `GET /pairings`
   says `inconclusive`. Once Hull sells one {chew} on the 11th, it says `promotion`, though no store
   sold both in an ordinary week (`expected` 0.00, `lift` null).
5. **Should a misspelled option be refused?** `GET /pairings?regions=north` gets 200 with the whole
   chain's figures, and the reply doesn't say which regions it covers. An unknown name in a body gets
   400.

The owner has already accepted that a register's key is trusted with any store's receipts. That's
still so: Hull's key learned what a York receipt had, and its return took a pairing out of the report.

### What was tried
- **Reports:** 1,800 random ones, on all three routes, against a model written afresh from README.md
  and NOTES.md. They mixed `separate`, returns, promotions, a moved store, cut weeks, thresholds,
  filters and paging, around 1970, a new year and a leap day. Figures, verdicts, order and `total`
  all matched.
- **Input:** 42 odd codes as products, receipts, regions, stores and families; the edges of dates,
  quantities and options; batches of nearly 2 MB; and paging through 450 families and promotions.
- **Callers:** a stranger, a register and each role on 19 requests; removed people; repeats; 1,500
  stores posting, 64 at a time; and 60 registers returning the same ten units.
- **Data:** eight kills and stops during batches lost nothing accepted, and left no part of a batch.
  A second server on the data and a journal cut short were refused, and a linked folder worked.
- **Size:** five million receipts (38 s for the chain, 47 s by family), 100 regions, receipts posted
  during reports, a caller who hangs up, and one core with little memory. On a million receipts in 50
  regions, `GET /comparison?by=family&min_count=5` gets the 507 that NOTES.md describes.
