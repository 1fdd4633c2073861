# Reviews

The owner has settled every point below, so none is open. Questions 1, 3, 5 and 7 were faults and are
fixed, and the rest stay as built. Each review describes the program as it was then.

## 2027-01-08, at 49d80d6 (after `separate`)

**No bug was found.** Every answer followed README.md and NOTES.md. But see the first question below,
where following them gives buyers thousands of false pairings.

### For the owner to decide
Each was seen in the built program, and the worst is first.

1. **Should chance allow for the size of a basket?** Unrelated products survive because some
   customers buy many things and others few.
   - Input: the million receipts of slow/year.py. Each `sku-…` product is drawn by its popularity
     alone, so collar and lead are the only pairing that belongs on one shelf.
   - `GET /pairings?verdict=survives` has a `total` of 11,623, even with `min_margin=3`. Second in it
     are the three best sellers, with a lift of 1.89 in ordinary weeks. By family it's 5,603, and with
     `separate=sku-00000&product=sku-00000` it's 1,582, of which none is real.
   - With five draws for every basket, and the script otherwise the same, those totals are 1, 1 and 0.
   - This isn't listed as a bug, since the sum for chance and the default lift of 1.5 are the ones
     that README.md gives, and the owner set the sum. But it defeats SPEC.md's aim of discounting
     popularity, as pooling stores and weeks once did.
2. **Should one product's promotion take the week out for its whole family?** In that year, with 100
   families of 80 products and a tenth of the products on promotion at a time, 144,368 of the 148,279
   pairings by family are `inconclusive`. None of the first 1,000 of those has an ordinary receipt
   left, so a real pairing among them couldn't survive.
3. **Should an old head office session need its password to remove a person or a key?** One that was
   over ten minutes old couldn't add anyone, but removed the other head office account and revoked a
   register's key (204 each). That register's next receipt got 401. A session lasts 30 days, so a
   stolen one can stop every register until each is given a new key.
4. **Should one sale in another store end a launch?** Chew is on promotion on 4 January 2027. York
   has five each of {chew, toy} and {hay} that day, and five of {toy} on the 11th. `GET /pairings`
   says `inconclusive`. Once Hull sells one {chew} on the 11th, it says `promotion`, though no store
   sold both in an ordinary week (`expected` 0.00, `lift` null).
5. **Should a misspelled option be refused?** `GET /pairings?regions=north` gets 200 with the whole
   chain's figures, and the reply doesn't say which regions it covers. An unknown name in a body gets
   400.

The owner has already accepted that a register's key is trusted with any store's receipts. That's
still so: Hull's key learned what a York receipt had, and its return took a pairing out of the report.

### What was tried
- **Reports:** 1,800 random ones, on all three routes, against a model written afresh from README.md
  and NOTES.md. They mixed `separate`, returns, promotions, a moved store, cut weeks, thresholds,
  filters and paging, around 1970, a new year and a leap day. Figures, verdicts, order and `total`
  all matched.
- **Input:** 42 odd codes as products, receipts, regions, stores and families; the edges of dates,
  quantities and options; batches of nearly 2 MB; and paging through 450 families and promotions.
- **Callers:** a stranger, a register and each role on 19 requests; removed people; repeats; 1,500
  stores posting, 64 at a time; and 60 registers returning the same ten units.
- **Data:** eight kills and stops during batches lost nothing accepted, and left no part of a batch.
  A second server on the data and a journal cut short were refused, and a linked folder worked.
- **Size:** five million receipts (38 s for the chain, 47 s by family), 100 regions, receipts posted
  during reports, a caller who hangs up, and one core with little memory. On a million receipts in 50
  regions, `GET /comparison?by=family&min_count=5` gets the 507 that NOTES.md describes.

## 2027-01-08, at d44bff1 (a second review of the same code)

**No bug was found.** This one looked where the first didn't. Its five questions are still open.

### For the owner to decide
Each was seen in the built program, and the worst is first. The numbers go on from those above.

6. **Should a report by family still be made once the chain has years of receipts?** A report covers
   every date by default, and receipts can't be deleted, so the plain request stops working in time.
   - Input: a million receipts a year, drawn by popularity as in slow/year.py, with its 100 stores,
     100 large families and steady promotions.
   - `GET /pairings?by=family` takes 33 s after one year and 79 s after two. After three it works for
     36 s and gets 507 `over_memory`. After four, so does the comparison by family.
   - On those four years, `from` for just the last year (38 s), `size=2` (27 s) and the report by
     product (52 s) all work. It isn't listed as a bug, since NOTES.md says to ask for fewer days.
   - Even one million receipts take 71 s by family if they're from 400 stores over three years.
7. **Should a promotion that lists a family's id be refused?** It's saved without a warning and
   removes no week, so a pairing that it explains `survives`.
   - Input: the family food is {f1, f2}. On 4 January 2027 York has 40 of {f1, bowl} and 160 of {hay}.
     On the 11th it has 40 of {f1}, 10 of {bowl} and 150 of {hay}. A promotion runs from the 4th to
     the 10th.
   - With `"products":["f1"]`, the verdict is `promotion`. With `["food"]`, or the typo `["F1"]`, the
     `PUT` gets 200 and the verdict is `survives`, with a lift of 4.00, by product and by family.
   - NOTES.md says that a promotion names products, and a product may share a family's code. But the
     slip is easy to make, and the reply to the `PUT` doesn't say that a code matches nothing.

### Smaller things
- A store can have 100 register keys, and the next gets 409 `too_many_keys`. No page says so.
- A `GET` that's sent just before its caller is removed, with its body held back, can still read the
  promotions or the people, and for head office a receipt. It worked after 2 s, and got 503 after 4 s.
  Reports and writes that were held in this way got 401.
- If the data folder is swapped for a copy under a running server, one more receipt gets 201 and is
  missing from the copy. Later ones get 503.

### What was tried
- **Older builds:** 80,000 receipts and 500 returns saved by 98936a9 were read, and counted as repeats
  when they were sent again. Fifteen reports without `separate` gave the same replies as 903d681, in
  the same time.
- **Callers:** requests in flight across a removal, a logout, a new password and a revoked key; one
  `Idempotency-Key` from several registers; a key revoked through another store; a name used again in
  a lower role; restarts with a removed or another `ADMIN_NAME`; and 41,000 wrong logins while a
  register posted. No password, session or key was in the log or the data folder.
- **Input:** fractions and exponents, repeated JSON names, broken UTF-8, receipt ids that differ by a
  slash or an escape, a region with a comma, empty options, and one id twice in a batch.
- **Data:** a file size limit in place of a full disk gave 507, lost nothing, and writes went on once
  it was lifted. Under four memory limits, two reports at once ran out and no receipt was refused.
- **Size:** 100,000 returns, then 59 stores each posting a 2 MB batch at once (under 2 s), and 60
  returns of 500 lines; five years of weekly promotions; and a full queue, which gave 429 at 60 s and
  504 at 120 s, as NOTES.md says.
