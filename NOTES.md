# Notes

## Open questions
The spec is silent on these. Each says what the service does today.

1. **Which weeks are promotional for a pairing?** Those, Monday to Sunday, in which any of its own
   products was on promotion for at least a day. A chain promotes something nearly every week, so
   removing every such week for every pairing would leave nothing. A promotion that names no
   products is storewide, and removes its weeks for all pairings. Promotions are chain-wide.
2. **What would chance give a triple?** The most that any one of its products would give by landing
   at random on the receipts that have the other two. Treating all three as independent would make
   every good pair look like a good triple with the best seller added.
3. **May an item go back to another store?** Yes. So a register can post a return against any
   store's receipt, if it knows the receipt's number.
4. **What about a product that head office hasn't put in a family?** It's counted, as a family of
   its own, so that no sale is refused while the catalog catches up.

## Rules that must always hold
1. A receipt counts once toward a combination, whatever its quantities and however often it's sent.
2. A triple never outnumbers a pair inside it.
3. An item that's fully returned drops out of its original receipt. One that's partly returned
   stays, and nobody returns more than they bought.
4. A product is never reported as paired with its own family.
5. A pairing is never said to survive if popularity or a promotion explains it.
6. A store manager sees no other store's results.
7. A receipt or a return that the service has accepted is never lost.
