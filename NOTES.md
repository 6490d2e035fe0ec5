# Notes

## Open questions about the spec
- **Is the service target for each item, or for all of them together?** It's taken to be for each
  item, so that a best seller can't hide an empty shelf beside it.
- **What happens to an order that's under the supplier's minimum?** The supplier is taken to refuse
  it. A joint order is filled out. Under the other two policies, the order waits until enough is due.
- **What does "cheapest" count?** Holding and freight. It leaves out the price of the goods, and puts
  no price on a shortage, since the service target is what limits those.

## Rules that must always hold
1. Stock adds up: opening stock plus receipts minus shipments is closing stock, in whole units, and
   it's never negative.
2. No demand goes missing: each unit is shipped, back-ordered or lost, as its item specifies. Only
   what's shipped on the day it's asked for counts as served from the shelf.
3. Every order is in whole cases, and meets its supplier's minimum.
4. Stock that's already on its way isn't ordered again.
5. All policies face identical demand, and the same delay for an order placed on the same day.
6. No policy that misses an item's service target is recommended.
7. No tested policy that meets the targets is cheaper than the one that's recommended.
