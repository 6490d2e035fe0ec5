# Notes

## Open questions about the spec
- **Is the service target for each item, or for all of them together?** It's taken to be for each
  item, so that a best seller can't hide an empty shelf beside it.
- **What happens to an order that's under the supplier's minimum?** The supplier is taken to refuse
  it. A joint order is filled out. Under the other two policies, the order waits until enough is due.
- **Which cases fill out a joint order?** Those that will sell soonest, by the rule in README.md. It
  doesn't look at their price or holding cost, so one dear case can go well past the minimum.
- **What does "cheapest" count?** Holding and freight. It leaves out the price of the goods, and puts
  no price on a shortage, since the service target is what limits those.
- **May a later order arrive before an earlier one?** It may, since each is late by itself. That
  flatters frequent small orders if a supplier's delays really hold up everything behind them.
- **How hard should the search look for low levels?** It fits all items at once, so under a large
  minimum a slow seller can keep a level that's too high. In 100 random shops, a slower search saved
  about 1% on most, and 13% on one.

## Rules that must always hold
1. Stock adds up: opening stock plus receipts minus shipments is closing stock, in whole units, and
   it's never negative.
2. No demand goes missing: each unit is shipped, back-ordered or lost, as its item specifies. Only
   what's shipped on the day it's asked for counts as served from the shelf.
3. Every order is in whole cases, and meets its supplier's minimum.
4. Stock that's already on its way isn't ordered again.
5. All policies face identical demand, and the same delay for an order placed on the same day.
6. No policy is recommended that misses an item's target on the demand beyond its opening stock, or
   on the run as a whole. A policy's figures are the ones that its own levels earned.
7. No tested policy that meets the targets is cheaper than the one that's recommended.
8. Every kind of policy is tested, and nothing is recommended only if no tested policy meets the
   targets.
9. Filling out adds no case ahead of one that would sell sooner, and none once the minimum is met.
10. No advice comes from a history with a gap of more than 90 days, or from a target above 0 and at
    most 1.

## Other rules
- Of policies that cost the same to the cent, the one that was tested first is recommended.
- The share served is shown rounded down. An item with no demand meets any target.
- Holding is charged on each night's stock, freight when an order is placed, and a year is 365 days.
- Freight is shared among a supplier's items by the value ordered of each over the whole run.
- The history runs from the first date in sales.csv to the last, for all items. A row of 0 units can
  extend it, even from before its item's `on_sale_from`. Rows for the same item and date add up.
- Sales are taken to be demand, so past days with an empty shelf understate it.
- The ledger puts a ' before a name that a spreadsheet would change or run, such as 007 or =A1.
- An order cycle is only tried if it fits in the run ten times, apart from the daily one and each
  item's economic lot. A recommendation that rests on fewer than ten orders says so.
- Names are matched exactly, apart from spaces around them. A supplier with no items is left out.
- Refused: a repeated or unknown name, negative sales, a sale before `on_sale_from`, an
  `on_sale_from` after the history, and a column in items.csv that's unknown, or that has a value
  but no heading. The other sheets may have extra columns.
- So that arithmetic stays exact, units and prices go up to a billion, prices have at most four
  decimal places, and lead times, delays and `--days` go up to 100,000. If a total of money is
  too large to hold, the run stops with exit code 2.
