# Notes

## Rules that must always hold
1. Stock adds up: opening stock plus receipts minus shipments is closing stock, in whole units, and
   it's never negative.
2. No demand goes missing: each unit is shipped, back-ordered or lost, as its item specifies. Only
   what's shipped on the day it's asked for counts as served from the shelf.
3. Every order is in whole cases, and meets its supplier's minimum.
4. Stock that's already on its way isn't ordered again.
5. All policies face identical demand, and the same delay for an order placed on the same day.
6. No policy is recommended that misses an item's target in any season, on the demand beyond its
   opening stock, or on the run as a whole. A policy's figures are the ones that its own levels
   earned.
7. No tested policy that meets every target in every season is cheaper than the one that's
   recommended.
8. Every kind of policy is tested, and nothing is recommended only if no tested policy meets the
   targets. No kind is given up on that higher levels in an earlier season would rescue.
9. Filling out adds no case ahead of one that would sell sooner, and none once the minimum is met.
10. No advice comes from a history with a gap of more than 90 days, or from a target above 0 and at
    most 1.
11. No item's demand comes from another season if it has history in this one.
12. A policy's kind, and its days between top-ups, are the same all year. Each evening uses the
    levels, lots and rates of sales of the season that it will be in `lead_days`.
13. With `--in-cases`, every level that's tested, recommended or followed in the ledger is a whole
    number of cases, and no top-up level is below its reorder point. The search in units just
    proposes levels, so it doesn't count under `Tested` or `Best served`, or in rules 7 and 8.
14. With seasons, no lot or gap is above its item's cap, except a lot that the minimum needs, and
    periodic top-ups are at most 56 days apart.
15. `no demand` is never shown for demand that's drawn from days with a sale.

## Other rules
**The sheets**
- The history runs from the first date in sales.csv to the last, for all items. A row of 0 units can
  extend it, even from before its item's `on_sale_from`. A refusal for a gap in it names the dates
  on both sides of the earliest one.
- Names are matched exactly, apart from spaces around them. A supplier with no items is left out.
- These are refused: a repeated or unknown name, negative sales, a sale before `on_sale_from`, an
  `on_sale_from` after the history, and a column in items.csv that's unknown, or that has a value
  but no heading. The other sheets may have extra columns.
- A `--target` above 0 and at most 1 is refused even if every item has its own target.

**Seasons**
- A seasons.csv that's empty, can't be read or is a broken link is refused. Only a missing one means
  no seasons.
- A season's start has two digits each for the month and the day, so `1-5` is refused.
- A day of the history counts for its season even if it has no row. A season has to be reached by a
  day of the run itself, and not just by looking `lead_days` ahead.
- An item with no history in a season has its average over all of its own days as its rate there,
  for its cap too. The line that says so follows a Best served table too.

**The run and its costs**
- A supplier's past days are drawn from those on which at least one of its items was on sale.
- Filling out takes no account of price, so one dear case can go well past the minimum.
- Holding is charged on each night's stock, freight when an order is placed, and a year is 365 days.
- Freight is shared among a supplier's items by the value ordered of each over the whole run.

**The search**
- An order cycle is only tried if it fits in the run ten times, apart from the daily one and each
  item's economic lot.
- The search needn't find the lowest levels. It fits all items at once, so under a large minimum a
  slow seller can keep a level that's too high.
- A season that misses a target has its own level raised first. Once that covers its worst demand
  until the next delivery, the season before it is raised, and so on back, and at last all of them.
- Once a policy meets its targets, its levels that are above the cap are tried at the cap, by season
  in the sheet's order. The lowered policy takes the place of the other, even if it costs more, so
  only it counts as tested: under `Tested`, and in rule 7. A joint order's top-up level may still be
  above the cap, by as much as its reorder point.
- With `--in-cases`, a joint order's reorder point and top-up level are each rounded up from their
  own number of units, so they can come out the same.

**The report and the ledger**
- The share served is shown rounded down. A season's Best served is from whichever trial served the
  item best in that season.
- A table with an untested item is followed by one line that says to raise `--days`. After all of
  the tables, a recommendation that rests on fewer than ten orders says so.
- The ledger never prints the line that says an item may be new.
- The ledger puts a ' before a name that a spreadsheet would change or run, such as 007 or =A1.
- The calendar goes on past the year 9999, with five digits for the year in the ledger.
