# Reorder Policy Tester

This command helps a buyer decide when to reorder stock, and how much. You give it your items, your
suppliers and your past sales. It tests three kinds of reordering policy against random demand and
late deliveries. For each supplier, it recommends the cheapest tested policy that meets every item's
target, which is the share of its demand that you want to serve from the shelf.

## A first run
Build the program, and run it on the example, which is a small coffee shop:

    stet build
    tmp/main example

It prints this report:

    Sales history: 2026-10-05 to 2026-11-01 (28 days)
    Simulated: 18,250 days, with seed 1
    Orders and costs are for an average year. Stock levels are in units, and
    count what's on hand and on order, less back orders. Round up to whole cases.

    == Hill Roasters ==

    Policy               Tested  Orders   Holding   Freight     Total
    Fixed reorder point      41    34.0  1,008.61  1,188.60  2,197.21
    Periodic top-up          41    17.4  1,133.09    609.00  1,742.09
    Joint order              30    18.1    994.59    634.20  1,628.79

    Recommended: Joint order
    When any item is below its reorder point, top up every item.
    If the order is worth less than 600, add the cases that will sell soonest.

    Item           Case  Reorder below  Top up to  Served  Target  Holding  Freight
    House blend      12             56        263  99.08%  99.00%   542.71   307.69
    Espresso         12              8        145  95.52%  95.00%   296.44   216.72
    Decaf             6              1         16  96.29%  95.00%    46.74    24.57
    Single origin     6              1         35  91.87%  90.00%   108.70    85.22

    == Paper Co ==

    Policy               Tested  Orders  Holding  Freight   Total
    Fixed reorder point      30     1.9   148.14   115.20  263.34
    Periodic top-up          33     2.0   130.72   121.20  251.92
    Joint order              26     1.9   139.26   115.20  254.46

    Recommended: Periodic top-up
    Every 182 days, top up each item.
    If the order is worth less than 250, skip it until the next time.

    Item        Case  Top up to  Served  Target  Holding  Freight
    Filters       24        673  95.13%  95.00%    97.29    93.07
    Gift boxes    50         76  95.40%  95.00%    33.43    28.13

    Holding and freight come to 1,880.71 a year.

Each supplier's first table has the cheapest policy of each kind that met the targets, and says how
many of that kind were tested. Below it are the rule to follow and each item's levels. A policy's
cost is holding plus freight, so it leaves out the price of the goods, and puts none on a shortage.

## The three policies
Every policy counts the stock that's on hand and on order, less back orders.

- With a **fixed reorder point,** an item that's below its point is ordered in lots of a fixed size.
  An order that's under the supplier's minimum waits until more is due.
- With a **periodic top-up,** each item is topped up to its level every so many days. An order
  that's under the minimum is skipped.
- With a **joint order,** all items are topped up when any of them is below its reorder point. The
  difference between an item's two levels is its gap. An order that's under the minimum is filled
  out.

Filling out adds one case at a time, and stops as soon as the order meets the minimum. Each case
goes to the item that, with that case, would be back down to its reorder point soonest at its
average rate of sales. A tie goes to the item that's listed first.

## Your own sheets
Put these CSV files in a folder, as in example/, and give the command that folder. Only seasons.csv
is optional.

| File | Column | Meaning |
|-|-|-|
| suppliers.csv | `supplier` | its name |
| | `lead_days` | the promised days from order to delivery, at least 1 |
| | `days_late` | how late past deliveries were, as in `0 0 3 0 1`. Blank means never late |
| | `minimum` | the least value of goods in an order |
| | `freight` | the charge for one order, however many items it has |
| items.csv | `item`, `supplier` | its name, and who sells it |
| | `case_size` | units in a case |
| | `unit_cost` | the price of one unit, which counts toward the minimum |
| | `holding_cost` | the cost of keeping one unit for a year |
| | `shortage` | `backorder` or `lost` |
| | `target` | optional: the percent to serve from the shelf, or else `--target` |
| | `opening_stock` | optional: or else just enough to last until a first order is sure to arrive |
| | `on_sale_from` | optional: the date that a new item's history starts |
| sales.csv | `date`, `item`, `units` | a date is written 2026-10-05. A day with no row sold nothing |
| seasons.csv | `season`, `starts` | its name, and the day that it starts each year, written 11-15 |

A row of sales is one day's, so don't give weekly or monthly totals. Repeated rows for the same item
and date add up.

One mistyped date would thin out all demand. So sales.csv is refused if two of its dates, with none
between them, are more than 90 days apart. All items' rows count together, and rows of 0 units can
bridge a gap that's real.

Without an `on_sale_from`, a new item's sales are spread over the whole history, and its levels are
too low. So if an item's first sale is more than 30 days after the history's first day, a line at
the end of its supplier's section says when it "first sold". A row of 0 units isn't a sale. An old
item that seldom sells can get that line too. Any `on_sale_from` stops it, even one from before the
history.

## Options
| Option | What it does |
|-|-|
| `--target PERCENT` | It sets the target for items that don't have their own. The default is 95. |
| `--days N` | It sets how many days to simulate. The default is 18,250, which is 50 years. |
| `--seed N` | It chooses the random draws. The default is 1. |
| `--ledger` | It prints the recommended policies' books, day by day, as CSV in place of the report. |
| `--in-cases` | It gives the levels in whole cases, as described below. |

For example:

    tmp/main example --target 98 --seed 2
    tmp/main example --ledger > tmp/days.csv

A target is a percent, such as 95. One that's above 0 and at most 1 is refused, here or in
items.csv.

The command exits with 0 if every supplier has a recommendation, 1 if one has none, 2 for a wrong
option or sheet, and 3 if the output couldn't be written.

## How policies are tested
Each simulated day repeats the sales of a random past day, and each order is as late as a random
past delivery. Deliveries come in the morning and go to back orders first, customers come during the
day, and orders go out in the evening. The run starts on the day after the history's last, and so do
periodic top-ups.

Each kind of policy is tried with orders that last from a day to a year. Its levels are fitted on a
practice run. They're then tested on fresh draws that every policy shares, and raised where they
fall short.

An item's first units of demand, up to its opening stock, count neither as demand nor as served when
its service is judged. That goes for the stock that a blank `opening_stock` gives, too. With an
opening stock of 60, demand of 100 and 92 served from the shelf, it served 32 of 40, or 80.00%. That
share has to meet the target, and is the one in the report. Costs and the ledger cover the whole
run, opening stock included.

An item shows `untested` if it has a sale in its history, but the run had no demand for it beyond
its opening stock, or none at all. It doesn't block a recommendation, but raise `--days` before you
use its levels. Only an item that has never sold shows `no demand`.

## Seasons
Add a seasons.csv to get levels for each season. This tea shop's sales triple for six weeks a year:

    season,starts
    Quiet,12-27
    Busy,11-15

Run it with:

    tmp/main example/seasonal

Its report ends like this:

    Recommended: Joint order
    When any item is below its reorder point, top up every item.
    If the order is worth less than 300, add the cases that will sell soonest.

    Item   Case  Served  Target  Holding  Freight
    Tea      12  95.46%  95.00%   252.40   274.31
    Cocoa     6  95.74%  95.00%   129.72   138.69

    Quiet starts on 12-27. Change to these levels 2 days before.

    Item   Reorder below  Top up to  Served
    Tea                5        155  95.31%
    Cocoa              3         74  95.69%

    Busy starts on 11-15. Change to these levels 2 days before.

    Item   Reorder below  Top up to  Served
    Tea               24        532  95.80%
    Cocoa              7        189  95.90%

    Holding and freight come to 795.12 a year.

List two to twelve seasons, in any order, each with its own name and start. None can start on 02-29.
A season lasts until the next one starts, across New Year if need be. One is refused if it has no
day in the sales history, or if `--days` doesn't reach it.

The run follows the real calendar, and each day repeats a random past day of its season, from any
year. An item that wasn't on sale on the day that's drawn repeats one of its own days in that
season. If it has none, its other days stand in, and the report says so.

The kind of policy, and the days between periodic top-ups, stay the same all year. Each evening
looks `lead_days` ahead, and uses the levels, lots and rates of sales of that date's season. Stock,
back orders and orders on their way carry across seasons. The ledger gains `date` and `season`
columns, for the row's own day.

Each item has to meet its target in every season, all years together, as well as over the run. The
run's first units, up to the opening stock, count in no season. A season with no other demand shows
`untested`, or `no demand` if none of the days that it's drawn from had a sale.

The levels are tested together, so use them together. If deliveries are late or top-ups are far
apart, a busy season starts on stock from the season before, whose levels are then raised to cover
it. A very short peak can raise them a long way. And a season that lives on what the one before it
left over can have very low levels.

## Levels in cases
To get levels for shelf labels, add `--in-cases`, with any of the other options:

    tmp/main example --in-cases

Each level is rounded up to a whole number of the item's cases, in each season too. So House blend's
56 and 263 become 5 and 22:

    Item           Case  Reorder below  Top up to  Served  Target  Holding  Freight
    House blend      12              5         22  99.37%  99.00%   564.28   326.03
    Espresso         12              1         13  98.21%  95.00%   345.33   235.37
    Decaf             6              1          3  99.62%  95.00%    59.00    26.85
    Single origin     6              1          6  96.60%  90.00%   125.67    90.05

Count what's on hand and on order, less back orders, and leave out any part case. If that leaves you
owing even one unit, you're below a level of 0, and a part case that's owed counts as a whole one.

Rounded levels usually hold more stock, and they move the days on which you order, which can even
make an item miss its target. So they're tested too, and raised by whole cases where they fall
short. The report gives their own service and costs, and recommends the cheapest policy in whole
cases that meets the targets. That may not be the one that's cheapest in units: the example's Paper
Co changes from a periodic top-up to a joint order.

The sheets and the ledger still count in units. With `--in-cases`, the ledger follows the levels in
cases.

## Limits
**The figures are a sample.** On other draws, the example's items fall short of their targets by up
to about two points. An item that seldom sells, or a shorter run, can be off by several. All years
count together, so any one year can fall far short. A policy that wasn't tested may be cheaper.

**Your own shelves can do much worse if they differ from the simulation.**
- Sales are taken to be demand, so past days with an empty shelf understate it.
- Each day is drawn by itself, so trends and busy days that come in a row aren't modeled.
- Demand is taken to be level within a season. If yours builds up to a peak, split that season in
  two.
- Each order is late by itself, and never holds up the ones behind it.

**A target may be out of reach.** Shortages before the first delivery count, so a small
`opening_stock` can rule out a high target.

**With seasons, each item has a cap,** which is a year's sales, rounded up to whole cases, and at
least one case. A year's sales is its daily rate in each season times that season's days, in a year
of 365. Any larger lot or gap is cut to the cap, though a lot may still be raised to meet the
minimum. A reorder point or a periodic level goes above the cap only to meet a target. A season's
items are tried at the cap together, so now and then one stays above it that could have been cut
alone.

**With seasons, periodic top-ups are at most 56 days apart.** Unless they're each evening, the
report gives the date that they're counted from, as in "Every 3 days from 2026-10-06, top up each
item." Keep to it, since starting on another day can leave you short.

**A large shop takes minutes.** On four cores, 1,000 items take about a minute, or a few minutes if
they share one large minimum. With twelve seasons they take about five, and a large minimum, or many
items that sell only a few a year, can each make that twice as long or more.

**Numbers have ranges, so that the arithmetic stays exact.** Units and prices go up to a billion,
and prices have at most four decimal places. Lead times, delays and `--days` go up to 100,000. If a
total of money is too large to hold, the run stops with exit code 2.

## What's proved
These rules are proved for every simulated run that finishes.

**The books**
- Opening stock plus receipts minus shipments is closing stock, in whole units.
- Each unit of demand is shipped, back-ordered or lost, as its item specifies. Deliveries go to back
  orders first, and only what's then on hand counts as served from the shelf.
- Orders are whole cases. Each arrives in full after its day's wait, and until then it's on order.

**The orders**
- Each evening's order is decided from the stock that's on hand and on order, less back orders, so
  what's on its way isn't ordered again. A run places just the orders that its policy calls for.
- Before any filling out, an order has the fewest cases, or lots, that bring each item to its
  reorder point or its top-up level. No order is empty or under the minimum.
- Each evening uses the levels, lots and rates of sales of the season that's `lead_days` ahead.
- A joint order that's under the minimum gets the soonest-selling cases, as described above, and
  wouldn't meet the minimum without the last of them. Filling out always ends.

**The comparison**
- Every tested policy starts with the same stock, and faces the same demand on the same days, and
  the same wait for an order that's placed on the same day. Each day's demand for an item, and each
  wait, is one from the history.
- No item's demand comes from another season if it has history in this one.
- A tested policy's service and costs come from following that very policy, with its own levels,
  through the whole run. Each item's holding, and the freight, are right to the nearest cent.
- The recommended policy met every item's target on any demand beyond its opening stock, both over
  the run and in each season.
- No tested policy that met the targets costs less. A tie goes to the one that was tested first.
- Demand, and what's served of it, counts in the season of its day. The run's first units, up to the
  opening stock, count in none.
- There's a recommendation whenever a tested policy met the targets.
- All three kinds are always tested. A kind is only given up on if an item still misses its target
  with huge levels in every season: its opening stock, plus the minimum, plus the whole run's
  demand.
- The items' shares of the freight add up to it.

**Limits with seasons**
- No tested policy has a lot or a gap above its item's cap, except a lot that would be under the
  minimum with one case less. Working out the cap is only tested.
- No tested policy has periodic top-ups that are more than 56 days apart.

**Levels in cases**
- Every tested policy's reorder points and top-up levels are whole cases, in every season. All of
  the above holds for those very levels.
- Rounding takes each level up to the next whole case, and leaves one that's whole as it is.
- No top-up level is below its reorder point.
- Counting full cases finds an item low just when counting units does, and tops it up by as many
  cases. That doesn't go for filling out, where the test counts part cases too to see which will
  sell soonest.

## What's checked as it runs
No count of stock is ever negative, and arithmetic doesn't overflow. A level that's printed in cases
divides exactly, so printing never rounds it. If a check failed, the program would stop with a
panic.

## What's only tested
- Reading the sheets is only tested, and so is adding up each item's history and each season's rate
  of sales. That includes refusing a gap in the dates, a target above 0 and at most 1, and a wrong
  season.
- Tests check each day's date, and so which season it's in.
- They check that past days and delays come up equally often, that a supplier's items share a past
  day, and that the draws are independent.
- They check which order cycles and lots are tried, that the search finds low levels, and that it
  ends.
- They check that a reorder point or a periodic level is only above the cap to meet a target.
- They check that freight is shared by value.
- They check that `--in-cases` turns on the rules for cases, and starts from the levels found in
  units.
- The printed report, the ledger and the exit codes are only tested. That includes which items show
  `untested` or `no demand`, which may be new, the date that top-ups start on, and that each row has
  the levels, lot and case size of its own item and season.

The simulation and filling out are also compared with slow models. test/audit.py follows the printed
instructions through the ledger, case by case, and works out the report's figures again, with and
without seasons, and in units and in cases.

To run the proofs and then all of the tests:

    stet prove --thorough
    stet test --thorough --scripts
