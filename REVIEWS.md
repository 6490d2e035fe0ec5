# Reviews

## 2027-01-07, of c81580f
Tried: about 50 odd sheets and options (cut short, repeated, linked, odd names, a full disk), 1,500
shops at the limits of the ranges, and 50 items with twelve seasons, a large minimum or a target out
of reach. None panicked or took over a minute. A separate simulator also followed the printed advice
on fresh draws, for 300 made-up shops, in units and in cases. That's where the service figures below
come from, unless they're the report's or the ledger's.

### Bugs
**1. With seasons, a periodic top-up may only work from one start date, which the report doesn't
give.**

    suppliers.csv   supplier,lead_days,days_late,minimum,freight
                    Paper Co,10,,0,100
    items.csv       item,supplier,case_size,unit_cost,holding_cost,shortage
                    Bags,Paper Co,50,0.5,0.1,lost
    seasons.csv     season,starts
                    Quiet,01-15
                    Busy,11-15
    sales.csv       a row of Bags for each day of 2026: 2 units in Quiet, and 10 in Busy

- Right: a buyer who follows the report serves about 95%, as it promises. Either its levels hold
  whichever day they start on, or it says on which days to top up.
- Seen, with no options: "Every 365 days, top up each item", to 0 in Quiet (100.00% served) and to
  1,226 in Busy (95.25%). There's no warning, and it exits with 0. The ledger's first top-up is on
  2027-01-01, and from that day the figures hold. A buyer who starts on 2027-01-07 tops up to 0, and
  orders nothing for ten years. One who starts on 02-01 serves under 1% over all 50 years.
- It isn't just yearly orders. Of 244 shops with seasons, 32 were told to top up every 91, 182 or
  365 days. In 23 of those, another start day left an item over 10 points short in some season.

**2. Minor: a seasons.csv that's a broken link is taken to mean no seasons.** In a copy of
example/seasonal, rename seasons.csv, and run `ln -s seasons-2026.csv seasons.csv`.

- Right: a refusal, with exit code 2. NOTES.md says that one that can't be read is refused.
- Seen: all-year levels, with no warning and exit code 0. They serve 91% of Tea in Busy, not 95%.

### For the owner to decide
Each of these follows README.md or NOTES.md, exits with 0, and could hurt a buyer. Worst first.

1. **Should a late delivery hold up the ones behind it?** Now each is late by itself. Take 10 sales
   a day, back orders, cases of 1, `lead_days` 10, `days_late` of `0 0 0 14`, and no freight or
   minimum. The advice is to order daily below 159, for 95.23%. If orders arrive in the order they
   were placed, that serves 9%.
2. **Should a season meet its target in the coming years?** Now all 50 count together. One shop's
   report showed 92.17% for an item in October, and its ledger served none of it in the first four
   Octobers. Even steady sales did this in part: a winter shown at 96.33% got 52% in 2027.
3. **Should a season with very little history get a warning?** End example/seasonal's sales on
   11-14, and add a row of 0 units for 11-15. All six weeks of Busy then rest on that one day, and
   get levels of 0, with `no demand`.
4. **Should a shorter gap in the dates get a warning?** Add `2027-01-10,Decaf,1` to the example's
   sales, 70 days after the rest. House blend's top-up level falls from 263 to 114.
5. **Should repeated sales get a warning?** Paste the example's rows in twice, and they add up.
   House blend's levels go from 56 and 263 to 125 and 401.
6. **In cases, should filling out count full cases too?** The test picks the soonest-selling case
   from the exact units, while the report says to leave out any part case. Doing that cost one shop
   8 points on an item in one season. No other shop fell more than 3 points short by it.
7. **Should a few units beyond the opening stock count as a test?** A mug that sells once a week,
   with an opening stock of 2,570, showed 100.00% and no warning. And `--ledger` never warns of an
   untested item.

NOTES.md's open question still stands: `--in-cases` can change the policy, and not just its units.

## 2027-01-07, of 0cc3a7f
The code is the same as above, so those two bugs are still there. This review looked at costs, short
seasons, sales that don't fit the model, and size. Figures for other draws, or for other sales, come
from a separate simulator that follows the printed report.

These turned up nothing:
- About 70 odd cells, headings and encodings, options in any order, and the 24 given cases.
- 380 made-up shops, each with another seed, higher targets, `--in-cases`, and any seasons reversed.
- 60 shops' reports and ledgers, against builds from before `--in-cases` and before seasons.
- 1,000 items took 78 seconds, 156 with a large minimum, and 232 with twelve seasons, as README.md
  says. With both, for which it gives no figure, they took 14 minutes and over 5 GB.

### Bug
**3. A short season can get a level of many years' sales, which the run never orders up to. The
policy is then recommended as the cheapest, at a third of what it costs to follow.**

    suppliers.csv   supplier,lead_days,days_late,minimum,freight
                    Card Co,14,,0,20
    items.csv       item,supplier,case_size,unit_cost,holding_cost,shortage
                    Cards,Card Co,25,2,0.5,lost
    seasons.csv     season,starts
                    Peak,02-12
                    Quiet,02-15
    sales.csv       a row of Cards for each day of 2026: 20 units on 02-12, 02-13 and 02-14,
                    10 on the 1st, 8th, 15th and 22nd of each month, and 0 on the other days

- Right: the shop sells 540 a year, so it shouldn't be told to buy nearly seven years' stock for a
  three-day peak. The advice should cost about what's shown, and no more than the other kinds.
- Seen, with no options: a joint order, at 103.34 a year, against 115.04 and 119.59 for the other
  kinds. Peak's levels are to reorder below 27 and **top up to 3,667**, and Quiet's are 15 and 257.
  There's no warning, and it exits with 0.
- The ledger's largest order is 275, so the figure has none of that level's cost. On the ledger's
  demand, the simulator gives the same orders and the same 103.34.
- On 200 other draws of 50 years, the advice placed an order of over 3,000 units in 186, and within
  ten years in 77. It cost 305 a year on average. With Peak topped up to 257, it cost 105.
- It can be worse. Take cases of 1, back orders, Quiet from 02-13, and sales of 10 on 02-12 and 5 on
  each 1st and 15th. That's 130 a year, and Peak is topped up to 3,658. It shows 51.33, and costs
  494. `--in-cases` gives the same advice.
- Of about 3,900 one-item shops with a peak of one to seven days, 87 got a level or a lot of over
  five years' sales. For 17, one of ten other draws cost over twice what was shown. Fixed reorder
  points do it too, with lots such as 3,650 for an item that sells 385 a year. And one periodic
  top-up was to 84,040 in a two-day season, for an item that sells 471 a year.

### For the owner to decide
Each of these follows SPEC.md, README.md or NOTES.md, exits with 0, and gives no warning. Worst
first. Question 1 above is already settled as built, by the ticket in 0250edf.

8. **Should a new item with no `on_sale_from` get a warning?** Give an item 10 sales a day for just
   the last 31 days of a year's history. It's topped up to 34 every 21 days, for 95.46%. At 10 a
   day, that serves 17%.
9. **Should busy days that come in a row get a warning?** Each day is drawn by itself. Take 30 sales
   a day on the 1st to the 7th of each month and 5 on the others, with `lead_days` 7. The advice
   shows 95.07%, and serves 62% of that very history, played in order. Twelve seasons can't
   describe it.
10. **Should an item that has sales ever show `no demand`?** With `--days 365`, a pump that sold
    once in each of three years did, beside a daily seller, for 8 of 20 seeds. Five of those said to
    reorder it below 0, which for lost sales is never. Nothing said to raise `--days`.
11. **Should there be a limit on how long a back order waits?** Of 137 made-up shops' ledgers, four
    kept one waiting over 150 days. The longest was 691, until an order reached the minimum.
12. **Should weekly or monthly totals in sales.csv get a warning?** Each is taken as one day's sales.
    With `lead_days` 3, 10 a day is reordered below 13. As weekly rows of 70 it's 77, and as monthly
    rows of 300 it's 295.
