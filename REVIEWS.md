# Reviews

## 2027-01-07, of c81580f
Tried: about 50 odd sheets and options (cut short, repeated, linked, odd names, a full disk), 1,500
shops at the limits of the ranges, and 50 items with twelve seasons, a large minimum or a target out
of reach. None panicked or took over a minute. A separate simulator also followed the printed advice
on fresh draws, for 300 made-up shops, in units and in cases. That's where the service figures below
come from, unless they're the report's or the ledger's.

### Bugs
**1. With seasons, a periodic top-up may only work from one start date, which the report doesn't
give.**

    suppliers.csv   supplier,lead_days,days_late,minimum,freight
                    Paper Co,10,,0,100
    items.csv       item,supplier,case_size,unit_cost,holding_cost,shortage
                    Bags,Paper Co,50,0.5,0.1,lost
    seasons.csv     season,starts
                    Quiet,01-15
                    Busy,11-15
    sales.csv       a row of Bags for each day of 2026: 2 units in Quiet, and 10 in Busy

- Right: a buyer who follows the report serves about 95%, as it promises. Either its levels hold
  whichever day they start on, or it says on which days to top up.
- Seen, with no options: "Every 365 days, top up each item", to 0 in Quiet (100.00% served) and to
  1,226 in Busy (95.25%). There's no warning, and it exits with 0. The ledger's first top-up is on
  2027-01-01, and from that day the figures hold. A buyer who starts on 2027-01-07 tops up to 0, and
  orders nothing for ten years. One who starts on 02-01 serves under 1% over all 50 years.
- It isn't just yearly orders. Of 244 shops with seasons, 32 were told to top up every 91, 182 or
  365 days. In 23 of those, another start day left an item over 10 points short in some season.

**2. Minor: a seasons.csv that's a broken link is taken to mean no seasons.** In a copy of
example/seasonal, rename seasons.csv, and run `ln -s seasons-2026.csv seasons.csv`.

- Right: a refusal, with exit code 2. NOTES.md says that one that can't be read is refused.
- Seen: all-year levels, with no warning and exit code 0. They serve 91% of Tea in Busy, not 95%.

### For the owner to decide
Each of these follows README.md or NOTES.md, exits with 0, and could hurt a buyer. Worst first.

1. **Should a late delivery hold up the ones behind it?** Now each is late by itself. Take 10 sales
   a day, back orders, cases of 1, `lead_days` 10, `days_late` of `0 0 0 14`, and no freight or
   minimum. The advice is to order daily below 159, for 95.23%. If orders arrive in the order they
   were placed, that serves 9%.
2. **Should a season meet its target in the coming years?** Now all 50 count together. One shop's
   report showed 92.17% for an item in October, and its ledger served none of it in the first four
   Octobers. Even steady sales did this in part: a winter shown at 96.33% got 52% in 2027.
3. **Should a season with very little history get a warning?** End example/seasonal's sales on
   11-14, and add a row of 0 units for 11-15. All six weeks of Busy then rest on that one day, and
   get levels of 0, with `no demand`.
4. **Should a shorter gap in the dates get a warning?** Add `2027-01-10,Decaf,1` to the example's
   sales, 70 days after the rest. House blend's top-up level falls from 263 to 114.
5. **Should repeated sales get a warning?** Paste the example's rows in twice, and they add up.
   House blend's levels go from 56 and 263 to 125 and 401.
6. **In cases, should filling out count full cases too?** The test picks the soonest-selling case
   from the exact units, while the report says to leave out any part case. Doing that cost one shop
   8 points on an item in one season. No other shop fell more than 3 points short by it.
7. **Should a few units beyond the opening stock count as a test?** A mug that sells once a week,
   with an opening stock of 2,570, showed 100.00% and no warning. And `--ledger` never warns of an
   untested item.

NOTES.md's open question still stands: `--in-cases` can change the policy, and not just its units.
