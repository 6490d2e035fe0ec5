import ./input
import ./samples { item, seasons, supplier }
import ./stock
import ./scenario

// It sells a case a day.
fn steady() -> Supplier {
  Supplier { ..supplier([Item { ..item([6]), target: 100 }]), freight: 0.60 }
}

test "a section compares the kinds of policy, and spells out the cheapest" {
  // Every kind can order 4 cases every 4 days. The shelf then closes with 9 units on average.
  expect section(comparison.compare_sample(steady(), 400, 1)) == """
    == Acme ==

    Policy               Tested  Orders  Holding  Freight  Total
    Fixed reorder point      10    91.3    32.85    54.75  87.60
    Periodic top-up          10    91.3    32.85    54.75  87.60
    Joint order              10    91.3    32.85    54.75  87.60

    Recommended: Fixed reorder point
    Each evening, order enough lots to bring each item back to its reorder point.

    Item  Case  Reorder below  Cases in a lot   Served   Target  Holding  Freight
    Tea      6              7               4  100.00%  100.00%    32.85    54.75

    """
}

test "when nothing meets the targets, it says how close each item came" {
  jam = Item { ..item([5]), name: "Jam", target: 100, opening_stock: 0 }
  text = section(comparison.compare_sample(supplier([jam, item([0])]), 100, 1))
  expect text.count("misses a target") == 3 and not text.contains("Recommended")
  expect text.ends_with("""
    Item  Best served   Target
    Jam        98.00%  100.00%
    Tea     no demand   95.00%

    """)
}

const untested_line =
  "An untested item never sold more than its opening stock. Raise --days to test its levels."

test "the best served leaves out the opening stock, and untested items get one note" {
  // Jam misses 7 units before the first delivery, so it serves 490 of the 497 beyond its opening 3.
  jam = Item { ..item([5]), name: "Jam", target: 100, opening_stock: 3 }
  teas = [99, 100, 101].map(opening => Item { ..item([1]), opening_stock: opening })
  expect section(comparison.compare_sample(supplier([jam] + teas), 100, 1)).ends_with("""
    Item  Best served   Target
    Jam        98.59%  100.00%
    Tea       100.00%   95.00%
    Tea      untested   95.00%
    Tea      untested   95.00%

    {untested_line}

    """)
}

test "an untested item doesn't block a recommendation for the others" {
  idle = Item { ..item([1]), name: "Jam", target: 100, opening_stock: 400 }
  text = section(comparison.compare_sample(supplier([idle, item([60]), idle]), 400, 1))
  expect text.contains("Recommended: ") and text.count("untested  100.00%") == 2
  expect text.count(untested_line) == 1 and text.ends_with("\n\n{untested_line}\n")
}

test "an item with no demand isn't untested, whatever its opening stock" {
  idle = Item { ..item([0]), opening_stock: each(0, 5) }
  text = section(comparison.compare_sample(supplier([idle]), 20, 1))
  expect text.contains("no demand") and not text.contains("untested")
}

test "the instructions say what to do about a minimum" {
  acme = Supplier { ..steady(), minimum: 1500 }
  expect instructions(:periodic(7), acme, Calendar {})
    == "Every 7 days, top up each item.\nIf the order is worth less than 1,500, skip it until the next time."
  expect instructions(:reorder_point([[1]]), acme, Calendar {})
    .ends_with("1,500, wait until more is due.")
  expect instructions(:joint([[1]]), acme, Calendar {})
    .ends_with("1,500, add the cases that will sell soonest.")
}

test "with seasons, top-ups give the run's first date, unless they're each evening" {
  year = seasons([101, 701], "2026-12-31")
  expect instructions(:periodic(2), steady(), year)
    == "Every 2 days from 2027-01-01, top up each item."
  expect instructions(:periodic(1), steady(), year) == "Each evening, top up each item."
}

// Tea's orders are worth 60 in all, and jam's 240.
fn advice_for(take method: Method, orders: Size = 10) -> Text {
  jam = Item { ..item([1]), name: "Jam", case_size: 12, unit_cost: 2 }
  chosen = Trial {
    policy: Policy { method, levels: [[30, 4]] },
    outcomes: [
      Outcome {
        target: 95,
        overall: Service { demanded: 300, from_shelf: 290 },
        cases_ordered: 10,
        holding: 7,
      },
      Outcome {
        target: 80,
        overall: Service { demanded: 10, from_shelf: 9 },
        cases_ordered: 10,
        holding: 3,
      },
    ],
    orders,
    holding: 10,
    freight: 50,
    cost: 60,
  }

  advice(chosen, supplier([item([1]), jam]), Calendar {}, :units)
}

test "a joint order's settings are under the right headings, beside each item's own figures" {
  expect advice_for(:joint([[5, 7]])) == """
    When any item is below its reorder point, top up every item.

    Item  Case  Reorder below  Top up to  Served  Target  Holding  Freight
    Tea      6             30         35  96.66%  95.00%     7.00    10.00
    Jam     12              4         11  90.00%  80.00%     3.00    40.00

    """
}

test "a daily top-up's level is what to top up to" {
  expect advice_for(:periodic(1)) == """
    Each evening, top up each item.

    Item  Case  Top up to  Served  Target  Holding  Freight
    Tea      6         30  96.66%  95.00%     7.00    10.00
    Jam     12          4  90.00%  80.00%     3.00    40.00

    """
}

test "the best that an item was served is from whichever trial served it best" {
  // Tea's level has to be raised in some trials, and nothing can save jam.
  jam = Item { ..item([5]), name: "Jam", target: 100, opening_stock: 0 }
  compared =
    comparison.compare_sample(supplier([Item { ..item([0, 1, 9]), target: 100 }, jam]), 100, 1)
  expect compared.trials.any(tried => not tried.outcomes[0].meets_target())
  expect shortfalls(compared).contains("Tea       100.00%  100.00%")
}

test "a joint order tops up to the level plus the gap" {
  expect settings(Policy { method: :joint([[5, 7]]), levels: [[1, 2]] }, 0, 1, 1) == [2, 9]
}

test "in cases, the levels are divided by the case size, and a lot isn't" {
  levels: List<List<stock.Count>> = [[0, 60]]
  expect settings(Policy { method: :joint([[0, 204]]), levels }, 0, 1, 12) == [5, 22]
  expect settings(Policy { method: :reorder_point([[1, 24]]), levels }, 0, 1, 12) == [5, 24]
  expect settings(Policy { method: :periodic(7), levels }, 0, 0, 12) == [0]
}

test "a run with few orders is flagged" {
  expect section(comparison.compare_sample(steady(), 5, 1)).contains("Raise --days")
  expect advice_for(:periodic(1), 9).ends_with("just 9 orders. Raise --days to be surer.\n")
}

test "a name can't put control characters on the terminal" {
  acme = Supplier { ..supplier([Item { ..item([1]), name: "\u{1b}[2J" }]), name: "\u{1b}[2J" }
  expect not section(comparison.compare_sample(acme, 20, 1)).contains("\u{1b}")
}

test "nor can an item's that may be new" {
  acme = supplier([Item { ..item(List.filled(31, 0) + [1]), name: "\u{1b}[2J" }])
  text = section(comparison.compare_sample(acme, 20, 1))
  expect text.contains("first sold") and not text.contains("\u{1b}")
}

test "nor can a season's, or an item's in a season's notes" {
  var year = seasons([101, 105])
  year.seasons[1].name = "\u{1b}[2J"
  acme = supplier([Item { ..item([1], year), name: "\u{1b}[2J", opening_stock: each(0, 2) }])
  text = section(comparison.compare_sample(acme, 20, 1, year))
  expect text.contains("has no history") and not text.contains("\u{1b}")
}

test "when nothing meets the targets, each season says how close each item came" {
  // Jam misses the first 2 of season 0's 3 days.
  year = seasons([101, 105])
  jam = Item { ..item([5], year), name: "Jam", opening_stock: 0 }
  tea = Item { ..item([1], year), target: 100, opening_stock: 3 }
  expect shortfalls(comparison.compare_sample(supplier([jam, tea]), 100, 1, year)) == """
    Item  Best served   Target
    Jam        98.00%   95.00%
    Tea       100.00%  100.00%

    S0 starts on 01-01.

    Item  Best served   Target
    Jam        33.33%   95.00%
    Tea      untested  100.00%

    {untested_line}

    S1 starts on 01-05.

    Item  Best served   Target
    Jam       100.00%   95.00%
    Tea       100.00%  100.00%

    Jam has no history in S1, so its other days stand in.
    Tea has no history in S1, so its other days stand in.

    """
}

table SaleDay | days_in: Int {
  first       | 0
  last_early  | 30
  first_late  | 31
  last        | 60
}

data Sale { day: SaleDay, is_zero: Bool }
data Listed { sales: [Sale?; 3], has_date: Bool }

test "a section ends with a line for just those undated items that first sold late" (
  listed: [Listed; 3],
  has_seasons: Bool,
) {
  var items = "item,supplier,case_size,unit_cost,holding_cost,shortage,opening_stock,on_sale_from\n"
  var sales = "date,item,units\n2026-01-01,I0,0\n2026-03-02,I0,0\n", expected = ""
  date_of = ["2026-01-01", "2026-01-31", "2026-02-01", "2026-03-02"]
  for i, entry in listed {
    items.add("I{i},Acme,1,1,1,lost,0,{if entry.has_date { "2025-06-01" } else { "" }}\n")
    rows = entry.sales.filter_map(sale => sale)
    for sale in rows {
      sales.add("{date_of[Int(sale.day)]},I{i},{if sale.is_zero { 0 } else { 90 }}\n")
    }

    first = rows.filter(sale => not sale.is_zero).min_by(sale => sale.day.days_in) else continue
    if entry.has_date or first.day is :first | :last_early { continue }
    expected.add("I{i} first sold on {date_of[Int(first.day)]}. ")
    expected.add("If it's new, give it an on_sale_from, or its levels will be too low.\n")
  }

  suppliers = "supplier,lead_days,days_late,minimum,freight\nAcme,2,,0,0\n"
  seasons_text: Text? = if has_seasons { "season,starts\nA,03-02\nB,03-05\n" } else { none }
  found = input.parse(suppliers, items, sales, seasons_text, 95)
  text = section(comparison.compare_sample(found.suppliers[0], 9, 1, found.calendar))
  expect text.count("first sold") == expected.count("first sold") and not text.ends_with("\n\n")
  expect expected.is_empty() or text.ends_with("\n\n{expected}") and not text.contains("\n\n\n")
}

// Whether it sold on each of the last few days.
data SlowSeller { sold: [Bool; 6], days_on_sale: DaysOnSale }
type DaysOnSale = Int where 1 <= it <= 6

test "no demand is shown just where no draw could have had any, and untested has its line" (
  sellers: [SlowSeller; 2],
  seed: u8,
  has_seasons: Bool,
  is_blocked: Bool,
) {
  year = if has_seasons { seasons([101, 103, 1230]) } else { Calendar {} }
  slow = List.filled_by(2, i => {
    sold = sellers[i].sold.first_items(sellers[i].days_on_sale)
    Item {
      ..item(sold.map(is_sold => catalog.Units(if is_sold { 1 } else { 0 })), year),
      name: "I{i}",
    }
  })

  jam = Item {
    ..item([5], year),
    name: "Jam",
    target: 100,
    opening_stock: if is_blocked { 0 } else { 10 },
  }

  acme = supplier(slow + [jam])
  text = section(comparison.compare_sample(acme, if has_seasons { 3 } else { 1 }, seed, year))

  // The first table is for the whole run, and the others are for the seasons.
  tables = text.split_text("\nItem ").list()[1..]
  days = scenario.draw(acme, 20_000, seed, :practice, year).days
  expect tables.size == 1 + year.seasons.size
  for t, shown in tables {
    has_untested = shown.lines()[1..=acme.items.size].any(row => row.contains("untested"))
    expect shown.count(untested_line) == if has_untested { 1 } else { 0 }
    for i in 0..slow.size {
      row = shown.lines()[1 + i]
      may_sell = days.any(day => (t == 0 or day.season == t - 1) and day.demand[i] > 0)
      expect row.contains("no demand") == not may_sell
    }
  }
}
