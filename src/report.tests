import ./catalog { Item }
import ./samples { item, supplier }

// It sells a case a day.
fn steady() -> Supplier {
  Supplier { ..supplier([Item { ..item([6]), target: 100 }]), freight: 0.60 }
}

test "a section compares the kinds of policy, and spells out the cheapest" {
  // Every kind can order 4 cases every 4 days. The shelf then closes with 9 units on average.
  expect section(comparison.compare(steady(), 400, 1)) == """
    == Acme ==

    Policy               Tested  Orders  Holding  Freight  Total
    Fixed reorder point      10    91.3    32.85    54.75  87.60
    Periodic top-up          10    91.3    32.85    54.75  87.60
    Joint order              10    91.3    32.85    54.75  87.60

    Recommended: Fixed reorder point
    Each evening, order enough lots to bring each item back to its reorder point.

    Item  Case  Reorder below  Cases in a lot   Served   Target  Holding  Freight
    Tea      6              7               4  100.00%  100.00%    32.85    54.75

    """
}

test "when nothing meets the targets, it says how close each item came" {
  jam = Item { ..item([5]), name: "Jam", target: 100, opening_stock: 0 }
  text = section(comparison.compare(supplier([jam, item([0])]), 100, 1))
  expect text.count("misses a target") == 3 and not text.contains("Recommended")
  expect text.ends_with("""
    Item  Best served   Target
    Jam        98.00%  100.00%
    Tea     no demand   95.00%

    """)
}

test "the instructions say what to do about a minimum" {
  acme = Supplier { ..steady(), minimum: 1500 }
  expect instructions(:periodic(7), acme)
    == "Every 7 days, top up each item.\nIf the order is worth less than 1,500, skip it until the next time."
  expect instructions(:reorder_point([1]), acme).ends_with("1,500, wait until more is due.")
  expect instructions(:joint([1]), acme).ends_with("1,500, add the cases that will sell soonest.")
}

test "a joint order tops up to the level plus the span" {
  expect settings(Policy { method: :joint([5, 7]), levels: [1, 2] }, 1) == [2, 9]
}

test "a run with few orders is flagged" {
  expect section(comparison.compare(steady(), 5, 1)).contains("Raise --days")
}

test "a name can't put control characters on the terminal" {
  acme = Supplier { ..supplier([Item { ..item([1]), name: "\u{1b}[2J" }]), name: "\u{1b}[2J" }
  expect not section(comparison.compare(acme, 20, 1)).contains("\u{1b}")
}
