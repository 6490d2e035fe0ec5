import random
import ./catalog { Amount }
import ./samples { item, supplier }

fn spare_of(items: [Item], units: [Int]) -> List<Spare> {
  List.filled_by(items.size, i => Spare { units: units[i], rate: items[i].history.rate(0) })
}

fn filled(take items: List<Item>, minimum: Amount, units: [Int]) -> List<Count> {
  spare = spare_of(items, units)
  var cases = List.filled(items.size, Count(0))
  fill_out(Supplier { ..supplier(items), minimum }, spare, edit cases)
  cases
}

test "an item doesn't get a second case ahead of another's that sells sooner" {
  // The first item's cases are gone after 1, 2 and 3 days, and the second's after 1.5.
  expect filled([item([6]), item([4])], 24, [0, 0]) == [3, 1]
  expect filled([item([6]), item([6])], 24, [0, 18]) == [4, 0]
  expect filled([item([6]), item([6])], 30, [12, 0]) == [2, 3]
}

test "it stops at the case that meets the minimum, though it adds many at once" {
  // The first item's 20th case and the second's 300th both sell on day 100.
  items = [Item { ..item([1]), case_size: 5 }, Item { ..item([3]), case_size: 1 }]
  var cases: List<Count> = [3, 0]
  fill_out(Supplier { ..supplier(items), minimum: 396 }, spare_of(items, [0, 0]), edit cases)
  expect cases == [20, 299]
}

test "of cases that sell at the same time, the item that's listed first gets one" {
  // Both take 60 days. In floating point, 66 / 1.1 is less than 6 / 0.1.
  slow = item([1, 0, 0, 0, 0, 0, 0, 0, 0, 0])
  fast = item([11, 0, 0, 0, 0, 0, 0, 0, 0, 0])
  expect filled([slow, fast], 1, [0, 60]) == [1, 0]
  expect filled([fast, slow], 1, [60, 0]) == [1, 0]
}

test "if nothing ever sells, the first item makes up the minimum" {
  expect filled([item([0]), item([0])], 60, [50, 0]) == [10, 0]
}

test "the largest sales, spare stock and minimum don't overflow" {
  sand = Item { ..item(List.filled(3650, 1_000_000_000)), case_size: 1, unit_cost: 0.0001 }
  rare = Item { ..item([1] + List.filled(3649, 0)), case_size: 1_000_000_000 }
  expect filled([rare, sand], 1_000_000_000, [0, 1_000_000_000_000_000]) == [0, 10_000_000_000_000]
}

test "a long list of items that tie is filled out quickly" {
  // Each case is worth 6, so the first half of the list gets one each.
  cases = filled(List.filled(100_000, item([1])), 300_000, List.filled(100_000, 0))
  expect cases == List.filled(50_000, Count(1)) + List.filled(50_000, Count(0))
}

// The order in which a sheet lists its items, by how soon each would sell a case.
type Listing = soonest_first | soonest_last | soonest_at_ends | in_sections | three_ties | shuffled

fn ranks(listing: Listing, size: Positive) -> List<Int> {
  var rng = random.new(1)
  List.filled_by(size, i => match listing {
    :soonest_first => i
    :soonest_last => size - i
    :soonest_at_ends => min(i, size - i)
    :in_sections => i % (size / 2)
    :three_ties => rng.below(3)
    :shuffled => rng.below(size)
  })
}

// A search that took a pass over the list for each item would run out of time here.
test "filling out is quick, however a long list is ordered and however many cases each item gets" {
  (size, rounds) = (40_000, each(0, 5))
  spare = ranks(each(Listing.all), size)

  // A case outlasts any spare stock, so the items take turns. The minimum ends halfway through one.
  crate = Item { ..item([1]), case_size: 100_000, unit_cost: 0.0001 }
  cases = filled(List.filled(size, crate), Amount(10 * (rounds * size + size / 2)), spare)

  turns = List.filled_by(size, i => i).sorted_by(i => spare[i])
  expect turns[..size / 2].all(i => cases[i] == rounds + 1)
  expect turns[size / 2..].all(i => cases[i] == rounds)
}

type Few = Int where 1 <= it <= 5
type Small = Int where 0 <= it <= 30
type Minimum = Int where 0 <= it <= 2000

// It sold `sold` units in `days` days, and the order starts with `wanted` cases.
data Setup { case_size: Few, cost: Few, sold: Small, days: Few, spare: Small, wanted: Few }

// A slow model of the README's rule, which shares no code with the program.
fn one_at_a_time(setups: [Setup], minimum: Int) -> List<Int> {
  var cases = setups.map(setup => setup.wanted - 1)
  var value = setups.sum(setup => (setup.wanted - 1) * setup.case_size * setup.cost)
  while value < minimum {
    // These numbers are so small that one division can't make or break a tie.
    times = List.filled_by(setups.size, i => {
      setup = setups[i]
      units = setup.spare + (cases[i] + 1) * setup.case_size
      if setup.sold == 0 { F64.infinity() } else { F64(units * setup.days) / F64(setup.sold) }
    })

    next = times.find_min_by(time => time) else panic("there's an item")
    cases[next] += 1
    value += setups[next].case_size * setups[next].cost
  }

  cases
}

test "matches adding one case at a time" (first: Setup, others: List<Setup>, margin: Minimum) {
  setups = [first] + others
  items = setups.map(setup => Item {
    ..item([setup.sold] + List.filled(setup.days - 1, 0)),
    case_size: setup.case_size,
    unit_cost: Amount(setup.cost),
  })

  minimum = margin + setups.sum(setup => (setup.wanted - 1) * setup.case_size * setup.cost)
  acme = Supplier { ..supplier(items), minimum: Amount(minimum) }
  var cases = setups.map(setup => Count(setup.wanted - 1))
  fill_out(acme, spare_of(items, setups.map(setup => Int(setup.spare))), edit cases)
  expect cases.map(count => Int(count)) == one_at_a_time(setups, minimum)
}
