import ./samples { item, seasons, supplier }

// Most tests need no seasons, and just the one scenario.
pub fn draw_sample(
  acme: Supplier,
  length: Days,
  seed: Int,
  purpose: Purpose = :judging,
  year: Calendar = Calendar {},
) -> Scenario {
  draw(acme, length, seed, purpose, year)
}

test "each past day comes up about equally often, for all items at once" {
  days = draw_sample(supplier([item([0, 1, 2, 3]), item([0, 10, 20, 30])]), 4000, 1).days
  expect days.all(day => day.demand[1] == 10 * day.demand[0])
  for units in 0..4 {
    expect 900 < days.count(day => day.demand[0] == units) < 1100
  }
}

test "deliveries are late as often as they were in the past" {
  days = draw_sample(Supplier { ..supplier([item([1])]), delays: [0, 0, 0, 5] }, 4000, 1).days
  expect days.all(day => day.wait == 2 or day.wait == 7)
  expect 900 < days.count(day => day.wait == 7) < 1100
}

test "the seed decides the scenario" {
  acme = supplier([item([0, 1, 2, 3])])
  expect draw_sample(acme, 50, 1) == draw_sample(acme, 50, 1)
  expect draw_sample(acme, 50, 1) != draw_sample(acme, 50, 2)
  expect draw_sample(acme, 50, 1) != draw_sample(acme, 50, 1, :practice)
}

test "demand and delays are independent, within a scenario and between the two" {
  acme = Supplier { ..supplier([item([0, 1])]), delays: [0, 1] }
  var tosses = List<List<Int>>()
  for purpose in Purpose.all {
    days = draw_sample(acme, 1000, 1, purpose).days
    tosses.push(days.map(day => Int(day.demand[0])))
    tosses.push(days.map(day => day.wait - acme.lead_days))
  }

  for i, first in tosses {
    for second in tosses[..i] {
      expect 430
        < List.filled_by(1000, day => first[day] == second[day]).count(is_same => is_same)
        < 570
    }
  }
}

test "demand doesn't depend on the delays" (seed: Int) {
  prompt = supplier([item([0, 1, 2, 3])])
  late = Supplier { ..prompt, delays: [0, 3, 9] }
  expect draw_sample(prompt, 20, seed).days.map(day => day.demand)
    == draw_sample(late, 20, seed).days.map(day => day.demand)
}

test "a newer item's own days come up about equally often" {
  days = draw_sample(supplier([item([1, 2, 3]), item([0, 0, 0, 0])]), 3000, 1).days
  for units in 1..=3 {
    expect 900 < days.count(day => day.demand[0] == units) < 1100
  }
}

// An item that has been on sale for this many days, and whose sales tell each day's age.
fn aged(days: Positive) -> catalog.Item { item(List.filled_by(days, i => Units(days - 1 - i))) }

test "each past day of a season comes up about equally often, from any year" {
  // The short season is December 31 and January 1.
  days = draw_sample(supplier([aged(400), aged(400)]), 100_000, 1, year: seasons([102, 1231])).days
  peak_ages = [0, 1, 365, 366]
  expect days.all(day => day.demand[0] == day.demand[1])
  expect days.all(day => peak_ages.has(day.demand[0]) == (day.season == 1))
  for age in peak_ages { expect 105 < days.count(day => day.demand[0] == age) < 170 }
}

test "a newer item repeats its own days in the season or, if it has none, any of its own" {
  // The last 2 days on record are in season 0, and the 4 before them in season 1.
  year = seasons([1231, 701])
  days = draw_sample(supplier([aged(6), aged(4), aged(2)]), 8000, 1, year: year).days
  expect days.all(day => day.season == 1 or day.demand is [0, 0, 0] | [1, 1, 1])

  late = days.filter(day => day.season == 1)
  expect late.all(day => day.demand[0] >= 4 or day.demand[1] == day.demand[0])
  expect late.all(day => day.demand is [2..=5, 2 | 3, 0 | 1])
  expect 1900 < late.count(day => day.demand[1] == 2) < 2100
  expect 1900 < late.count(day => day.demand[2] == 0) < 2100
}

test "a supplier may have no day at all in a season" {
  days = draw_sample(supplier([aged(2)]), 4000, 1, year: seasons([1231, 102])).days
  expect 1900 < days.count(day => day.demand[0] == 1) < 2100
}
