import ./samples { history, seasons }

test "average sales are rounded up to a whole unit" {
  expect [1, 3, 4].map(days => history([1, 0, 1]).rate(0).sales_over(days)) == [1, 2, 3]
  expect history([0, 0]).rate(0).sales_over(7) == 0
}

test "a season's rate is from its own days, or from all days if it has none" {
  // These are the days from December 29 to January 1.
  past = history([7, 30, 20, 1], seasons([101, 1230, 601, 701]))
  expect [0, 1, 2, 3].map(season => past.rate(season).mean()) == [1.0, 25.0, 14.5, 7.0]
}

test "a season's rate takes all years together, and is 0 if it has days but no sales" {
  past = history([9] + List.filled(364, 0) + [2], seasons([101, 102]))
  expect past.rate(0) == Rate { total: 11, days: 2 }
    and past.rate(1) == Rate { total: 0, days: 364 }
}

test "a year's sales are each season's rate times its days, whether or not it's a leap year" {
  // Season 0 has 2 days, and sold 100 on one of them. Season 1 has 1 day, and no history.
  year = seasons([227, 301, 302], each("2027-02-27", "2028-02-27"))
  expect history([1, 0, 100], year).year_of_sales == 100 * 2 + 362 / 2 + 34
}

fn monthly(last_on_record: Str) -> Calendar {
  seasons(List.filled_by(12, month => calendar.MonthDay(101 + 100 * month)), last_on_record)
}

test "a history of whole years gives its exact average, rounded up just once" (
  sales: [(u16, Units)],
) {
  var daily = List.filled(3 * 365, Units(0))
  for (day, units) in sales { daily[Int(day) % daily.size] = units }
  expect history(daily, monthly("2027-12-31")).year_of_sales == daily.sum().ceil_div(3)
}

test "a year's sales are exact for the largest sales over a long history" {
  daily = List.filled(40_000, Units(1_000_000_000))
  expect history(daily, monthly("2027-12-31")).year_of_sales == 365_000_000_000
}
