import ./samples { history, seasons }

test "average sales are rounded up to a whole unit" {
  expect [1, 3, 4].map(days => history([1, 0, 1]).rate(0).sales_over(days)) == [1, 2, 3]
  expect history([0, 0]).rate(0).sales_over(7) == 0
}

test "a season's rate is from its own days, or from all days if it has none" {
  // These are the days from December 29 to January 1.
  past = history([7, 30, 20, 1], seasons([101, 1230, 601, 701]))
  expect [0, 1, 2, 3].map(season => past.rate(season).mean()) == [1.0, 25.0, 14.5, 7.0]
}

test "a season's rate takes all years together, and is 0 if it has days but no sales" {
  past = history([9] + List.filled(364, 0) + [2], seasons([101, 102]))
  expect past.rate(0) == Rate { total: 11, days: 2 }
    and past.rate(1) == Rate { total: 0, days: 364 }
}
