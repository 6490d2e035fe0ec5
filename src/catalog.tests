import ./samples { history }

test "average sales are rounded up to a whole unit" {
  expect [1, 3, 4].map(days => history([1, 0, 1]).sales_over(days)) == [1, 2, 3]
  expect history([0, 0]).sales_over(7) == 0
}
