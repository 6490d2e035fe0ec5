import ./catalog { Item }
import ./samples { item, supplier }

test "confirming raises a level that falls short, and leaves one that's more than enough" {
  tea = Item { ..item([5]), case_size: 1, target: 100, opening_stock: 10 }
  acme = supplier([tea, tea])
  trials = confirm(
    acme,
    Policy { method: :periodic(7), levels: [[37, 60]] },
    scenario.draw_sample(acme, 400, 1),
    :units,
  )
  expect trials.map(tried => (tried.policy.levels[0][0], tried.meets_targets()))
    == [(37, false), (38, false), (40, true)]
  expect trials.all(tried => tried.policy.levels[0][1] == 60)
}

test "confirming in cases raises a level by whole cases" {
  tea = Item { ..item([5]), target: 100, opening_stock: 10 }
  acme = supplier([tea, tea])
  policy = Policy { method: :periodic(7), levels: [[24, 60]] }
  trials = confirm(acme, policy, scenario.draw_sample(acme, 400, 1), :cases)
  expect trials.map(tried => (tried.policy.levels[0][0], tried.meets_targets()))
    == [(24, false), (30, false), (36, false), (42, true)]
  expect trials.all(tried => tried.policy.levels[0][1] == 60)
}
