fn without_checkpoints(take setup: Scenario) -> Scenario {
  for edit machine in setup.machines {
    for edit task in machine.tasks { task.checkpoint = none }
  }

  setup
}

test "asking for checkpoints changes nothing else" (checkpoints: Percent, seed: u64) {
  recipe = Recipe { spread: 60, seed }
  expect without_checkpoints(from(Recipe { ..recipe, checkpoints })) == from(recipe)
}

// Of 1,000 tasks.
fn count_with(checkpoints: Percent) -> Int {
  from(Recipe { leaving: 100, tasks: 10, checkpoints })
    .works()
    .count(work => work.checkpoint is not none)
}

expect count_with(0) == 0 and count_with(100) == 1000
expect 250 <= count_with(30) <= 350
