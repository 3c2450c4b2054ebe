import ./samples { carrying, empty_plan, goods }

test "pallets are added until the slots run out" {
  outcome = top_up(empty_plan(carrying([goods("milk", 30, 1.0, 4.0)]), [6, 7]))
  expect outcome.plan.loading.left_behind == [4]
  expect outcome.obstacles == [[:no_free_slot, :no_free_slot]]
}

test "each compartment has its own reason" {
  job = carrying([goods("fish", 2, -25.0, -18.0), goods("bananas", 2, 13.0, 14.5)])
  outcome = top_up(empty_plan(job, [10, 3]))
  expect outcome.plan.loading.left_behind == [0, 2]
  expect outcome.obstacles[0] == []
  expect outcome.obstacles[1] is [:no_overlap, :weather(:overchilled(1, _), _)]
}

test "a pallet isn't added if it would take too much running time" {
  // 85% of 7320 W, less 2150 W from outside, leaves 4072 W.
  outcome = top_up(empty_plan(carrying([goods("asparagus", 26, 1.0, 4.0, heat: 1000.0)])))
  expect outcome.plan.loading.left_behind == [22]
  expect outcome.obstacles[0] is [:weather(:overloaded(_), 32.0)]
}
