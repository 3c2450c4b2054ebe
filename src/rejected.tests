// The loading that the page shows as "Rejected:".
import ./random_jobs { road_job }
import ./samples { carrying, goods, summer }
import ./search { run }
import ./temperature { Range }

test "the loading with the most pallets that the unit can't hold is kept, with its trouble" {
  var job = summer()
  expect run(Frozen.of(job)).rejected is none

  job.forecast.max = 44.0
  expect run(Frozen.of(job)).rejected?.loading.pallet_count() == 24
  expect run(Frozen.of(job)).rejected?.obstacle is some(:weather(:overloaded(_), _))

  job.forecast = Range { min: 4.0, max: 20.0 }
  expect run(Frozen.of(job)).rejected?.obstacle is some(:weather(:overchilled(_, _), _))
}

test "the rejected loading has the most pallets, though that needs the beer to ride with the milk" {
  var job = carrying([
    goods("beer", 1, 0.0, 10.0),
    goods("limes", 2, 8.0, 10.0),
    goods("milk", 1, 2.0, 4.0),
  ])
  job.trailer.length = 2.2
  job.forecast.min = 8.0
  found = run(Frozen.of(job))
  expect found.outcome.plan.loading.pallet_count() == 3
  expect found.rejected?.loading.pallet_count() == 4
}

test "a loading is only said to be rejected if it has more pallets than the plan" (seed: Int) {
  found = run(Frozen.of(road_job(seed, kinds: 3, max_heat: 200)))
  if found.rejected is some(rejected) {
    expect rejected.loading.pallet_count() > found.outcome.plan.loading.pallet_count()
  }
}

test "a loading with just one more pallet than the plan is said to be rejected" {
  var job = carrying([goods("milk", 1, 1.0, 4.0)])
  job.unit.running_time = 1.0
  expect run(Frozen.of(job)).rejected?.loading.pallet_count() == 1
}

test "nothing is said to be rejected when only slots are short" {
  expect run(Frozen.of(carrying([goods("milk", 30, 1.0, 4.0)]))).rejected is none
}
