// Compares the search's plans with the best that there are, or with ones that are known to hold.
import ./brute_force { best_possible }
import ./cooling { running_time }
import ./exhaustive
import ./job { Goods, Job }
import ./random_jobs {
  around_a_heated_plan, around_a_known_plan, road_job, small_job, with_dial, with_heaters,
}
import ./samples { carrying, goods, planned, score }
import ./search

// Returns the search's score, and the best that any plan has.
fn found_and_best(job: Job) -> (exhaustive.Score, exhaustive.Score) {
  plan = planned(job)
  (score(plan), exhaustive.best_score(job, at_least: plan.loading.pallet_count()))
}

// Against every loading of a short trailer.

test "without produce heat, no plan is better on a short trailer" (seed: Int) {
  job = small_job(seed, max_heat: 0)
  expect score(planned(job)) == best_possible(job)
}

test "with produce heat, no plan is better on a short trailer" (seed: Int) {
  job = small_job(seed, max_heat: each(60, 300))
  expect score(planned(job)) == best_possible(job)
}

test "with heaters, no plan is better on a short trailer" (seed: Int) {
  (found, best) = found_and_best(with_heaters(small_job(seed, max_heat: each(0, 60, 300)), seed))
  expect found == best
}

test "with a coarse dial, no plan is better on a short trailer" (seed: Int) {
  job = with_dial(small_job(seed, max_heat: each(0, 60, 300)), seed)
  expect score(planned(job)) == best_possible(job)

  (found, best) = found_and_best(with_heaters(job, seed))
  expect found == best
}

// Against the exhaustive search, on a trailer of full length.

test "without produce heat, no plan is better on a trailer of full length" (seed: Int) {
  (found, best) = found_and_best(road_job(seed, kinds: 4, max_heat: 0))
  expect found == best
}

// The seeds are fixed, since the exhaustive search is too slow on some others.
test "with produce heat, no plan is better on a trailer of full length" {
  set_time_limit(120s)
  (kinds, seeds) = each((2, 150), (3, 40))
  for seed in 0..seeds {
    (found, best) = found_and_best(road_job(seed, kinds, max_heat: 200))
    expect (seed, found) == (seed, best)
  }
}

test "no plan is better for four jobs where neither the coolest goods nor the hottest can go first" {
  cases: List<(Int, exhaustive.Score)> = [
    (42, (-21, 31.45)),
    (175, (-9, 25.70)),
    (752, (-13, 18.48)),
    (772, (-17, 54.64)),
  ]
  for (seed, possible) in cases {
    expect found_and_best(road_job(seed, kinds: 3, max_heat: 200)) == (possible, possible)
  }
}

test "with a coarse dial, no plan is better on a trailer of full length" (seed: Int) {
  (found, best) = found_and_best(with_dial(road_job(seed, kinds: 4, max_heat: 0), seed))
  expect found == best
}

test "goods that can just stand the night are chosen over ones that can't" {
  var job = carrying([
    goods("tender", 26, 10.1, 14.0),
    goods("hardy", 1, 5.0, 14.0),
    goods("just hardy enough", 25, 10.0, 20.0),
  ])
  job.forecast.min = 10.0
  expect planned(job).loading.left_behind == [26, 0, 0]
  (found, best) = found_and_best(job)
  expect found == best
}

test "produce that could ride in either compartment goes where it's cheaper to cool" {
  var job = carrying([
    goods("milk", 3, 1.0, 4.0),
    goods("limes", 3, 9.0, 12.0),
    goods("potatoes", 4, 2.0, 16.0, heat: 200.0),
  ])
  job.unit.evaporators = copy job.unit.evaporators[1..]
  (found, best) = found_and_best(job)
  expect found == best
}

// Against a plan that's known to hold.

test "a job that's tightened to its plan's own limits gets as good a plan" (seed: Int) {
  var job = road_job(seed, kinds: 4, max_heat: 0)
  first = planned(job)
  job.unit.running_time = running_time(first.duties)
  job.forecast.min = first.withstands.min
  expect score(planned(job)) == score(first)
}

test "a job that's built around a known plan gets one that's as good" (batch: u32) {
  kinds = each(2..=4)
  for offset in 0..20 {
    seed = Int(batch) * 20 + offset
    (job, known) = around_a_known_plan(seed, kinds)
    expect (seed, score(planned(job))) <= (seed, known)
  }
}

test "six kinds of goods with heaters get as many pallets as a known plan, and no warning" (
  seed: Int,
) {
  set_time_limit(120s)
  (job, known) = around_a_heated_plan(seed, kinds: 6)
  found = search.run(Frozen.of(job))
  expect found.pallet_count() >= known and found.doubt is none
}

test "the plan is as good when each pallet has a line of its own" (seed: Int) {
  var (job, _) = around_a_known_plan(seed, kinds: 2)
  together = score(planned(job))
  job.goods = job.goods.flat_map(kind => {
    List.filled_by(kind.pallets, lot => Goods { ..kind, name: "{kind.name}/{lot}", pallets: 1 })
  })

  expect score(planned(job)) == together
}
