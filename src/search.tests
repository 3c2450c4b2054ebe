import ./brute_force { best_possible }
import ./exhaustive
import ./plan { Setback }
import ./random_jobs {
  around_a_heated_plan, around_a_known_plan, cool_night, road_job, small_job, with_dial,
  with_heaters,
}
import ./samples { carrying, empty_plan, goods, planned, score, summer, winter }
import ./unit { Evaporator, Unit }

// The names of the goods in each compartment, from front to rear.
fn contents(plan: Plan) -> List<Text> {
  plan.loading.compartments.map(compartment => {
    Set.of(compartment.pallets.map(index => plan.loading.job.goods[index].name)).keys().join(", ")
  })
}

test "the milk rides between the fish and the bananas" {
  plan = planned(summer())
  expect contents(plan) == ["frozen fish", "milk", "bananas"]
  expect plan.loading.left_behind == [0, 0, 0]
}

test "an empty compartment keeps the fish from overchilling the bananas" {
  job = carrying([goods("fish", 8, -25.0, -18.0), goods("bananas", 8, 13.0, 14.5, heat: 20.0)])
  expect contents(planned(job)) == ["fish", "", "bananas"]
}

test "a unit with two evaporators gets that buffer if one of all zeros is listed between them" {
  var job = carrying([goods("fish", 10, -25.0, -18.0), goods("bananas", 6, 13.0, 14.5, heat: 45.0)])
  job.forecast.min = 5.0
  job.unit.evaporators = copy job.unit.evaporators[..2]
  expect planned(job).loading.left_behind == [0, 6]

  job.unit.evaporators.insert(1, Evaporator { capacity: List.filled(3, List.filled(4, 0)) })
  expect contents(planned(job)) == ["bananas", "", "fish"]
  expect planned(job).loading.left_behind == [0, 0]
  expect score(planned(job)) == exhaustive.best_score(job, at_least: 16)
}

test "walls are left out when they would cost slots" {
  var job = carrying([goods("milk", 25, 1.0, 4.0), goods("fish", 1, -25.0, -18.0)])
  job.trailer.length = 13.0
  expect planned(job).loading.left_behind == [0, 1]
}

test "produce is left behind until the unit can keep up" {
  // 85% of 6000 W, less 76.79 W for each of 28 degrees, leaves 2949 W.
  var job = carrying([goods("asparagus", 26, 1.0, 4.0, heat: 400.0)])
  job.unit.evaporators = [Evaporator { capacity: List.filled(3, List.filled(4, 6000)) }]
  expect planned(job).loading.left_behind == [19]
}

test "with heaters, all of the example goes on a frosty night" {
  expect contents(planned(winter())) == ["frozen fish", "milk", "bananas"]
  expect planned(winter()).loading.left_behind == [0, 0, 0]
}

test "with a heater, plans are compared by the greater of their totals at the high and the low" {
  // The first evaporator cools better, and the second heats better.
  var job = carrying([goods("meat", 2, 0.0, 0.0)])
  job.trailer.length = 2.1
  job.unit.evaporators = copy job.unit.evaporators[..2]
  job.unit.evaporators[0].heating = 1000
  job.unit.evaporators[1].heating = 2000
  job.forecast = Range { min: -1.0, max: 30.0 }
  expect contents(planned(job)) == ["meat", ""]

  job.forecast.min = -10.0
  expect contents(planned(job)) == ["", "meat"]
}

test "a job with no pallets, or none that can be held, gets an empty trailer" {
  job = carrying(each([], [goods("milk", 0, 1.0, 4.0)], [goods("vaccine", 3, -80.0, -60.0)]))
  expect contents(planned(job)) == [""]
}

test "without produce heat, no plan is better" (seed: Int) {
  job = small_job(seed, max_heat: 0)
  expect score(planned(job)) == best_possible(job)
}

// Returns the search's score, and the best that any plan has.
fn found_and_best(job: Job) -> (exhaustive.Score, exhaustive.Score) {
  plan = planned(job)
  (score(plan), exhaustive.best_score(job, at_least: plan.loading.pallet_count()))
}

test "without produce heat, no plan is better on a trailer of full length" (seed: Int) {
  (found, best) = found_and_best(road_job(seed, kinds: 4, max_heat: 0))
  expect found == best
}

test "a job that's tightened to its plan's own limits gets as good a plan" (seed: Int) {
  var job = road_job(seed, kinds: 4, max_heat: 0)
  first = planned(job)
  job.unit.running_time = running_time(first.duties)
  job.forecast.min = first.withstands.min
  expect score(planned(job)) == score(first)
}

test "goods that can just stand the night are chosen over ones that can't" {
  var job = carrying([
    goods("tender", 26, 10.1, 14.0),
    goods("hardy", 1, 5.0, 14.0),
    goods("just hardy enough", 25, 10.0, 20.0),
  ])
  job.forecast.min = 10.0
  expect planned(job).loading.left_behind == [26, 0, 0]
  (found, best) = found_and_best(job)
  expect found == best
}

test "produce that could ride in either compartment goes where it's cheaper to cool" {
  var job = carrying([
    goods("milk", 3, 1.0, 4.0),
    goods("limes", 3, 9.0, 12.0),
    goods("potatoes", 4, 2.0, 16.0, heat: 200.0),
  ])
  job.unit.evaporators = copy job.unit.evaporators[1..]
  (found, best) = found_and_best(job)
  expect found == best
}

test "of plans that are equally good, the one with fewer compartments wins" {
  expect contents(planned(carrying([goods("tins", 4, 0.0, 40.0)]))) == ["tins"]
}

test "on a cool night, the produce with more heat of its own is the one that can ride" {
  // The trailer loses 76.79 W for each degree, and has to stay 10 above the weather.
  var job = carrying([
    goods("green", 26, 13.0, 14.5, heat: 20.0),
    goods("ripe", 26, 13.0, 14.5, heat: 35.0),
  ])
  job.forecast.min = 3.0
  expect planned(job).loading.pallet_count() == 26
}

test "a few pallets of hot produce keep a trailer of cool goods warm through the night" {
  var job =
    carrying([goods("chocolate", 26, 12.0, 14.0), goods("mangoes", 23, 10.0, 18.0, heat: 400.0)])
  job.forecast = Range { min: 5.0, max: 12.0 }
  job.unit.running_time = 40.0
  job.unit.evaporators = copy job.unit.evaporators[..2]
  expect score(planned(job)) == (-26, 7.25)
}

test "with produce heat, no plan is better" (seed: Int) {
  job = small_job(seed, max_heat: each(60, 300))
  expect score(planned(job)) == best_possible(job)
}

// The exhaustive search is too slow on some seeds for these to be drawn.
test "with produce heat, no plan is better for these trailers of full length" {
  set_time_limit(120s)
  (kinds, seeds) = each((2, 150), (3, 40))
  for seed in 0..seeds {
    (found, best) = found_and_best(road_job(seed, kinds, max_heat: 200))
    expect (seed, found) == (seed, best)
  }
}

test "nor for these, where neither the coolest goods nor the hottest can go first" {
  cases: List<(Int, exhaustive.Score)> = [
    (42, (-21, 31.45)),
    (175, (-9, 25.70)),
    (752, (-13, 18.48)),
    (772, (-17, 54.64)),
  ]
  for (seed, possible) in cases {
    expect found_and_best(road_job(seed, kinds: 3, max_heat: 200)) == (possible, possible)
  }
}

test "a job that's built around a known plan gets one that's as good" (batch: u32) {
  kinds = each(2..=4)
  for offset in 0..20 {
    seed = Int(batch) * 20 + offset
    (job, known) = around_a_known_plan(seed, kinds)
    expect (seed, score(planned(job))) <= (seed, known)
  }
}

// A fifth of the usual work keeps this quick, and leaves a margin for harder jobs than these.
test "six kinds of goods with no heater are searched to the end" {
  set_time_limit(120s)
  seed = each(0..30)
  expect run(Frozen.of(cool_night(seed)), work: mixes.usual_work / 5).doubt is none
}

test "six kinds of goods with heaters get as many pallets as a known plan, and no warning" (
  seed: Int,
) {
  set_time_limit(120s)
  (job, known) = around_a_heated_plan(seed, kinds: 6)
  found = run(Frozen.of(job))
  expect found.pallet_count() >= known and found.doubt is none
}

test "with heaters and little work, it takes as many pallets or says that it was cut short" (
  seed: Int,
) {
  (job, known) = around_a_heated_plan(seed, kinds: 3)
  found = run(Frozen.of(job), work: each(0, 1000, 30_000))
  expect found.doubt is some(:more_pallets) or found.pallet_count() >= known
}

test "with heaters, no plan is better" (seed: Int) {
  (found, best) = found_and_best(with_heaters(small_job(seed, max_heat: each(0, 60, 300)), seed))
  expect found == best
}

test "with a coarse dial, no plan is better" (seed: Int) {
  job = with_dial(small_job(seed, max_heat: each(0, 60, 300)), seed)
  expect score(planned(job)) == best_possible(job)

  (found, best) = found_and_best(with_heaters(job, seed))
  expect found == best
}

test "nor is any on a trailer of full length" (seed: Int) {
  (found, best) = found_and_best(with_dial(road_job(seed, kinds: 4, max_heat: 0), seed))
  expect found == best
}

test "goods whose overlap has no setting in it ride apart" {
  var job = carrying([goods("milk", 13, 1.0, 4.8), goods("cheese", 13, 4.2, 8.0)])
  expect planned(job).loading.left_behind == [0, 0]

  job.unit.thermostat_step = 1.0
  expect not contents(planned(job)).any(names => names.contains(", "))
  expect planned(job).loading.pallet_count() == 25
}

test "heaters that are never needed don't change the example's plan" {
  var job = winter()
  job.forecast = summer().forecast
  expect planned(job).loading.compartments == planned(summer()).loading.compartments
}

test "however little work is allowed, it takes as many pallets or says that it was cut short" {
  (kinds, work) = each((2, 0), (2, 1000), (2, 30_000), (8, 100_000))
  for seed in 0..100 {
    (job, known) = around_a_known_plan(seed, kinds)
    found = run(Frozen.of(job), work)
    expect found.doubt is some(:more_pallets) or score(found.outcome.plan).0 <= known.0
  }
}

test "running time is in doubt again once topping up has added a pallet" {
  empty = empty_plan(summer(), [5, 4, 4])
  found =
    Search(empty.loading.job).finish(Improved { plan: empty, is_fullest: false, is_quickest: true })
  expect found.pallet_count() == 24 and found.doubt is some(:less_time)
}

test "a plan that takes no running time can't be beaten, however little work is allowed" {
  job = Job { ..each(summer(), winter()), goods: [goods("tins", 4, -20.0, 40.0, heat: 10.0)] }
  expect run(Frozen.of(job), work: 0).doubt is none
}

test "heaters never cost a pallet, however weak they are and however little work is allowed" (
  seed: Int,
) {
  (job, _) = around_a_known_plan(seed, kinds: 4)
  var heated = copy job
  watts = each(1, 2000)
  for edit evaporator in heated.unit.evaporators { evaporator.heating = watts }

  work = each(0, 30_000)
  expect run(Frozen.of(heated), work).pallet_count() >= run(Frozen.of(job), work).pallet_count()
}

test "the plan is as good when each pallet has a line of its own" (seed: Int) {
  var (job, _) = around_a_known_plan(seed, kinds: 2)
  together = score(planned(job))
  job.goods = job.goods.flat_map(kind => {
    List.filled_by(kind.pallets, lot => Goods { ..kind, name: "{kind.name}/{lot}", pallets: 1 })
  })

  expect score(planned(job)) == together
}

test "the fullest loading that the unit can't hold is kept, with its trouble" {
  var job = summer()
  expect run(Frozen.of(job)).rejected is none

  job.forecast.max = 44.0
  expect run(Frozen.of(job)).rejected?.loading.pallet_count() == 24
  expect run(Frozen.of(job)).rejected?.objection
    is some(:weather(Setback { trouble: :overloaded(_), .. }))

  job.forecast = Range { min: 4.0, max: 20.0 }
  expect run(Frozen.of(job)).rejected?.objection
    is some(:weather(Setback { trouble: :overchilled(_, _), .. }))
}

test "a loading is only said to be rejected if it has more pallets than the plan" (seed: Int) {
  found = run(Frozen.of(road_job(seed, kinds: 3, max_heat: 200)))
  if found.rejected is some(rejected) {
    expect rejected.loading.pallet_count() > found.outcome.plan.loading.pallet_count()
  }
}

test "one more pallet is enough for that" {
  var job = carrying([goods("milk", 1, 1.0, 4.0)])
  job.unit.running_time = 1.0
  expect run(Frozen.of(job)).rejected?.loading.pallet_count() == 1
}

test "the rejected loading is the fullest, though it needs the beer to ride with the milk" {
  var job = carrying([
    goods("beer", 1, 0.0, 10.0),
    goods("limes", 2, 8.0, 10.0),
    goods("milk", 1, 2.0, 4.0),
  ])
  job.trailer.length = 2.2
  job.forecast.min = 8.0
  found = run(Frozen.of(job))
  expect found.outcome.plan.loading.pallet_count() == 3
  expect found.rejected?.loading.pallet_count() == 4
}

test "nothing is said to be rejected when only slots are short" {
  expect run(Frozen.of(carrying([goods("milk", 30, 1.0, 4.0)]))).rejected is none
}

test "for a colder night, a wall moves to give the bananas less to lose heat through" {
  var job = summer()
  expect planned(job).loading.compartments.map(each => each.rows) == [5, 4, 4]
  job.forecast.min = 6.0
  expect planned(job).loading.compartments.map(each => each.rows) == [5, 5, 3]
}
