// Examples of what the search chooses, and tests of its stages. best_plan.tests checks that no plan
// is better.
import ./exhaustive
import ./random_jobs { around_a_heated_plan, around_a_known_plan, cool_night }
import ./samples { carrying, empty_plan, goods, planned, score, summer, winter }
import ./unit { Evaporator }
import ./temperature { Range }

// The names of the goods in each compartment, from front to rear.
fn contents(plan: Plan) -> List<Text> {
  plan.loading.compartments.map(compartment => {
    Set.of(compartment.pallets.map(index => plan.loading.job.goods[index].name)).keys().join(", ")
  })
}

// Where the walls and the goods go.

test "the milk rides between the fish and the bananas" {
  plan = planned(summer())
  expect contents(plan) == ["frozen fish", "milk", "bananas"]
  expect plan.loading.left_behind == [0, 0, 0]
}

test "an empty compartment keeps the fish from overchilling the bananas" {
  job = carrying([goods("fish", 8, -25.0, -18.0), goods("bananas", 8, 13.0, 14.5, heat: 20.0)])
  expect contents(planned(job)) == ["fish", "", "bananas"]
}

test "a unit with two evaporators gets that buffer if one of all zeros is listed between them" {
  var job = carrying([goods("fish", 10, -25.0, -18.0), goods("bananas", 6, 13.0, 14.5, heat: 45.0)])
  job.forecast.min = 5.0
  job.unit.evaporators = copy job.unit.evaporators[..2]
  expect planned(job).loading.left_behind == [0, 6]

  job.unit.evaporators.insert(1, Evaporator { capacity: List.filled(3, List.filled(4, 0)) })
  expect contents(planned(job)) == ["bananas", "", "fish"]
  expect planned(job).loading.left_behind == [0, 0]
  expect score(planned(job)) == exhaustive.best_score(job, at_least: 16)
}

test "walls are left out when they would cost slots" {
  var job = carrying([goods("milk", 25, 1.0, 4.0), goods("fish", 1, -25.0, -18.0)])
  job.trailer.length = 13.0
  expect planned(job).loading.left_behind == [0, 1]
}

test "for a colder night, a wall moves to give the bananas less to lose heat through" {
  var job = summer()
  expect planned(job).loading.compartments.map(each => each.rows) == [5, 4, 4]
  job.forecast.min = 6.0
  expect planned(job).loading.compartments.map(each => each.rows) == [5, 5, 3]
}

test "of plans that are equally good, the one with fewer compartments wins" {
  expect contents(planned(carrying([goods("tins", 4, 0.0, 40.0)]))) == ["tins"]
}

test "goods whose overlap has no setting in it ride apart" {
  var job = carrying([goods("milk", 13, 1.0, 4.8), goods("cheese", 13, 4.2, 8.0)])
  expect planned(job).loading.left_behind == [0, 0]

  job.unit.thermostat_step = 1.0
  expect not contents(planned(job)).any(names => names.contains(", "))
  expect planned(job).loading.pallet_count() == 25
}

test "a job with no pallets, or none that can be held, gets an empty trailer" {
  job = carrying(each([], [goods("milk", 0, 1.0, 4.0)], [goods("vaccine", 3, -80.0, -60.0)]))
  expect contents(planned(job)) == [""]
}

// Produce heat.

test "produce is left behind until the unit can keep up" {
  // 85% of 6000 W, less 76.79 W for each of 28 degrees, leaves 2949 W.
  var job = carrying([goods("asparagus", 26, 1.0, 4.0, heat: 400.0)])
  job.unit.evaporators = [Evaporator { capacity: List.filled(3, List.filled(4, 6000)) }]
  expect planned(job).loading.left_behind == [19]
}

test "on a cool night, the produce with more heat of its own is the one that can ride" {
  // The trailer loses 76.79 W for each degree, and has to stay 10 above the weather.
  var job = carrying([
    goods("green", 26, 13.0, 14.5, heat: 20.0),
    goods("ripe", 26, 13.0, 14.5, heat: 35.0),
  ])
  job.forecast.min = 3.0
  expect planned(job).loading.pallet_count() == 26
}

test "a few pallets of hot produce keep a trailer of cool goods warm through the night" {
  var job =
    carrying([goods("chocolate", 26, 12.0, 14.0), goods("mangoes", 23, 10.0, 18.0, heat: 400.0)])
  job.forecast = Range { min: 5.0, max: 12.0 }
  job.unit.running_time = 40.0
  job.unit.evaporators = copy job.unit.evaporators[..2]
  expect score(planned(job)) == (-26, 7.25)
}

// Heaters.

test "with heaters, all of the example goes on a frosty night" {
  expect contents(planned(winter())) == ["frozen fish", "milk", "bananas"]
  expect planned(winter()).loading.left_behind == [0, 0, 0]
}

test "heaters that are never needed don't change the example's plan" {
  var job = winter()
  job.forecast = summer().forecast
  expect planned(job).loading.compartments == planned(summer()).loading.compartments
}

test "with a heater, plans are compared by the greater of their totals at the high and the low" {
  // The first evaporator cools better, and the second heats better.
  var job = carrying([goods("meat", 2, 0.0, 0.0)])
  job.trailer.length = 2.1
  job.unit.evaporators = copy job.unit.evaporators[..2]
  job.unit.evaporators[0].heating = 1000
  job.unit.evaporators[1].heating = 2000
  job.forecast = Range { min: -1.0, max: 30.0 }
  expect contents(planned(job)) == ["meat", ""]

  job.forecast.min = -10.0
  expect contents(planned(job)) == ["", "meat"]
}

test "heaters never cost a pallet, however weak they are and however little work is allowed" (
  seed: Int,
) {
  (job, _) = around_a_known_plan(seed, kinds: 4)
  var heated = copy job
  watts = each(1, 2000)
  for edit evaporator in heated.unit.evaporators { evaporator.heating = watts }

  work = each(0, 30_000)
  expect run(Frozen.of(heated), work).pallet_count() >= run(Frozen.of(job), work).pallet_count()
}

// Running out of work, and what that leaves in doubt.

// A fifth of the usual work keeps this quick, and leaves a margin for harder jobs than these.
test "six kinds of goods with no heater are searched to the end" {
  set_time_limit(120s)
  seed = each(0..30)
  expect run(Frozen.of(cool_night(seed)), work: improver.usual_work / 5).doubt is none
}

test "with no heater and little work, it loads as many as a known plan or says that more may fit" {
  (kinds, work) = each((2, 0), (2, 1000), (2, 30_000), (8, 100_000))
  for seed in 0..100 {
    (job, known) = around_a_known_plan(seed, kinds)
    found = run(Frozen.of(job), work)
    expect found.doubt is some(:more_pallets) or score(found.outcome.plan).0 <= known.0
  }
}

test "with heaters and little work, it loads as many as a known plan or says that more may fit" (
  seed: Int,
) {
  (job, known) = around_a_heated_plan(seed, kinds: 3)
  found = run(Frozen.of(job), work: each(0, 1000, 30_000))
  expect found.doubt is some(:more_pallets) or found.pallet_count() >= known
}

test "running time is in doubt again once topping up has added a pallet" {
  empty = empty_plan(summer(), [5, 4, 4])
  found = finish(by_anchors.run(empty.loading.job), Improved {
    plan: empty,
    doubt: each(none, :more_pallets),
  })

  expect found.pallet_count() == 24 and found.doubt is some(:less_time)
}

test "a plan that takes no running time can't be beaten, however little work is allowed" {
  job = Job { ..each(summer(), winter()), goods: [goods("tins", 4, -20.0, 40.0, heat: 10.0)] }
  expect run(Frozen.of(job), work: 0).doubt is none
}
