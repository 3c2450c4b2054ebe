import random
import ./exhaustive
import ./improver { Improved, improve }
import ./job { Job, ProduceWatts }
import ./loading { Loading }
import ./random_jobs { TableBytes, colder, road_job, with_dial, with_heaters, with_random_capacity }
import ./samples { empty_plan, goods, summer, winter }
import ./temperature { Degrees }
import ./unit { Evaporator, Unit }

// With no good plan to start from, a mix that's wrongly given up on can't go unnoticed.
fn from_empty(job: Job, work: Int = improver.usual_work) -> Improved {
  improve(BySafeRanges {}, empty_plan(job), most_pallets: job.goods.sum(each => each.pallets), work)
}

fn expect_the_best(job: Job) {
  found = from_empty(job)
  pallets = found.plan.loading.pallet_count()
  expect found.doubt is none
  expect (-pallets, found.plan.time) == exhaustive.best_score(job, at_least: pallets)
}

test "safe ranges lead from an empty trailer to the best plan, with heaters in any season" (
  seed: Int,
) {
  (kinds, max_heat) = each((2, 400), (4, 0))
  expect_the_best(with_heaters(road_job(seed, kinds, max_heat), seed))
}

test "safe ranges lead from an empty trailer to the best plan, with no heater" (
  seed: Int,
  drop: u8,
) {
  (kinds, max_heat) = each((2, 400), (4, 0))
  expect_the_best(colder(road_job(seed, kinds, max_heat), Degrees.units(drop)))
}

test "safe ranges lead from an empty trailer to the best plan, with a coarse dial" (seed: Int) {
  (kinds, max_heat) = each((2, 400), (4, 0))
  expect_the_best(with_heaters(with_dial(road_job(seed, kinds, max_heat), seed), seed))
}

test "safe ranges lead to the best plan for three kinds of produce and random capacity tables" (
  seed: Int,
  bytes: TableBytes,
) {
  plain = road_job(seed, kinds: 3, max_heat: 300)
  var job = each(plain, with_heaters(plain, seed))
  job.trailer.length = 5.5
  job.unit.outside = [-10.0, 10.0, 50.0]
  for edit kind in job.goods { kind.pallets = min(kind.pallets, 5) }
  expect_the_best(with_random_capacity(job, bytes, step_watts: 10))
}

// Fourteen kinds of goods in a hard frost, with weak heaters. The last four are the hardiest.
fn hard_frost(seed: Int) -> Job {
  var rng = random.new(seed), job = winter()
  job.forecast = Range { min: Celsius.units(rng.between(-200, -140)), max: -10.0 }
  for edit evaporator in job.unit.evaporators { evaporator.heating = rng.between(0, 500) }
  job.goods = List.filled_by(14, index => {
    low = 10 * if index < 10 { rng.between(2, 13) } else { rng.between(-3, 0) }
    high = low + 10 * rng.between(2, 10)
    heat = ProduceWatts.units(rng.between(0, 600))
    goods("goods {index}", rng.between(1, 4), Celsius.units(low), Celsius.units(high), heat)
  })

  job
}

test "offering more goods loads no fewer pallets, though most of them can't be kept warm" {
  set_time_limit(120s)
  job = hard_frost(each(0..8))
  hardiest = from_empty(Job { ..job, goods: job.goods[10..] })
  expect from_empty(job).plan.loading.pallet_count() >= hardiest.plan.loading.pallet_count()
}

test "goods go together so that one heater runs higher, and warms a room that has none" {
  // The tender goods are overchilled beside 5 °C, so a pallet of wine has to go with the tins.
  var job = Job {
    ..winter(),
    goods: [
      goods("tins", 4, 5.0, 25.0),
      goods("wine", 1, 16.0, 30.0),
      goods("tender", 2, 3.5, 4.5),
    ],
  }

  job.forecast = Range { min: -1.0, max: 0.0 }
  job.trailer.length = 3.1
  job.unit.evaporators = copy job.unit.evaporators[..2]
  job.unit.evaporators[1].heating = 0
  job.unit.evaporators[0].capacity = List.filled(3, List.filled(4, 0))
  expect from_empty(job).plan.loading.left_behind == [1, 0, 0]
}

test "a dip in capacity between the low and the high is learned, and doesn't use up the work" {
  var job = Job {
    ..winter(),
    goods: List.filled_by(
      6,
      index => goods("lot {index}", 10, 1.0, 4.0, ProduceWatts.units(200 + 70 * index)),
    ),
  }

  job.forecast = Range { min: -10.0, max: 5.0 }
  job.unit.outside = [-5.0, 0.0, 5.0]
  job.unit.evaporators = copy job.unit.evaporators[..1]
  job.unit.evaporators[0].capacity = [5000, 200, 5000].map(watts => List.filled(4, watts))

  // At 0 °C, 307 W are lost and 170 can be removed. Ten pallets of 20 W and ten of 27 give 470.
  found = from_empty(job, work: 2_000_000)
  expect found.doubt is none
  expect found.plan.loading.pallet_count() == 20
}

test "a tie goes to the plan with fewer compartments, or with no heater to the one found first" {
  (season, compartments) = each((winter(), 1), (summer(), 3))
  job = Frozen.of(Job { ..season, goods: [goods("tins", 2, -20.0, 40.0)] })
  var loading = Loading(job, [5, 4, 4])
  loading.put(0, 0)
  loading.put(0, 2)
  found = improve(BySafeRanges {}, plan.approve(loading), most_pallets: 2, improver.usual_work)
  expect found.plan.loading.compartments.size == compartments
}

test "with no heater, a plan may need more running time at the low than it saves at the high" {
  // The first evaporator is the stronger at the low, and the second at the high.
  var job = Job { ..summer(), goods: [goods("meat", 2, 0.0, 0.0)] }
  job.trailer.length = 2.1
  job.unit = Unit {
    outside: [16.0, 32.0],
    inside: [0.0],
    evaporators: [
      Evaporator { capacity: [[4000], [2000]] },
      Evaporator { capacity: [[500], [4000]] },
    ],
  }

  expect from_empty(job).plan.loading.compartments.map(each => each.pallets.size) == [0, 2]
}
