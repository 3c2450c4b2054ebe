import ./exhaustive
import ./job { Job }
import ./loading { Loading }
import ./plan { Plan }
import ./random_jobs { colder, road_job, with_dial }
import ./samples { carrying, empty_plan, goods }

// With no good plan to start from, a mix that's wrongly given up on can't go unnoticed.
fn from_empty(job: Job) -> Plan {
  improver.improve(
    ByThermostats {},
    empty_plan(job),
    most_pallets: job.goods.sum(each => each.pallets),
    improver.usual_work,
  ).plan
}

test "thermostats lead from an empty trailer to the best plan, in any season" (
  seed: Int,
  drop: u8,
) {
  var job = colder(road_job(seed, kinds: 2, max_heat: 400), Degrees.units(drop))
  if each(false, true) { job = with_dial(job, seed) }

  found = from_empty(job)
  pallets = found.loading.pallet_count()
  expect (-pallets, running_time(found.duties)) == exhaustive.best_score(job, at_least: pallets)
}

test "a compartment is left empty where a buffer is needed" {
  job = carrying([goods("fish", 8, -25.0, -18.0), goods("bananas", 8, 13.0, 14.5, heat: 20.0)])
  found = from_empty(job)
  expect found.loading.compartments.map(each => each.pallets.size) == [8, 0, 8]
}

test "an evaporator is turned off where the unit can't cool the whole trailer" {
  var job = carrying([goods("lettuce", 2, 1.0, 4.0, heat: 20.0)])
  job.unit.running_time = 10.0
  expect from_empty(job).loading.left_behind == [0]
}

test "any more heat than the headroom is too much for the unit" {
  // At 5 °C the bananas' evaporator is idle, and at 32 °C it's running.
  var job = carrying([goods("milk", 1, 1.0, 4.0), goods("bananas", 1, 13.0, 14.5)])
  job.forecast = Range { min: 5.0, max: each(5.0, 32.0) }
  var loading = Loading(Frozen.of(job), [5, 4, 4])
  loading.put(0, 2)
  loading.put(1, 0)
  var load = loading.load()
  job.unit.running_time = running_time(load.duties(job.unit, job.forecast.max)) + each(0.0, 10.0)

  spare_heat = headroom(Improver(empty_plan(job), most_pallets: 2, work: 0), load)
    else panic("the load is within the running time")
  load.zones[each(0, 2)].produce += spare_heat + 1
  expect load.duties(job.unit, job.forecast.max) fails :overloaded(_)
}
