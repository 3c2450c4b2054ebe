import ./exhaustive
import ./samples { road_job }

fn empty_plan(job: Job) -> Plan {
  plan.approve(Loading(Frozen.of(job), [job.trailer.rows(1)])) catch _ {
    panic("an empty trailer holds")
  }
}

// With no good plan to start from, a mix that's wrongly given up on can't go unnoticed.
test "from an empty trailer, it reaches the best plan in any season" (seed: Int, colder: u8) {
  var job = road_job(seed, kinds: 2, max_heat: 400)
  shift = Degrees.units(colder)
  job.forecast = Range { min: job.forecast.min - shift, max: job.forecast.max - shift }
  found = improve(empty_plan(job), usual_work).plan
  pallets = found.loading.pallet_count()
  expect (-pallets, running_time(found.duties)) == exhaustive.best_score(job, at_least: pallets)
}
