// Finds the best plan for a trailer of up to four rows with no heater, by trying every loading
// pallet by pallet. It checks both the search and the quicker one in exhaustive.tests, so it has to
// stay apart from each of them.
import ./cooling { running_time }
import ./exhaustive
import ./job { Job }
import ./loading { Loading }
import ./plan
import ./random_jobs { small_job }
import ./unit { Percent }

// Tries every way to add pallets. `first_move` keeps it from trying the same ones in another order.
fn try_every_loading(loading: Loading, first_move: Int, edit best: (Int, Percent)) {
  job = loading.job
  count = loading.compartments.size
  {
    time = running_time(loading.load().hold(job.unit, job.forecast.max))
    if (-loading.pallet_count(), time) < best {
      plan.check_forecast(loading.load(), job.unit, job.forecast)
      best = (-loading.pallet_count(), time)
    }
  } catch _ {}

  for move in first_move..job.goods.size * count {
    if loading.left_behind[move / count] == 0 { continue }
    var next = copy loading
    next.put(move / count, move % count) catch _ { continue }
    try_every_loading(next, move, edit best)
  }
}

// Returns minus the pallets, and then the running time, so that lower is better.
pub fn best_possible(job: Job) -> (Int, Percent) {
  var best: (Int, Percent) = (0, 0.0)
  for front in 1..=4 {
    for middle in 0..=4 {
      for rear in 0..=4 {
        rows: List<Size> =
          [front, middle, rear].filter(count => count > 0).map(count => Size(count))
        if rows.size <= job.unit.evaporators.size and rows.sum() == job.trailer.rows(rows.size) {
          try_every_loading(Loading(Frozen.of(job), rows), 0, edit best)
        }
      }
    }
  }

  best
}

test "the quicker exhaustive search agrees with the one that tries every loading" (seed: Int) {
  job = small_job(seed, max_heat: 300)
  expect exhaustive.best_score(job, at_least: 0) == best_possible(job)
}
