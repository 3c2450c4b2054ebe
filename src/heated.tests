import ./exhaustive
import ./loading { Loading }
import ./samples { road_job, with_heaters }

// With no good plan to start from, a mix that's wrongly given up on can't go unnoticed.
fn from_empty(job: Job, work: Int = mixes.usual_work) -> Improved {
  empty = plan.approve(Loading(Frozen.of(job), [job.trailer.rows(1)])) catch _ {
    panic("an empty trailer holds")
  }

  improve(empty, most_pallets: job.goods.sum(each => each.pallets), work)
}

fn expect_the_best(job: Job) {
  found = from_empty(job)
  pallets = found.plan.loading.pallet_count()
  expect not found.is_cut_short
  expect (-pallets, found.plan.time) == exhaustive.best_score(job, at_least: pallets)
}

test "from an empty trailer, it reaches the best plan in any season" (seed: Int) {
  (kinds, max_heat) = each((2, 400), (4, 0))
  expect_the_best(with_heaters(road_job(seed, kinds, max_heat), seed))
}
