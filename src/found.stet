// Turns the plan that a search stopped at into all that the page shows.
import ./by_anchors { Anchored }
import ./improver { Doubt, Improved }
import ./job { Job }
import ./leftovers { Outcome }
import ./plan { Plan }
import ./rejected { Rejected, is_rightly_rejected }

pub data Found { outcome: Outcome, rejected: Rejected?, doubt: Doubt? }

pub fn Found.pallet_count(self) -> Int { @outcome.plan.loading.pallet_count() }

// The plan is for this job and is topped up, and any loading that's rejected is larger and fails.
pub spec fn is_finished(found: Found, job: Frozen<Job>) -> Bool {
  identical(found.outcome.plan.loading.job, job)
    and leftovers.is_topped_up(found.outcome)
    and if found.rejected is some(rejected) {
      is_rightly_rejected(rejected, job, more_than: found.pallet_count())
    }
}

// Topping up may have added pallets since the search stopped, and what it had ruled out for fewer
// pallets says nothing about the running time of these.
fn remaining_doubt(improved: Improved, topped_up: Plan, most_pallets: Int) -> Doubt? {
  loaded = topped_up.loading.pallet_count()
  if improved.doubt is some(:more_pallets) and loaded < most_pallets { return :more_pallets }

  is_best = improved.doubt is none and loaded == improved.plan.loading.pallet_count()
  if is_best or topped_up.time == 0.0 { none } else { :less_time }
}

// Tops the plan up, and says why the rest stays behind.
pub fn finish(anchored: Anchored, improved: Improved) -> Found {
  proved require identical(improved.plan.loading.job, anchored.job)
  claim is_finished(result, anchored.job)
  claim result.pallet_count() >= improved.plan.loading.pallet_count()

  outcome = leftovers.top_up(improved.plan)
  Found {
    outcome,
    rejected: rejected.explain(anchored.largest, more_than: outcome.plan.loading.pallet_count()),
    doubt: remaining_doubt(improved, outcome.plan, anchored.most_pallets),
  }
}
