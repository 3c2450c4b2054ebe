// Looks for the plan that loads the most pallets, and among those needs the least running time.
//
// It runs the searches in turn, each from the best plan of the one before.
import ./by_anchors { Anchored }
import ./by_safe_ranges
import ./by_thermostats
import ./improver { Doubt, Improved }
import ./job { Job }
import ./leftovers { Outcome }
import ./plan { Plan }
import ./rejected { Rejected, is_rightly_rejected }

// All that the page shows.
pub data Found { outcome: Outcome, rejected: Rejected?, doubt: Doubt? }

pub fn Found.pallet_count(self) -> Int { @outcome.plan.loading.pallet_count() }

// The plan is for this job and is topped up, and any loading that's rejected is fuller and fails.
spec fn is_finished(found: Found, job: Frozen<Job>) -> Bool {
  identical(found.outcome.plan.loading.job, job)
    and leftovers.is_topped_up(found.outcome)
    and if found.rejected is some(rejected) {
      is_rightly_rejected(rejected, job, more_than: found.pallet_count())
    }
}

// Topping up may have added pallets since the search stopped, and what it had ruled out for fewer
// pallets says nothing about the running time of these.
fn doubt(anchored: Anchored, improved: Improved, topped_up: Plan) -> Doubt? {
  loaded = topped_up.loading.pallet_count()
  if improved.doubt is some(:more_pallets) and loaded < anchored.most_pallets {
    return :more_pallets
  }

  is_quickest = improved.doubt is none and loaded == improved.plan.loading.pallet_count()
  if is_quickest or topped_up.time == 0.0 { none } else { :less_time }
}

fn finish(anchored: Anchored, improved: Improved) -> Found {
  proved require identical(improved.plan.loading.job, anchored.job)
  claim is_finished(result, anchored.job)
  claim result.pallet_count() >= improved.plan.loading.pallet_count()

  outcome = leftovers.top_up(improved.plan)
  loaded = outcome.plan.loading.pallet_count()
  Found {
    outcome,
    rejected: if anchored.largest is some(largest) {
      rejected.explain(largest, more_than: loaded)
    } else {
      none
    },
    doubt: doubt(anchored, improved, outcome.plan),
  }
}

// With no heater and no produce, trying each anchoring has already found a best plan.
fn try_mixes(anchored: Anchored, work: Int) -> Found {
  claim is_finished(result, anchored.job)

  finish(
    anchored,
    if anchored.job.has_produce() {
      by_thermostats.improve(leftovers.top_up(anchored.best).plan, anchored.most_pallets, work)
    } else {
      Improved { plan: anchored.best, doubt: none }
    },
  )
}

// Goes on looking for more pallets, if the mixes left that in doubt.
fn fill_up(anchored: Anchored, mixed: Found, work: Int) -> Found {
  proved require is_finished(mixed, anchored.job)
  claim is_finished(result, anchored.job)
  claim result.pallet_count() >= mixed.pallet_count()

  if mixed.doubt is not some(:more_pallets) { return mixed }
  finish(anchored, by_safe_ranges.improve(mixed.outcome.plan, anchored.most_pallets, work))
}

// Takes a plan that's known to be the fullest, and looks for one that needs less running time.
fn save_time(anchored: Anchored, fullest: Found, work: Int) -> Found {
  proved require is_finished(fullest, anchored.job)
  claim is_finished(result, anchored.job) and result.pallet_count() == fullest.pallet_count()

  found =
    finish(anchored, by_safe_ranges.improve(fullest.outcome.plan, fullest.pallet_count(), work))
  if found.pallet_count() > fullest.pallet_count() { panic("more pallets were ruled out") }
  found
}

// Mixes are the quicker to try for many different ranges, and safe ranges for many pallets of a
// few.
fn run_unheated(job: Frozen<Job>, work: Int) -> Found {
  claim is_finished(result, job)
  claim result.pallet_count()
    == fill_up(by_anchors.run(job), try_mixes(by_anchors.run(job), work), work).pallet_count()

  search = by_anchors.run(job)
  mixed = try_mixes(search, work)
  fullest = fill_up(search, mixed, work)
  if mixed.doubt is some(:less_time) { save_time(search, fullest, work) } else { fullest }
}

// Takes what was found for the job without its heaters, and returns the same loading with them.
fn with_heaters_idle(unheated: Found, job: Frozen<Job>) -> Plan {
  claim identical(result.loading.job, job)
  claim result.loading.pallet_count() == unheated.pallet_count()

  plan.approve(unheated.outcome.plan.loading.for_job(job)) catch _ {
    panic("heaters stay off in a load that holds without them")
  }
}

// Any search may stop early, so the plans for no heaters are the ones to beat. The one by safe
// ranges is only a last resort, so that it doesn't win a tie with a plan that uses the heaters.
fn run_heated(job: Frozen<Job>, work: Int) -> Found {
  claim is_finished(result, job)
  claim if run_unheated(Frozen.of(job.without_heaters()), work) returns without_them {
    result.pallet_count() >= without_them.pallet_count()
  }

  unheated = by_anchors.run(Frozen.of(job.without_heaters()))
  mixed = try_mixes(unheated, work)
  fallback = with_heaters_idle(mixed, job)
  search = by_anchors.run(job)
  start = if search.best.is_beaten_by(fallback.loading.pallet_count(), fallback.time) {
    fallback
  } else {
    search.best
  }

  found = finish(search, by_safe_ranges.improve(start, search.most_pallets, work))

  fullest = fill_up(unheated, mixed, work)
  if found.pallet_count() >= fullest.pallet_count() { return found }
  finish(search, Improved { plan: with_heaters_idle(fullest, job), doubt: :more_pallets })
}

pub fn run(job: Frozen<Job>, work: Int = improver.usual_work) -> Found {
  claim is_finished(result, job)
  claim if job.unit.can_heat() {
    if run_unheated(Frozen.of(job.without_heaters()), work) returns without_them {
      result.pallet_count() >= without_them.pallet_count()
    }
  } else {
    result.pallet_count() == run_unheated(job, work).pallet_count()
  }

  if job.unit.can_heat() { run_heated(job, work) } else { run_unheated(job, work) }
}

pub proof fn heaters_never_cost_a_pallet(job: Frozen<Job>, work: Int) {
  require job.unit.can_heat()
  claim if run(job, work) returns with_them {
    if run(Frozen.of(job.without_heaters()), work) returns without_them {
      with_them.pallet_count() >= without_them.pallet_count()
    }
  }
}
