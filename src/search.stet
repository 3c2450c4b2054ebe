// Looks for the plan that loads the most pallets, and among those needs the least running time.
//
// This module only says which search runs when. by_anchors starts from an empty trailer, and the
// other two from the best plan so far.
//
// Every job is first planned as if it had no heaters:
// 1. by_anchors.
// 2. by_thermostats, if there's produce.
// 3. by_safe_ranges, if stage 2 left more pallets in doubt.
//
// A job with no heaters then ends with:
// 4. by_safe_ranges, if stage 2 left just the running time in doubt.
//
// A job with heaters instead goes on with them:
// 5. by_anchors.
// 6. by_safe_ranges. If that loads fewer pallets than stage 3 did, stage 3's loading is used.
import ./by_anchors { Anchored }
import ./by_safe_ranges { BySafeRanges }
import ./by_thermostats { ByThermostats }
import ./found { Found, finish, is_finished }
import ./improver { Improved, improve }
import ./job { Job }
import ./leftovers
import ./plan { Plan }

// What stages 1, 2 and 3 each ended with. One that didn't run passes on the plan from before.
data Unheated { anchored: Anchored, early: Found, fullest: Found }

fn first_stages(job: Frozen<Job>, work: Int) -> Unheated {
  claim identical(result.anchored.job, job)
  claim is_finished(result.early, job) and is_finished(result.fullest, job)
  claim result.fullest.pallet_count() >= result.early.pallet_count()

  anchored = by_anchors.run(job)
  improved = if job.has_produce() {
    improve(ByThermostats {}, leftovers.top_up(anchored.best).plan, anchored.most_pallets, work)
  } else {
    Improved { plan: anchored.best, doubt: none }
  }

  early = finish(anchored, improved)
  fullest = if early.doubt is some(:more_pallets) {
    finish(anchored, improve(BySafeRanges {}, early.outcome.plan, anchored.most_pallets, work))
  } else {
    early
  }

  Unheated { anchored, early, fullest }
}

// Stages 1 to 4.
fn run_unheated(job: Frozen<Job>, work: Int) -> Found {
  claim is_finished(result, job)
  claim result.pallet_count() == first_stages(job, work).fullest.pallet_count()

  Unheated { anchored, early, fullest } = first_stages(job, work)
  if early.doubt is not some(:less_time) { return fullest }

  pallets = fullest.pallet_count()
  quicker =
    finish(anchored, improve(BySafeRanges {}, fullest.outcome.plan, most_pallets: pallets, work))

  // Stage 2 ruled out more pallets, so only a bug in a search could find one now. A job with
  // heaters skips this stage and would go without that pallet, so `heaters_never_cost_a_pallet`
  // rests on this check.
  if quicker.pallet_count() > pallets { panic("more pallets were ruled out") }
  quicker
}

// Takes what was found for the job without its heaters, and returns the same loading with them.
fn with_heaters_idle(unheated: Found, job: Frozen<Job>) -> Plan {
  claim identical(result.loading.job, job)
  claim result.loading.pallet_count() == unheated.pallet_count()

  plan.approve(unheated.outcome.plan.loading.for_job(job)) catch _ {
    panic("heaters stay off in a load that holds without them")
  }
}

// Stages 1 to 3, 5 and 6. Any search may stop early, so the plans for no heaters are the ones to
// beat.
fn run_heated(job: Frozen<Job>, work: Int) -> Found {
  claim is_finished(result, job)
  claim if run_unheated(Frozen.of(job.without_heaters()), work) returns without_them {
    result.pallet_count() >= without_them.pallet_count()
  }

  unheated = first_stages(Frozen.of(job.without_heaters()), work)
  anchored = by_anchors.run(job)
  early = with_heaters_idle(unheated.early, job)
  is_early_better = anchored.best.is_beaten_by(early.loading.pallet_count(), early.time)
  start = if is_early_better { early } else { anchored.best }
  heated = finish(anchored, improve(BySafeRanges {}, start, anchored.most_pallets, work))
  if heated.pallet_count() >= unheated.fullest.pallet_count() { return heated }

  // Stage 3's loading is only a last resort, so that it doesn't win a tie with a plan that uses the
  // heaters.
  finish(anchored, Improved {
    plan: with_heaters_idle(unheated.fullest, job),
    doubt: :more_pallets,
  })
}

pub fn run(job: Frozen<Job>, work: Int = improver.usual_work) -> Found {
  claim is_finished(result, job)
  claim if job.unit.can_heat() {
    if run_unheated(Frozen.of(job.without_heaters()), work) returns without_them {
      result.pallet_count() >= without_them.pallet_count()
    }
  } else {
    result.pallet_count() == run_unheated(job, work).pallet_count()
  }

  if job.unit.can_heat() { run_heated(job, work) } else { run_unheated(job, work) }
}

pub proof fn heaters_never_cost_a_pallet(job: Frozen<Job>, work: Int) {
  require job.unit.can_heat()
  claim if run(job, work) returns with_them {
    if run(Frozen.of(job.without_heaters()), work) returns without_them {
      with_them.pallet_count() >= without_them.pallet_count()
    }
  }
}
