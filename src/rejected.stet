// Says why a loading with more pallets than the plan won't do.
import ./job { Job }
import ./loading { Loading }
import ./obstacle { Obstacle }
import ./plan

pub data Rejected { loading: Loading, obstacle: Obstacle }

pub spec fn is_rightly_rejected(rejected: Rejected, job: Frozen<Job>, more_than: Int) -> Bool {
  identical(rejected.loading.job, job)
    and rejected.loading.pallet_count() > more_than
    and plan.approve(rejected.loading) fails obstacle
    and obstacle == rejected.obstacle
}

// It's none unless there's a loading with more than this many pallets, which can't be approved.
pub fn explain(largest: Loading?, more_than: Int) -> Rejected? {
  claim if result is some(rejected) {
    largest is some(loading) and is_rightly_rejected(rejected, loading.job, more_than)
  }

  loading = try largest
  if loading.pallet_count() <= more_than { return none }

  _ = plan.approve(loading) catch obstacle { return Rejected { loading, obstacle } }
  none
}
