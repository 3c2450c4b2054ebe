// Tries each pallet that a plan leaves behind in each of its compartments. One that can go is
// loaded, and for the rest the dispatcher learns what's in the way.
import ./loading { Loading, has_one_more, is_fair }
import ./obstacle { Obstacle }
import ./plan { Plan }

// For each of the job's goods, `obstacles` says why each compartment can't take one more pallet.
// That list is empty if none are left behind.
pub data Outcome { plan: Plan, obstacles: List<List<Obstacle>> }

fn after_putting(take loading: Loading, goods: Size, compartment: Size) -> Loading {
  claim if fails obstacle { is_fair(obstacle, old loading, goods, compartment) }
  claim if succeeds { has_one_more(result, old loading, goods, compartment) }

  loading.put(goods, compartment)
  loading
}

fn with_one_more(current: Plan, goods: Size, compartment: Size) -> Plan {
  claim if succeeds { identical(result.loading.job, current.loading.job) }
  claim if succeeds {
    has_one_more(result.loading, current.loading, goods, compartment)
  }

  // Nothing is in the way but the rules about slots and sharing, and the unit.
  claim if fails given {
    if after_putting(current.loading, goods, compartment) fails obstacle {
      obstacle == given
    } else {
      plan.approve(after_putting(current.loading, goods, compartment)) fails obstacle
        and obstacle == given
    }
  }

  plan.approve(after_putting(copy current.loading, goods, compartment))
}

// Each compartment was tried for one more pallet of these goods, and that's what was in the way.
spec fn is_explained(current: Plan, goods: Size, obstacles: [Obstacle]) -> Bool {
  if current.loading.left_behind[goods] == 0 { return obstacles.size == 0 }
  obstacles.size == current.loading.compartments.size and every compartment in 0..obstacles.size {
    with_one_more(current, goods, compartment) fails obstacle and obstacle == obstacles[compartment]
  }
}

// No pallet is left behind that a compartment could take as it stands.
pub spec fn is_topped_up(outcome: Outcome) -> Bool {
  outcome.obstacles.size == outcome.plan.loading.left_behind.size
    and every goods, obstacles in outcome.obstacles { is_explained(outcome.plan, goods, obstacles) }
}

// Loads one more pallet and returns none, or else returns what's in the way of them all.
fn load_one_more(edit current: Plan) -> List<List<Obstacle>>? {
  claim identical(current.loading.job, old current.loading.job)
  claim current.loading.pallet_count() >= old current.loading.pallet_count()
  claim if result is some(obstacles) {
    obstacles.size == current.loading.left_behind.size
      and every goods in 0..obstacles.size { is_explained(current, goods, obstacles[goods]) }
  }

  var obstacles = List.filled(current.loading.left_behind.size, List<Obstacle>())
  for goods in 0..obstacles.size {
    invariant every later in goods..obstacles.size { obstacles[later].size == 0 }

    if current.loading.left_behind[goods] == 0 { continue }
    for compartment in 0..current.loading.compartments.size {
      invariant obstacles[goods].size == compartment and every tried in 0..compartment {
        with_one_more(current, goods, tried) fails obstacle and obstacle == obstacles[goods][tried]
      }

      current = with_one_more(current, goods, compartment) catch obstacle {
        obstacles[goods].push(obstacle)
        continue
      }

      return none
    }
  }

  obstacles
}

pub fn top_up(take current: Plan) -> Outcome {
  claim identical(result.plan.loading.job, old current.loading.job)
  claim is_topped_up(result)
  claim result.plan.loading.pallet_count() >= old current.loading.pallet_count()

  loop {
    if load_one_more(edit current) is some(obstacles) {
      return Outcome { plan: current, obstacles }
    }
  }
}
