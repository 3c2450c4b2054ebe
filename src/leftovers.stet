// Tries each pallet that a plan leaves behind in each of its compartments. One that can go is
// loaded, and for the rest the dispatcher learns what's in the way.
import ./cooling { Trouble }
import ./loading { Refusal }
import ./plan { Plan }

pub type Obstacle = refused(Refusal) | trouble(Trouble)

// For each of the job's goods, `obstacles` says why each compartment can't take one more pallet.
// That list is empty if none are left behind.
pub data Outcome { plan: Plan, obstacles: List<List<Obstacle>> }

fn with_one_more(current: Plan, goods: Size, compartment: Size) -> Plan {
  claim if succeeds { identical(result.loading.job, current.loading.job) }

  var loading = copy current.loading
  loading.put(goods, compartment) catch refusal { fail Obstacle.refused(refusal) }
  plan.approve(loading) catch trouble { fail Obstacle.trouble(trouble) }
}

// Loads one more pallet and returns none, or else returns what's in the way of them all.
fn load_one_more(edit current: Plan) -> List<List<Obstacle>>? {
  claim identical(current.loading.job, old current.loading.job)

  var obstacles = List.filled(current.loading.left_behind.size, List<Obstacle>())
  for goods in 0..obstacles.size {
    if current.loading.left_behind[goods] == 0 { continue }
    for compartment in 0..current.loading.compartments.size {
      current = with_one_more(current, goods, compartment) catch obstacle {
        obstacles[goods].push(obstacle)
        continue
      }

      return none
    }
  }

  obstacles
}

pub fn top_up(take current: Plan) -> Outcome {
  claim identical(result.plan.loading.job, old current.loading.job)

  loop {
    if load_one_more(edit current) is some(obstacles) {
      return Outcome { plan: current, obstacles }
    }
  }
}
