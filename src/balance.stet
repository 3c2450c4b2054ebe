// Finds the temperatures at which a row of compartments settles.
//
// Heat reaches a compartment from outside, from its produce and through the walls from its
// neighbors. If that would take it above its thermostat, the evaporator removes the surplus. If
// not, the evaporator is idle, and the compartment sinks until its gains and losses cancel, which
// is how a frozen neighbor overchills it.
//
// The answer is exact. Conductances are in mW per degree and temperatures in tenths of a degree, so
// heat is in tenths of a mW.
import ./temperature { Celsius, Degrees }

part proofs/balance

pub const heat_per_watt = 10_000

// These are above all that the trailer's own ranges allow, and keep every product within an i128.
pub type Conductance = Int where 1 <= it <= 40_000_000
pub type ProduceHeat = Int where 0 <= it <= 100_000_000_000

// A compartment. An empty one has no thermostat, and its evaporator is off.
pub data Cell { to_outside: Conductance, produce: ProduceHeat, thermostat: Celsius? }

pub type Cells = List<Cell> where 1 <= it.size <= 3

// The compartments from front to rear, the wall between each two, and the weather.
pub data Network { cells: Cells, wall: Conductance, outside: Celsius }

// Compartment i is at scaled[i] / scale tenths of a degree.
pub data Temperatures { scaled: [i128; 3], scale: i128 }

// The heat that a compartment gets from the weather and its produce, multiplied by the scale.
spec fn own_heat(network: Network, at: Temperatures, index: Int) -> Int {
  cell = network.cells.get(index) else return 0
  cell.to_outside * (network.outside.units * at.scale - at.scaled[index]) + cell.produce * at.scale
}

// The heat that passes forward through the wall behind a compartment, if there's one.
spec fn through_wall_behind(network: Network, at: Temperatures, index: Int) -> Int {
  if index < 0 or index + 1 >= network.cells.size { return 0 }
  network.wall * (at.scaled[index + 1] - at.scaled[index])
}

// What one compartment gains through a wall, the other loses.
pub spec fn heat_into(network: Network, at: Temperatures, index: Int) -> Int {
  own_heat(network, at, index)
    + through_wall_behind(network, at, index)
    - through_wall_behind(network, at, index - 1)
}

// The compartment is no warmer than its thermostat, and is only cooled while it's at it.
pub spec fn is_balanced(network: Network, at: Temperatures, index: Int) -> Bool {
  heat = heat_into(network, at, index)
  thermostat = network.cells.get(index)?.thermostat else return heat == 0
  margin = thermostat.units * at.scale - at.scaled[index]
  heat >= 0 and margin >= 0 and (heat == 0 or margin == 0)
}

// Returns the heat that flows into a compartment, multiplied by the scale.
pub fn Network.inflow(self, at: Temperatures, index: Size) -> i128 {
  require index < @cells.size
  claim result == heat_into(self, at, index)

  cell = @cells[index]
  own = at.scaled[index]
  var inflow = (at.scale * @outside.units - own) * cell.to_outside + at.scale * cell.produce
  if index > 0 { inflow += (at.scaled[index - 1] - own) * @wall }
  if index + 1 < @cells.size { inflow += (at.scaled[index + 1] - own) * @wall }
  inflow
}

// Either the heat balances with the evaporator idle, or the evaporator holds the compartment at its
// thermostat by cooling. It never heats.
pub fn Network.is_steady(self, at: Temperatures, index: Size) -> Bool {
  require index < @cells.size
  claim result == is_balanced(self, at, index)

  inflow = @inflow(at, index)
  thermostat = @cells[index].thermostat else return inflow == 0
  setting = at.scale * thermostat.units
  if inflow == 0 { at.scaled[index] <= setting } else { inflow > 0 and at.scaled[index] == setting }
}

// Says that own × T[i] = front × T[i - 1] + rear × T[i + 1] + constant.
data Equation { own: i128, front: i128 = 0, rear: i128 = 0, constant: i128 }

fn Network.equation(self, index: Size, is_idle: Bool) -> Equation {
  claim is_dominant(result)

  cell = @cells.get(index) else return Equation { own: 1, constant: 0 }
  if not is_idle and cell.thermostat is some(thermostat) {
    return Equation { own: 1, constant: thermostat.units }
  }

  front = if index > 0 { @wall } else { 0 }
  rear = if index + 1 < @cells.size { @wall } else { 0 }
  Equation {
    own: cell.to_outside + front + rear,
    front,
    rear,
    constant: cell.to_outside * @outside.units + cell.produce,
  }
}

// Cramer's rule, for the front, the middle and the rear.
fn solve(a: Equation, b: Equation, c: Equation) -> Temperatures {
  proved require is_dominant(a) and is_dominant(b) and is_dominant(c)
  claim never panics
  claim is_modest(result)
  claim a.own * result.scaled[0] == a.rear * result.scaled[1] + a.constant * result.scale
  claim b.own * result.scaled[1]
    == b.front * result.scaled[0] + b.rear * result.scaled[2] + b.constant * result.scale
  claim c.own * result.scaled[2] == c.front * result.scaled[1] + c.constant * result.scale

  front_pair = a.own * b.own - a.rear * b.front
  rear_pair = b.own * c.own - b.rear * c.front
  proof scale_is_positive(a, b, c)
  prove -(1 << 92) <= a.constant * rear_pair <= 1 << 92
  prove -(1 << 92) <= c.constant * front_pair <= 1 << 92
  at = Temperatures {
    scaled: [
      a.constant * rear_pair + a.rear * (b.constant * c.own + b.rear * c.constant),
      (a.own * b.constant + b.front * a.constant) * c.own + a.own * b.rear * c.constant,
      c.constant * front_pair + c.front * (b.constant * a.own + b.front * a.constant),
    ],
    scale: c.own * front_pair - a.own * b.rear * c.front,
  }

  prove -(1 << 94) <= at.scaled[0] <= 1 << 94
  prove -(1 << 94) <= at.scaled[1] <= 1 << 94
  prove -(1 << 94) <= at.scaled[2] <= 1 << 94
  at
}

// Returns the temperatures if the idle compartments drift, and the rest are at their thermostats.
fn Network.solved(self, idle: [Bool; 3]) -> Temperatures {
  claim never panics
  claim is_modest(result)
  claim every index in 0..@cells.size { is_solved(self, idle, result, index) }

  a = @equation(0, idle[0])
  b = @equation(1, idle[1])
  c = @equation(2, idle[2])
  at = solve(a, b, c)
  prove is_solved(self, idle, at, 0)
  prove if @cells.size > 1 { is_solved(self, idle, at, 1) }
  prove if @cells.size > 2 { is_solved(self, idle, at, 2) }
  at
}

// Starts with every compartment at its thermostat, and lets go of one that would need heating.
// That can only cool the others, so none that's been let go has to be held again.
pub fn Network.settle(self) -> Temperatures {
  claim never panics
  claim result.scale > 0
  claim every index in 0..@cells.size { @is_steady(result, index) }
  claim every index in 0..@cells.size { is_balanced(self, result, index) }

  var idle = [false; 3]
  spec var before = Temperatures { scaled: [0; 3], scale: 1 }
  for round in 0..@cells.size + 1 {
    invariant round <= idle_count(idle) and every index in @cells.size..3 { not idle[index] }
    invariant idle_count(idle) == 0 or is_upper_bound(self, idle, before)

    at = @solved(idle)
    proof stays_below_thermostats(self, idle, before, at)
    spec was_idle = idle
    var is_settled = true
    for index in 0..@cells.size {
      invariant every other in 0..3 {
        idle[other] == (was_idle[other] or (other < index and not is_balanced(self, at, other)))
      }

      invariant is_settled == every other in 0..index { is_balanced(self, at, other) }

      if not @is_steady(at, index) {
        idle[index] = true
        is_settled = false
      }
    }

    if is_settled and at.scale > 0 { return at }

    proof one_more_is_let_go(self, was_idle, idle, at)
    spec before = at
  }

  panic("each round lets go of a compartment, until the rest are steady")
}

// Rounding down keeps a comparison with the bottom of a range exact.
pub fn Temperatures.rounded_down(self, index: Size) -> Degrees {
  require index < 3 and @scale > 0
  claim result.units * @scale <= @scaled[index] < (result.units + 1) * @scale

  Degrees.units(Int(@scaled[index].floor_div(@scale)))
}

// There's only one way for the heat to balance, so the temperatures that are checked are the ones
// that the trailer has.
pub proof fn there_is_one_steady_state(network: Network, one: Temperatures, other: Temperatures) {
  require one.scale > 0 and other.scale > 0
  require every index in 0..network.cells.size {
    is_balanced(network, one, index) and is_balanced(network, other, index)
  }

  claim every index in 0..network.cells.size { excess(one, other, index) == 0 }

  steady_is_no_warmer(network, one, other)
  steady_is_no_warmer(network, other, one)
}

// How much warmer a compartment is in one set of temperatures, multiplied by both scales.
spec fn excess(one: Temperatures, other: Temperatures, index: Int) -> Int {
  if 0 <= index < 3 {
    one.scaled[index] * other.scale - other.scaled[index] * one.scale
  } else {
    0
  }
}
