// Finds the temperatures at which a row of compartments settles.
//
// Heat reaches a compartment from outside, from its produce and through the walls from its
// neighbors. If that would take it above its thermostat, the evaporator removes the surplus. If
// not, the evaporator is idle, and the compartment sinks until its gains and losses cancel, which
// is how a frozen neighbor overchills it. A heater stops that, by making up what's missing.
//
// The answer is exact. Conductances are in mW per degree and temperatures in tenths of a degree, so
// heat is in tenths of a mW.
import ./temperature { Celsius, Degrees, Setting }

part proofs/balance

pub const heat_per_watt = 10_000

// These are above all that the trailer's own ranges allow, and keep every product within an i128.
pub type Conductance = Int where 1 <= it <= 40_000_000
pub type ProduceHeat = Int where 0 <= it <= 100_000_000_000  // In tenths of a mW.

// A compartment, as `Load.network` makes it from a cooling.Zone. An empty one has no thermostat,
// and its evaporator is off. `heats_at` is the temperature that its heater keeps it from sinking
// below, if one is on.
pub data Cell {
  to_outside: Conductance,
  produce: ProduceHeat,
  thermostat: Setting?,
  heats_at: Setting? = none,
} where heats_at is not some(bottom) or (thermostat is some(top) and bottom <= top)

pub type Cells = List<Cell> where 1 <= it.size <= 3

// The compartments from front to rear, the wall between each two, and the weather.
pub data Network { cells: Cells, wall: Conductance, outside: Celsius }

// Compartment i is at scaled[i] / scale tenths of a degree.
pub data Temperatures { scaled: [i128; 3], scale: i128 }

// The heat that a compartment gets from the weather and its produce, multiplied by the scale.
spec fn own_heat(network: Network, at: Temperatures, index: Int) -> Int {
  cell = network.cells.get(index) else return 0
  cell.to_outside * (network.outside.units * at.scale - at.scaled[index]) + cell.produce * at.scale
}

// The heat that passes forward through the wall behind a compartment, if there's one.
spec fn through_wall_behind(network: Network, at: Temperatures, index: Int) -> Int {
  if index < 0 or index + 1 >= network.cells.size { return 0 }
  network.wall * (at.scaled[index + 1] - at.scaled[index])
}

// What one compartment gains through a wall, the other loses.
pub spec fn heat_into(network: Network, at: Temperatures, index: Int) -> Int {
  own_heat(network, at, index)
    + through_wall_behind(network, at, index)
    - through_wall_behind(network, at, index - 1)
}

// The compartment is no warmer than its thermostat, and is only cooled while it's at it.
spec fn obeys_thermostat(network: Network, at: Temperatures, index: Int) -> Bool {
  heat = heat_into(network, at, index)
  thermostat = network.cells.get(index)?.thermostat else return heat <= 0
  margin = thermostat.units * at.scale - at.scaled[index]
  margin >= 0 and (heat <= 0 or margin == 0)
}

// The compartment is no colder than its heater is set, and is only heated while it's at that.
spec fn obeys_heater(network: Network, at: Temperatures, index: Int) -> Bool {
  heat = heat_into(network, at, index)
  heats_at = network.cells.get(index)?.heats_at else return heat >= 0
  margin = at.scaled[index] - heats_at.units * at.scale
  margin >= 0 and (heat >= 0 or margin == 0)
}

pub spec fn is_balanced(network: Network, at: Temperatures, index: Int) -> Bool {
  obeys_thermostat(network, at, index) and obeys_heater(network, at, index)
}

// Returns the heat that flows into a compartment, multiplied by the scale. The evaporator
// removes that much, and if it's negative, the heater makes it up.
pub fn Network.inflow(self, at: Temperatures, index: Size) -> i128 {
  require index < @cells.size
  claim result == heat_into(self, at, index)

  cell = @cells[index]
  own = at.scaled[index]
  var inflow = (at.scale * @outside.units - own) * cell.to_outside + at.scale * cell.produce
  if index > 0 { inflow += (at.scaled[index - 1] - own) * @wall }
  if index + 1 < @cells.size { inflow += (at.scaled[index + 1] - own) * @wall }
  inflow
}

// Returns 1 if the compartment needs cooling to stay where it is, -1 if it needs heating, or
// else 0.
fn Network.inflow_sign(self, at: Temperatures, index: Size) -> Int {
  proved require index < @cells.size and is_modest(at)
  claim never panics
  claim (result > 0) == (heat_into(self, at, index) > 0)
  claim (result < 0) == (heat_into(self, at, index) < 0)

  spec own = at.scaled[index]
  prove -(1 << 122) <= (at.scale * @outside.units - own) * @cells[index].to_outside <= 1 << 122
  prove if index > 0 {
    -(1 << 122) <= (at.scaled[index - 1] - own) * @wall <= 1 << 122
  }

  prove if index < 2 {
    -(1 << 122) <= (at.scaled[index + 1] - own) * @wall <= 1 << 122
  }

  inflow = @inflow(at, index)
  if inflow > 0 { 1 } else if inflow < 0 { -1 } else { 0 }
}

// Returns none if the compartment drifts.
fn Cell.held_at(self, is_heated: Bool, is_idle: Bool) -> Setting? {
  if is_heated { @heats_at } else if is_idle { none } else { @thermostat }
}

// Says that own × T[i] = front × T[i - 1] + rear × T[i + 1] + constant.
data Equation { own: i128, front: i128 = 0, rear: i128 = 0, constant: i128 }

fn Network.equation(self, index: Size, is_heated: Bool, is_idle: Bool) -> Equation {
  claim is_dominant(result)

  cell = @cells.get(index) else return Equation { own: 1, constant: 0 }
  if cell.held_at(is_heated, is_idle) is some(setting) {
    return Equation { own: 1, constant: setting.units }
  }

  front = if index > 0 { @wall } else { 0 }
  rear = if index + 1 < @cells.size { @wall } else { 0 }
  Equation {
    own: cell.to_outside + front + rear,
    front,
    rear,
    constant: cell.to_outside * @outside.units + cell.produce,
  }
}

// Cramer's rule, for the front, the middle and the rear.
fn solve(a: Equation, b: Equation, c: Equation) -> Temperatures {
  proved require is_dominant(a) and is_dominant(b) and is_dominant(c)
  claim never panics
  claim is_modest(result)
  claim a.own * result.scaled[0] == a.rear * result.scaled[1] + a.constant * result.scale
  claim b.own * result.scaled[1]
    == b.front * result.scaled[0] + b.rear * result.scaled[2] + b.constant * result.scale
  claim c.own * result.scaled[2] == c.front * result.scaled[1] + c.constant * result.scale

  front_pair = a.own * b.own - a.rear * b.front
  rear_pair = b.own * c.own - b.rear * c.front
  proof scale_is_positive(a, b, c)
  prove -(1 << 92) <= a.constant * rear_pair <= 1 << 92
  prove -(1 << 92) <= c.constant * front_pair <= 1 << 92
  at = Temperatures {
    scaled: [
      a.constant * rear_pair + a.rear * (b.constant * c.own + b.rear * c.constant),
      (a.own * b.constant + b.front * a.constant) * c.own + a.own * b.rear * c.constant,
      c.constant * front_pair + c.front * (b.constant * a.own + b.front * a.constant),
    ],
    scale: c.own * front_pair - a.own * b.rear * c.front,
  }

  prove -(1 << 94) <= at.scaled[0] <= 1 << 94
  prove -(1 << 94) <= at.scaled[1] <= 1 << 94
  prove -(1 << 94) <= at.scaled[2] <= 1 << 94
  at
}

// Returns the temperatures if the idle compartments drift, and the rest are at their settings.
fn Network.solved(self, heated: [Bool; 3], idle: [Bool; 3]) -> Temperatures {
  claim never panics
  claim is_modest(result)
  claim every index in 0..@cells.size { is_solved(self, heated, idle, result, index) }

  a = @equation(0, heated[0], idle[0])
  b = @equation(1, heated[1], idle[1])
  c = @equation(2, heated[2], idle[2])
  at = solve(a, b, c)
  prove is_solved(self, heated, idle, at, 0)
  prove if @cells.size > 1 { is_solved(self, heated, idle, at, 1) }
  prove if @cells.size > 2 { is_solved(self, heated, idle, at, 2) }
  at
}

// Returns the temperatures if just the heated compartments are held at their heaters' settings.
//
// It starts with every other one at its thermostat, and lets go of one that would need heating.
// That can only cool the others, so none that's been let go has to be held again.
fn Network.cooled(self, heated: [Bool; 3]) -> Temperatures {
  proved require has_heaters(self, heated)
  claim never panics
  claim is_modest(result)
  claim every index in 0..@cells.size { is_cooled(self, heated, result, index) }

  var idle = [false; 3]
  spec var before = Temperatures { scaled: [0; 3], scale: 1 }
  for round in 0..@cells.size + 1 {
    invariant round <= true_count(idle) and every index in @cells.size..3 { not idle[index] }

    // This is why none that's been let go rises above its thermostat again.
    invariant true_count(idle) == 0 or is_upper_bound(self, heated, idle, before)

    at = @solved(heated, idle)
    proof stays_below_thermostats(self, heated, idle, before, at)
    spec was_idle = idle
    var is_settled = true
    for index in 0..@cells.size {
      invariant is_settled == every other in 0..index { not is_let_go(self, heated, at, other) }

      if not heated[index] and @inflow_sign(at, index) < 0 {
        idle[index] = true
        is_settled = false
      }
    }

    if is_settled { return at }

    proof one_more_is_let_go(self, heated, was_idle, idle, at)
    spec before = at
  }

  panic("each round lets go of a compartment, until the rest are steady")
}

fn Network.wants_heat(self, at: Temperatures, index: Size) -> Bool {
  proved require index < 3 and is_modest(at)
  claim never panics
  claim result == not is_not_too_cold(self, at, index)

  @cells.get(index)?.heats_at is some(bottom) and at.scaled[index] < at.scale * bottom.units
}

// Heats each compartment that would be too cold with no heaters, and then turns off any heater that
// the others make needless. That can only warm the rest, so none has to be turned on again.
pub fn Network.settle(self) -> Temperatures {
  claim never panics
  claim result.scale > 0
  claim every index in 0..@cells.size { is_balanced(self, result, index) }

  var at = @cooled([false; 3])
  var heated = [@wants_heat(at, 0), @wants_heat(at, 1), @wants_heat(at, 2)]
  if heated == [false; 3] { return at }

  for round in 0..@cells.size + 1 {
    invariant round + true_count(heated) <= @cells.size and has_heaters(self, heated)
    invariant is_lower_bound(self, heated, at)

    spec before = at
    spec was_heated = heated
    at = @cooled(heated)
    proof stays_above_heaters(self, heated, before, at)
    var is_settled = true
    for index in 0..@cells.size {
      invariant every other in 0..3 {
        heated[other]
          == (was_heated[other] and not (other < index and heat_into(self, at, other) > 0))
      }

      invariant is_settled == every other in 0..index { heated[other] == was_heated[other] }

      if heated[index] and @inflow_sign(at, index) > 0 {
        heated[index] = false
        is_settled = false
      }
    }

    if is_settled { return at }
  }

  panic("each round turns off a heater, until the rest are needed")
}

// Rounding down keeps a comparison with the bottom of a range exact.
pub fn Temperatures.rounded_down(self, index: Size) -> Degrees {
  require index < 3 and @scale > 0
  claim result.units * @scale <= @scaled[index] < (result.units + 1) * @scale

  Degrees.units(Int(@scaled[index].floor_div(@scale)))
}

// There's only one way for the heat to balance, so the temperatures that are checked are the ones
// that the trailer has.
pub proof fn there_is_one_steady_state(network: Network, one: Temperatures, other: Temperatures) {
  require one.scale > 0 and other.scale > 0
  require every index in 0..network.cells.size {
    is_balanced(network, one, index) and is_balanced(network, other, index)
  }

  claim every index in 0..network.cells.size { excess(one, other, index) == 0 }

  steady_is_no_warmer(network, one, other)
  steady_is_no_warmer(network, other, one)
}

// So any temperatures that balance are the ones that `settle` finds, with the same heat to move.
pub proof fn is_what_settles(network: Network, at: Temperatures, index: Size) {
  require at.scale > 0 and index < network.cells.size
  require every other in 0..network.cells.size { is_balanced(network, at, other) }

  spec settled = network.settle()
  claim settled.scaled[index] * at.scale == at.scaled[index] * settled.scale
  claim heat_into(network, settled, index) * at.scale
    == heat_into(network, at, index) * settled.scale

  there_is_one_steady_state(network, at, settled)
  heat_follows_excess(network, at, settled, index)
}

// How much warmer a compartment is in one set of temperatures, multiplied by both scales.
spec fn excess(one: Temperatures, other: Temperatures, index: Int) -> Int {
  if 0 <= index < 3 {
    one.scaled[index] * other.scale - other.scaled[index] * one.scale
  } else {
    0
  }
}
