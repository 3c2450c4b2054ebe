// Lemmas about steady temperatures.
part of balance

// Takes how much warmer each compartment is, and gives how much more heat this one loses for that.
spec fn extra_loss(network: Network, front: Int, own: Int, rear: Int, index: Int) -> Int {
  cell = network.cells.get(index) else return 0
  cell.to_outside * own
    + (if index > 0 { network.wall * (own - front) } else { 0 })
    + (if index + 1 < network.cells.size { network.wall * (own - rear) } else { 0 })
}

proof fn heat_follows_excess(network: Network, one: Temperatures, other: Temperatures, index: Int) {
  require 0 <= index < network.cells.size
  claim heat_into(network, other, index) * one.scale - heat_into(network, one, index) * other.scale
    == extra_loss(
      network,
      excess(one, other, index - 1),
      excess(one, other, index),
      excess(one, other, index + 1),
      index,
    )
}

// If each compartment is either no warmer or gains no less heat, then none is warmer.
proof fn none_is_warmer(network: Network, one: Temperatures, other: Temperatures) {
  require one.scale > 0 and other.scale > 0
  require every index in 0..network.cells.size {
    excess(one, other, index) <= 0
      or heat_into(network, one, index) >= 0 >= heat_into(network, other, index)
  }

  claim every index in 0..network.cells.size { excess(one, other, index) <= 0 }

  is_not_the_warmest(network, one, other, 0)
  if network.cells.size > 1 { is_not_the_warmest(network, one, other, 1) }
  if network.cells.size > 2 { is_not_the_warmest(network, one, other, 2) }
}

// The compartment that's warmer by the most would lose more heat, outside and to its neighbors.
proof fn is_not_the_warmest(network: Network, one: Temperatures, other: Temperatures, index: Int) {
  require one.scale > 0 and other.scale > 0 and 0 <= index < network.cells.size
  require excess(one, other, index) <= 0
    or heat_into(network, one, index) >= 0 >= heat_into(network, other, index)
  claim excess(one, other, index) <= 0
    or (index > 0 and excess(one, other, index) < excess(one, other, index - 1))
    or (index + 1 < network.cells.size
      and excess(one, other, index) < excess(one, other, index + 1))

  heat_follows_excess(network, one, other, index)
}

proof fn steady_is_no_warmer(network: Network, one: Temperatures, other: Temperatures) {
  require one.scale > 0 and other.scale > 0
  require every index in 0..network.cells.size {
    is_balanced(network, one, index) and is_balanced(network, other, index)
  }

  claim every index in 0..network.cells.size { excess(one, other, index) <= 0 }

  none_is_warmer(network, one, other)
}

// The numbers are small enough that no product overflows.
spec fn is_modest(at: Temperatures) -> Bool {
  0 < at.scale <= 1 << 81
    and -(1 << 94) <= at.scaled[0] <= 1 << 94
    and -(1 << 94) <= at.scaled[1] <= 1 << 94
    and -(1 << 94) <= at.scaled[2] <= 1 << 94
}

// A compartment's own temperature counts for more than its neighbors' do.
spec fn is_dominant(equation: Equation) -> Bool {
  0 <= equation.front <= 40_000_000
    and 0 <= equation.rear <= 40_000_000
    and equation.front + equation.rear < equation.own <= 120_000_000
    and -132_000_000_000 <= equation.constant <= 132_000_000_000
}

proof fn scale_is_positive(a: Equation, b: Equation, c: Equation) {
  require is_dominant(a) and is_dominant(b) and is_dominant(c)
  claim c.own * (a.own * b.own - a.rear * b.front) > a.own * b.rear * c.front
}

spec fn is_solved(
  network: Network,
  heated: [Bool; 3],
  idle: [Bool; 3],
  at: Temperatures,
  index: Int,
) -> Bool {
  cell = network.cells.get(index) else return true
  if cell.held_at(heated[index], idle[index]) is some(setting) {
    at.scaled[index] == setting.units * at.scale
  } else {
    heat_into(network, at, index) == 0
  }
}

spec fn is_not_too_warm(network: Network, at: Temperatures, index: Int) -> Bool {
  thermostat = network.cells.get(index)?.thermostat else return true
  at.scaled[index] <= thermostat.units * at.scale
}

// The compartment would need heating to stay where it is, and doesn't get it.
spec fn is_let_go(network: Network, heated: [Bool; 3], at: Temperatures, index: Int) -> Bool {
  0 <= index < 3 and not heated[index] and heat_into(network, at, index) < 0
}

// A heated compartment is at its heater's setting, and any other is steady with no heater.
spec fn is_cooled(network: Network, heated: [Bool; 3], at: Temperatures, index: Int) -> Bool {
  if index < 0 or index >= network.cells.size { return true }
  if heated[index] { return is_solved(network, heated, [false; 3], at, index) }
  obeys_thermostat(network, at, index) and heat_into(network, at, index) >= 0
}

spec fn has_heaters(network: Network, heated: [Bool; 3]) -> Bool {
  every index in 0..3 {
    if heated[index] { network.cells.get(index)?.heats_at is not none }
  }
}

spec fn true_count(flags: [Bool; 3]) -> Int {
  (if flags[0] { 1 } else { 0 }) + (if flags[1] { 1 } else { 0 }) + (if flags[2] { 1 } else { 0 })
}

// None is above its thermostat, and the ones that drift could only get colder.
spec fn is_upper_bound(
  network: Network,
  heated: [Bool; 3],
  idle: [Bool; 3],
  at: Temperatures,
) -> Bool {
  at.scale > 0 and every index in 0..network.cells.size {
    is_not_too_warm(network, at, index)
      and if network.cells[index].held_at(heated[index], idle[index]) is some(setting) {
        at.scaled[index] == setting.units * at.scale
      } else {
        heat_into(network, at, index) <= 0
      }
  }
}

proof fn stays_below_thermostats(
  network: Network,
  heated: [Bool; 3],
  idle: [Bool; 3],
  before: Temperatures,
  at: Temperatures,
) {
  require has_heaters(network, heated)
  require true_count(idle) == 0 or is_upper_bound(network, heated, idle, before)
  require at.scale > 0
    and every index in 0..network.cells.size { is_solved(network, heated, idle, at, index) }
  claim every index in 0..network.cells.size { is_not_too_warm(network, at, index) }

  if true_count(idle) > 0 { none_is_warmer(network, at, before) }
}

proof fn one_more_is_let_go(
  network: Network,
  heated: [Bool; 3],
  was_idle: [Bool; 3],
  idle: [Bool; 3],
  at: Temperatures,
) {
  require at.scale > 0 and every index in 0..network.cells.size {
    is_solved(network, heated, was_idle, at, index) and is_not_too_warm(network, at, index)
  }

  require every index in 0..3 {
    idle[index]
      == (was_idle[index] or (index < network.cells.size and is_let_go(network, heated, at, index)))
  }

  require any index in 0..network.cells.size { is_let_go(network, heated, at, index) }
  claim true_count(idle) > true_count(was_idle) and is_upper_bound(network, heated, idle, at)
}

spec fn is_not_too_cold(network: Network, at: Temperatures, index: Int) -> Bool {
  heats_at = network.cells.get(index)?.heats_at else return true
  at.scaled[index] >= heats_at.units * at.scale
}

// The heated ones are no warmer than their heaters' settings, and the rest could only get warmer.
spec fn is_lower_bound(network: Network, heated: [Bool; 3], at: Temperatures) -> Bool {
  at.scale > 0 and every index in 0..network.cells.size {
    if heated[index] {
      network.cells[index].heats_at is some(bottom) and at.scaled[index] <= bottom.units * at.scale
    } else {
      is_not_too_cold(network, at, index)
        and is_not_too_warm(network, at, index)
        and heat_into(network, at, index) >= 0
    }
  }
}

proof fn stays_above_heaters(
  network: Network,
  heated: [Bool; 3],
  before: Temperatures,
  at: Temperatures,
) {
  require is_lower_bound(network, heated, before)
  require at.scale > 0
    and every index in 0..network.cells.size { is_cooled(network, heated, at, index) }
  claim every index in 0..network.cells.size { is_not_too_cold(network, at, index) }

  none_is_warmer(network, before, at)
}
