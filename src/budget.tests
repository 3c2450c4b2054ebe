import random
import ./cooling { Zone, running_time }
import ./temperature { Range }
import ./unit { Evaporator }

const watt = heat_per_watt

// Every evaporator cools with 4000 W, and heats with these watts.
fn unit_with(heaters: [Int]) -> Unit {
  evaporators = heaters.map(heating => Evaporator { capacity: [[4000]], heating })
  Unit { outside: [80.0], inside: [-80.0], evaporators }
}

// A budget of up to 2000 W in each of this many rooms.
fn roomy(rooms: Int) -> Budget {
  var most = [0; 3]
  for room in 0..rooms { most[room] = 2000 * watt }
  Budget { most: totals(most) }
}

test "the night sets the least heat, and the day the most" {
  // At -10 °C the milk loses 220 W, and at 20 °C it gains 320. A tenth of the time heats with 100
  // W, or cools with 400.
  milk = Zone { to_outside: 20_000, produce: 0, range: Range { min: 1.0, max: 4.0 } }
  load = Load { zones: [milk], wall: 10_000 }
  var budget = roomy(1)
  budget.fit_weather(load, unit_with([1000]), -10.0, 10.0)
  expect (budget.least[front.index], budget.most[front.index]) == (120 * watt, 680 * watt)
  expect budget.fit_weather(load, unit_with([1000]), 20.0, 10.0) fails Unmet {}
}

test "capacity is taken at the dial's setting, where a table may have more than at the top" {
  // At 20 °C the milk gains 320 W, and a tenth of the time cools with 400.
  milk = Zone { to_outside: 20_000, produce: 0, range: Range { min: 1.0, max: 4.9 } }
  evaporators = [Evaporator { capacity: [[4000, 0]] }]
  unit = Unit { thermostat_step: 1.0, outside: [80.0], inside: [4.0, 5.0], evaporators }
  var budget = roomy(1)
  budget.fit_weather(Load { zones: [milk], wall: 10_000 }, unit, 20.0, 10.0)
  expect budget.most[front.index] >= 80 * watt
}

test "the hot pallets can't be in two rooms at once, and some have to go" {
  lots = [
    Lot { pallets: 3, heat: 10, rooms: front.union(middle) },
    Lot { pallets: 2, heat: 50, rooms: front.union(middle) },
  ]
  var budget = Budget {}
  budget.fit_pallets([0; 3], lots, free: [2, 2, 0], wanted: 4)
  expect budget.least[1..4] == [20, 20, 80]
  expect budget.most[1..4] == [100, 100, 120]
  expect budget.fit_pallets([0; 3], lots, free: [2, 2, 0], wanted: 5) fails Unmet {}
}

test "a load is too cold if its hottest pallets and its heater can't make up what it loses" {
  // At -10 °C the milk loses 220 W, and two slots can have 50 + 20 W of produce.
  milk = Zone { to_outside: 20_000, produce: 0, range: Range { min: 1.0, max: 4.0 } }
  load = Load { zones: [milk], wall: 10_000 }
  lots = [
    Lot { pallets: 5, heat: 20 * watt, rooms: front },
    Lot { pallets: 1, heat: 50 * watt, rooms: front },
    Lot { pallets: 5, heat: 90 * watt, rooms: middle },
  ]
  expect not is_too_cold(load, lots, [2, 0, 0], unit_with([1000]), -10.0, 15.0)
  expect is_too_cold(load, lots, [2, 0, 0], unit_with([1000]), -10.0, 14.99)
  expect not is_too_cold(load, lots, [2, 0, 0], unit_with([0]), -2.5, 100.0)
  expect is_too_cold(load, lots, [2, 0, 0], unit_with([0]), -2.6, 100.0)
}

fn expect_within(budget: Budget, heat: [Int; 3]) {
  for set, total in totals(heat) { expect budget.least[set] <= total <= budget.most[set] }
}

test "no way of placing the pallets is ruled out" (seed: Int) {
  var rng = random.new(seed), lots = List<Lot>(), heat = 0
  var placed = [0; 3], used = [0; 3]
  for _ in 0..rng.between(1, 5) {
    heat += rng.below(3) * 10
    lot = Lot { pallets: rng.below(5), heat, rooms: every_set[rng.below(8)] }
    lots.push(lot)
    for _ in 0..lot.pallets {
      room = rng.below(3)
      if lot.rooms.has(room) {
        placed[room] += heat
        used[room] += 1
      }
    }
  }

  var budget = Budget {}, free = copy used
  for edit slots in free { slots += rng.below(2) }
  budget.fit_pallets([0; 3], lots, free, wanted: used.sum() - rng.below(2))
  expect_within(budget, placed)
}

test "no load that holds is ruled out, though it has no time to spare" (seed: Int) {
  var rng = random.new(seed), heat = [0; 3]
  zones = List.filled_by(rng.between(1, 3), _ => {
    low = rng.between(-100, 100)
    range = Range { min: Celsius.units(low), max: Celsius.units(low + rng.below(3) * 60) }
    to_outside = rng.between(5000, 40_000)
    if rng.below(5) == 0 {
      Zone { to_outside, produce: 0, range: none }
    } else {
      Zone { to_outside, produce: rng.below(600) * watt, range }
    }
  })

  for room, zone in zones { heat[room] = zone.produce }
  lots = List.filled_by(3, room => Lot { pallets: 1, heat: heat[room], rooms: only(room) })
  load = Load { zones, wall: rng.between(1000, 20_000) }
  unit = unit_with(zones.map(_ => [0, 700, 5000][rng.below(3)]))
  var budget = each(roomy(zones.size), Budget { least: totals(heat), most: totals(heat) })
  for degrees in -30..=30 by 5 {
    outside = Celsius.units(degrees * 10)
    duties = load.hold(unit, outside) catch _ { continue }
    expect not is_too_cold(load, lots, [1; 3], unit, outside, running_time(duties))
    budget.fit_weather(load, unit, outside, running_time(duties))
    expect_within(budget, heat)
  }
}
