// A compartment that gains `to_outside` W per degree, with `produce` W of produce heat.
fn cell(to_outside: Int, thermostat: Celsius?, produce: Int = 0) -> Cell {
  Cell { to_outside: to_outside * 1000, produce: produce * heat_per_watt, thermostat }
}

fn heated(to_outside: Int, bottom: Celsius, top: Celsius, produce: Int = 0) -> Cell {
  Cell { ..cell(to_outside, top, produce), heats_at: bottom }
}

// Returns each compartment's temperature, and the watts that its evaporator removes. Those that its
// heater adds are negative.
fn settled(take cells: Cells, outside: Celsius) -> List<(Degrees, Int)> {
  network = Network { cells, wall: 10_000, outside }
  at = network.settle()
  List.filled_by(network.cells.size, index => {
    (at.rounded_down(index), Int(network.inflow(at, index) / (at.scale * heat_per_watt)))
  })
}

test "a lone compartment is cooled in warm weather, and follows cold weather down" {
  expect settled([cell(20, 4.0, produce: 100)], 30.0) == [(4.0, 620)]
  expect settled([cell(20, 4.0, produce: 100)], -10.0) == [(-5.0, 0)]
}

test "frozen goods take over part of their neighbor's cooling" {
  expect settled([cell(20, -20.0), cell(20, 4.0)], 30.0) == [(-20.0, 1240), (4.0, 280)]
}

test "frozen goods pull an idle neighbor below its thermostat" {
  // 10 × (30 - T) = 10 × (T + 20)
  expect settled([cell(20, -20.0), cell(10, 14.0)], 30.0) == [(-20.0, 1250), (5.0, 0)]
}

test "an overchilled compartment can overchill the next one" {
  // With the middle at its thermostat, the rear would need 20 W of cooling.
  expect settled([cell(20, -30.0), cell(10, 10.0), cell(10, 14.0)], 20.0)
    == [(-30.0, 1300), (0.0, 0), (10.0, 0)]
}

test "an empty compartment settles between its neighbors and the weather" {
  expect settled([cell(20, -20.0), cell(10, none), cell(20, 14.0)], 30.0)
    == [(-20.0, 1280), (8.0, 0), (14.0, 260)]
}

test "a heater holds the bottom of the range, and above that the compartment drifts" {
  milk = heated(20, 1.0, 4.0, produce: 100)
  expect settled([milk], -10.0) == [(1.0, -120)]
  expect settled([milk], -2.5) == [(2.5, 0)]
  expect settled([milk], 30.0) == [(4.0, 620)]
}

test "a range of one temperature is either heated or cooled" {
  expect settled([heated(20, 0.0, 0.0)], -5.0) == [(0.0, -100)]
  expect settled([heated(20, 0.0, 0.0)], 5.0) == [(0.0, 100)]
}

test "heating a compartment adds to its neighbor's cooling" {
  expect settled([cell(20, -20.0), cell(10, 14.0)], 0.0) == [(-20.0, 500), (-10.0, 0)]
  expect settled([cell(20, -20.0), heated(10, 13.0, 14.0)], 0.0) == [(-20.0, 730), (13.0, -460)]
}

test "a heater stays off if its neighbor's is enough" {
  expect settled([heated(10, 1.0, 8.0), heated(10, 12.0, 14.0)], 0.0) == [(6.0, 0), (12.0, -180)]
  expect settled([heated(10, 1.0, 4.0), heated(10, 12.0, 14.0)], 0.0) == [(4.0, 40), (12.0, -200)]
}

test "one heater can spare the next, which then spares the last" {
  expect settled([heated(10, 20.0, 22.0), heated(10, 1.0, 9.0), heated(10, 1.0, 9.0)], 0.0)
    == [(20.0, -320), (8.0, 0), (4.0, 0)]
}

test "every network settles" (network: Network) { expect network.settle().scale > 0 }

test "the largest and smallest numbers settle" {
  extreme = Cell {
    to_outside: each(1, 40_000_000),
    produce: each(0, 100_000_000_000),
    thermostat: each(none, -84.9, -80.0, 80.0),
  }

  empty = Cell { to_outside: each(1, 40_000_000), produce: 0, thermostat: none }
  cells: Cells = [empty, extreme, empty]
  expect Network { cells, wall: each(1, 40_000_000), outside: each(-80.0, 80.0) }.settle().scale > 0
}

data ModestCell { to_outside: Int, produce: u8, thermostat: Celsius?, depth: u8? }
  where 2 <= to_outside <= 40

// The heater, if there's one, is set `depth` tenths of a degree below the thermostat.
fn ModestCell.heats_at(self) -> Celsius? {
  max((try @thermostat) - Degrees.units(try @depth), temperature.lowest)
}

// The model lets time pass: each compartment warms by the heat that reaches it, a thermostat cuts
// off the top, and a heater the bottom.
test "agrees with a trailer that's left running" (
  first: ModestCell,
  others: [ModestCell; 2],
  count: u8,
  outside: Celsius,
) {
  given = [first, others[0], others[1]][..1 + count % 3].map(each => each)
  weather = F64(outside.units) / 10.0
  var degrees = List.filled(given.size, weather)
  for _ in 0..1000 {
    for index, one in given {
      var watts = F64(one.to_outside) * (weather - degrees[index]) + F64(one.produce)
      for neighbor in [index - 1, index + 1] {
        if degrees.get(neighbor) is some(beside) { watts += 10.0 * (beside - degrees[index]) }
      }

      degrees[index] += watts / 60.0
      if one.thermostat is some(top) { degrees[index] = min(degrees[index], F64(top.units) / 10.0) }
      if one.heats_at() is some(bottom) {
        degrees[index] = max(degrees[index], F64(bottom.units) / 10.0)
      }
    }
  }

  cells = given.map(one => Cell {
    ..cell(one.to_outside, one.thermostat, one.produce),
    heats_at: one.heats_at(),
  })

  at = Network { cells, wall: 10_000, outside }.settle()
  for index, expected in degrees {
    expect (F64(at.scaled[index]) / F64(at.scale) / 10.0 - expected).abs() < 0.000001
  }
}
