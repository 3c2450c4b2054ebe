import ./unit { Evaporator, RunningTime }

// Each evaporator has the same capacity at any temperature from -20 °C up.
fn flat_unit(running_time: RunningTime = 100.0) -> Unit {
  evaporators = [4000, 2000].map(watts => Evaporator { capacity: [[watts]] })
  Unit { running_time, outside: [50.0], inside: [-20.0], evaporators }
}

// The same, with heaters of these watts.
fn heating_unit(front: Int, rear: Int, running_time: RunningTime = 100.0) -> Unit {
  var unit = flat_unit(running_time)
  unit.evaporators[0].heating = front
  unit.evaporators[1].heating = rear
  unit
}

// Both zones gain 20 W per degree from outside, and the wall passes 10.
fn pair(front: Range?, rear: Range?, rear_watts: Int = 0) -> Load {
  Load {
    zones: [
      Zone { to_outside: 20_000, produce: 0, range: front },
      Zone { to_outside: 20_000, produce: rear_watts * heat_per_watt, range: rear },
    ],
    wall: 10_000,
  }
}

const fish = Range { min: -25.0, max: -20.0 }
const milk = Range { min: 1.0, max: 4.0 }
const bananas = Range { min: 13.0, max: 14.0 }

test "each evaporator's share is its heat over its own capacity" {
  expect pair(fish, milk).hold(flat_unit(), 30.0) == [
    Duty { temperature: -20.0, cooling: 1240, share: 31.0 },
    Duty { temperature: 4.0, cooling: 280, share: 14.0 },
  ]
}

test "shares that each fit are rejected if together they don't" {
  expect pair(fish, milk).hold(flat_unit(45.0), 30.0).size == 2
  expect pair(fish, milk).hold(flat_unit(44.99), 30.0) fails Trouble.overloaded(45.0)
}

test "a share is rounded up" {
  // The front needs 1333⅓ W of 4000.
  expect pair(fish, none).hold(flat_unit(), 30.0)[0].share == 33.34
}

test "bananas beside fish are overchilled, unless their own heat saves them" {
  expect pair(fish, bananas).hold(flat_unit(), 29.5)[1] == Duty { temperature: 13.0, share: 0.0 }
  expect pair(fish, bananas).hold(flat_unit(), 29.4) fails Trouble.overchilled(1, 12.9)
  expect pair(fish, bananas, 2).hold(flat_unit(), 29.4)[1].temperature == 13.0
}

test "goods that are colder than the table can't be cooled" {
  ice_cream = Range { min: -30.0, max: -20.1 }
  expect pair(milk, ice_cream).hold(flat_unit(), 30.0) fails Trouble.no_capacity(1)
}

test "a heater's share is its heat over its own watts, rounded up" {
  // The bananas lose 260 W to the weather and 330 to the fish.
  expect pair(fish, bananas).hold(heating_unit(0, 3000), 0.0) == [
    Duty { temperature: -20.0, cooling: 730, share: 18.25 },
    Duty { temperature: 13.0, heating: 590, share: 19.67 },
  ]
}

test "heating and cooling share the same running time" {
  expect pair(fish, bananas).hold(heating_unit(0, 3000, 37.92), 0.0) succeeds
  expect pair(fish, bananas).hold(heating_unit(0, 3000, 37.91), 0.0) fails Trouble.overloaded(37.92)
}

test "produce heat spares the heater" {
  expect pair(fish, bananas, 500).hold(heating_unit(0, 3000), 0.0)[1].heating == 90
}

test "an empty zone isn't heated, and the watts of heating are rounded up" {
  // The milk loses 20 + 6⅔ W for each of 11 degrees.
  expect pair(none, milk).hold(heating_unit(3000, 3000), -10.0) == [
    Duty { temperature: -6.4, share: 0.0 },
    Duty { temperature: 1.0, heating: 294, share: 9.78 },
  ]
}

test "a zone with no heater is overchilled, though the one beside it has a heater" {
  expect pair(milk, bananas).hold(heating_unit(3000, 0), 1.0) fails Trouble.overchilled(1, 1.0)
}

test "goods that are colder than the table can still be heated" {
  vaccine = Range { min: -30.0, max: -25.0 }
  expect pair(vaccine, none).hold(heating_unit(3000, 0), -36.0)[0].heating == 160
}

test "a zone is cooled at the dial's setting, and heated at the bottom of its range" {
  unit = Unit { ..heating_unit(3000, 0), thermostat_step: 1.0 }
  load = pair(Range { min: 1.3, max: 4.9 }, none)
  expect load.hold(unit, 34.0)[0] == Duty { temperature: 4.0, cooling: 800, share: 20.0 }
  expect load.hold(unit, -1.7)[0] == Duty { temperature: 1.3, heating: 80, share: 2.67 }
}

test "a range with no setting in it is overchilled, though there's a heater" {
  unit = Unit { ..heating_unit(3000, 0), thermostat_step: 1.0 }
  load = pair(Range { min: 13.2, max: each(13.4, 13.9) }, none)
  expect load.hold(unit, each(-10.0, 13.3, 30.0)) fails Trouble.overchilled(0, 13.0)
}

test "a range whose only setting is its bottom can be held" {
  unit = Unit { ..heating_unit(3000, 0), thermostat_step: 1.0 }
  load = pair(Range { min: 13.0, max: 13.9 }, none)
  expect load.hold(unit, each(-10.0, 13.3, 30.0))[0].temperature == 13.0
}

test "a setting that's colder than the table has no capacity, even below -80 °C" {
  unit = Unit { ..heating_unit(each(0, 3000), 0), thermostat_step: 3.0 }
  range = each(Range { min: -25.0, max: -19.0 }, Range { min: -80.0, max: -79.0 })
  expect pair(range, none).hold(unit, 30.0) fails Trouble.no_capacity(0)
}
