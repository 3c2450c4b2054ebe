fn sample() -> Unit {
  Unit {
    outside: [20.0, 40.0, 50.0],
    inside: [-20.0, 0.0],
    evaporators: [Evaporator { capacity: [[4000, 8000], [3000, 6000], [1001, 5000]] }],
  }
}

test "the table's own entries come back as they are" {
  unit = sample()
  row = each(0..3)
  column = each(0..2)
  expect unit.capacity(0, unit.outside[row], unit.inside[column])
    == unit.evaporators[0].capacity[row][column]
}

test "between entries, capacity is interpolated and rounded down" {
  expect sample().capacity(0, 25.0, -20.0) == 3750
  expect sample().capacity(0, 20.0, -5.0) == 7000
  expect sample().capacity(0, 30.0, -10.0) == 5250
  expect sample().capacity(0, 45.0, -20.0) == 2000
}

test "easier conditions than the table's use its edge, and harder ones give nothing" {
  expect sample().capacity(0, -10.0, 14.0) == 8000
  expect sample().capacity(0, 50.1, 0.0) == 0
  expect sample().capacity(0, 20.0, -20.1) == 0
}

test "a table may have a single entry" {
  unit = Unit { outside: [38.0], inside: [2.0], evaporators: [Evaporator { capacity: [[900]] }] }
  expect unit.capacity(0, 38.0, 2.0) == 900
  expect unit.capacity(0, 10.0, 13.0) == 900
}

fn setting_for(top: Celsius, thermostat_step: DialStep) -> Setting {
  Unit { ..sample(), thermostat_step }.setting(top)
}

test "the settings are the multiples of the step, above and below 0 °C" {
  expect setting_for(4.4, 1.0) == 4.0
  expect setting_for(4.0, 1.0) == 4.0
  expect setting_for(-17.8, 0.5) == -18.0
  expect setting_for(-18.0, 2.0) == -18.0
  expect setting_for(1.0, 0.3) == 0.9
  expect setting_for(-80.0, 4.7) == -84.6
}

test "of two settings that are equally near, the colder is taken" {
  expect setting_for(14.5, 1.0) == 14.0
  expect setting_for(-17.0, 2.0) == -18.0
}

test "a setting above the top isn't taken, though it's nearer" {
  expect setting_for(4.9, 1.0) == 4.0
  expect setting_for(-18.1, 1.0) == -19.0
  expect setting_for(-0.1, 5.0) == -5.0
}

test "a range has a setting in it only if it reaches down to one" {
  unit = Unit { ..sample(), thermostat_step: 1.0 }
  expect unit.setting_in(Range { min: 13.0, max: 13.9 }) == 13.0
  expect unit.setting_in(Range { min: 13.1, max: 13.9 }) is none
  expect unit.setting_in(Range { min: 13.1, max: 14.0 }) == 14.0
}
