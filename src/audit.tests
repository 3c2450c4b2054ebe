// Checks the rules in NOTES.md from nothing but the job and the printed page. It has its own
// physics, in floats, and has to stay apart from the planner's so that one slip can't change both.
import ./job { Goods, Job }
import ./page { Page }
import ./report
import ./random_jobs { TableBytes, road_job, with_dial, with_heaters, with_random_capacity }
import ./search
import ./temperature { Degrees }
import ./trailer

// This only allows for the floats' own error.
const slack = 0.000001

fn float<D: Decimal>(number: D) -> F64 { F64(number.units) / 10.0.powi(D.places) }

// A compartment, in watts and degrees. An empty one may be at any temperature.
data Space {
  to_outside: F64,
  produce: F64,
  coldest: F64,
  warmest: F64,
  thermostat: F64,
  heater: F64,
}

// `watts` is negative for heating.
data State { degrees: F64, watts: F64, percent: F64 }

fn conductance(square_meters: F64, u_value: trailer.UValue) -> F64 {
  (square_meters * float(u_value) * 1000.0 - slack).ceil() / 1000.0
}

fn cargo(given: Job, compartment: page.Compartment) -> List<Goods> {
  compartment.pallets().map(name => {
    copy given.goods.first_where(goods => goods.name == name) else panic("{name} isn't in the job")
  })
}

// Clicks the dial down from its warmest setting, until none of the goods would be too warm.
fn dialed(given: Job, aboard: [Goods]) -> Degrees? {
  if aboard.is_empty() { return none }

  var setting: Degrees = given.unit.thermostat_step * 800
  while aboard.any(goods => setting > goods.range.max) { setting -= given.unit.thermostat_step }
  setting
}

fn spaces(given: Job, shown: Page) -> List<Space> {
  body = given.trailer
  end = float(body.width) * float(body.height)
  List.filled_by(shown.compartments.size, index => {
    compartment = shown.compartments[index]
    length = float(compartment.length)
    around = 2.0 * length * float(body.width) + 2.0 * length * float(body.height)
    nose = if index == 0 { end } else { 0.0 }
    doors = if index == shown.compartments.size - 1 { end } else { 0.0 }
    var space = Space {
      to_outside: conductance(around + nose, body.insulation.body)
        + conductance(doors, body.insulation.doors),
      produce: 0.0,
      coldest: -F64.infinity(),
      warmest: F64.infinity(),
      thermostat: dialed(given, cargo(given, compartment)).map(setting => float(setting))
        else F64.infinity(),
      heater: F64(given.unit.evaporators[index].heating),
    }

    for goods in cargo(given, compartment) {
      space.produce += float(goods.heat)
      space.coldest = max(space.coldest, float(goods.range.min))
      space.warmest = min(space.warmest, float(goods.range.max))
    }

    space
  })
}

// Follows the straight lines between the points, and is level beyond them.
fn along(axis: [temperature.Celsius], values: [F64], at: F64) -> F64 {
  var value = values[0]
  for i in 1..axis.size {
    part = (at - float(axis[i - 1])) / (float(axis[i]) - float(axis[i - 1]))
    value += (values[i] - values[i - 1]) * part.clamp(0.0, 1.0)
  }

  value
}

fn capacity(given: Job, index: Int, outside: F64, inside: F64) -> F64 {
  if inside < float(given.unit.inside[0]) { return 0.0 }
  by_row = given.unit.evaporators[index].capacity.map(row => {
    along(given.unit.inside, row.map(watts => F64(watts)), inside)
  })

  (along(given.unit.outside, by_row, outside) + slack).floor()
}

// Over and over, each compartment goes to where its heat balances, or stops at its thermostat. With
// a heater it also stops at the bottom of its range.
fn settled(given: Job, all: [Space], weather: Degrees) -> List<State> {
  outside = float(weather)
  body = given.trailer
  wall = conductance(float(body.width) * float(body.height), body.insulation.walls)
  var states = List.filled(all.size, State { degrees: outside, watts: 0.0, percent: 0.0 })
  var change = 1.0
  while change > 0.000000000001 {
    change = 0.0
    for index, space in all {
      var pull = space.to_outside, heat = space.to_outside * outside + space.produce
      for beside in [index - 1, index + 1] {
        if states.get(beside) is some(neighbor) {
          pull += wall
          heat += wall * neighbor.degrees
        }
      }

      var degrees = min(heat / pull, space.thermostat)
      if space.heater > 0.0 { degrees = max(degrees, space.coldest) }
      change += (degrees - states[index].degrees).abs()
      states[index] = State { degrees, watts: heat - pull * degrees, percent: 0.0 }
    }
  }

  for index, edit state in states {
    if state.watts.abs() > slack {
      power = if state.watts > 0.0 {
        capacity(given, index, outside, state.degrees)
      } else {
        all[index].heater
      }

      share = state.watts.abs() / power
      state.percent = (share * 10_000.0 - slack).ceil() / 100.0
    }
  }

  states
}

fn is_safe(given: Job, all: [Space], weather: Degrees) -> Bool {
  states = settled(given, all, weather)
  var percent = 0.0
  for index, state in states {
    if state.degrees < all[index].coldest - slack { return false }
    if state.degrees > all[index].warmest + slack { return false }
    percent += state.percent
  }

  percent <= float(given.unit.running_time) + slack
}

fn check_pallets(given: Job, shown: Page) {
  in_slots = shown.compartments.flat_map(compartment => compartment.pallets())
  expect shown.loaded == in_slots.size
  expect shown.pallets == given.goods.sum(goods => goods.pallets)
  for goods in given.goods {
    left = shown.left_behind.filter(each => each.name == goods.name).sum(each => each.pallets)
    expect in_slots.count(name => name == goods.name) + left == goods.pallets
  }

  for index, compartment in shown.compartments {
    aboard = cargo(given, compartment)
    expect aboard.all(one => aboard.all(other => one.range.min <= other.range.max))
    for line in shown.tables.map(each => each.lines[index]) {
      expect line.thermostat == dialed(given, aboard)
      expect aboard.all(goods => line.thermostat is some(setting) and goods.range.has(setting))
      expect line.safe_range?.0 == aboard.map(goods => Degrees(goods.range.min)).max()
      expect line.safe_range?.1 == aboard.map(goods => Degrees(goods.range.max)).min()
      expect line.heats_at
        == if given.unit.evaporators[index].heating > 0 { line.safe_range?.0 } else { none }
    }
  }
}

fn check_walls(given: Job, shown: Page) {
  expect shown.compartments.size <= given.unit.evaporators.size
  var from_nose: trailer.Meters = 0.0
  for index, compartment in shown.compartments {
    if index > 0 {
      expect compartment.wall_in_front == from_nose
      from_nose += given.trailer.wall_thickness
    }

    expect compartment.length >= given.trailer.row_length * compartment.rows.size
    expect compartment.rows.all(row => row.size == given.trailer.pallets_per_row)
    from_nose += compartment.length
  }

  expect from_nose == given.trailer.length
}

fn check_tables(given: Job, shown: Page) {
  has_heater = given.unit.evaporators.any(evaporator => evaporator.heating != 0)
  ends: List<Degrees> = [given.forecast.max, given.forecast.min]
  expect shown.tables.map(each => each.weather) == ends[..if has_heater { 2 } else { 1 }]
  for printed in shown.tables {
    expect printed.available == given.unit.running_time
    expect printed.total == printed.lines.sum(line => line.share)
    expect printed.total <= printed.available
    for index, state in settled(given, spaces(given, shown), printed.weather) {
      line = printed.lines[index]
      expect F64(line.settles_at.units) == (state.degrees * 10.0 + slack).floor()
      expect F64(line.cooling) == max((state.watts - slack).ceil(), 0.0)
      expect (line.heating is not none) == has_heater
      expect F64(line.heating else 0) == max((-state.watts - slack).ceil(), 0.0)
      expect float(line.share) == state.percent
      if line.heating is some(watts) and watts > 0 { expect line.settles_at == line.heats_at }
    }
  }
}

fn check_weather(given: Job, shown: Page) {
  expect shown.coldest <= given.forecast.min and given.forecast.max <= shown.hottest
  all = spaces(given, shown)
  for tenths in shown.coldest.units..=shown.hottest.units {
    expect is_safe(given, all, Degrees.units(tenths))
  }

  table_end = given.unit.outside[given.unit.outside.size - 1]
  expect shown.hottest <= table_end
  expect shown.hottest == table_end or not is_safe(given, all, shown.hottest + 0.1)
  expect shown.coldest == -80.0 or not is_safe(given, all, shown.coldest - 0.1)
}

fn check(given: Job) {
  shown = page.read(report.text(search.run(Frozen.of(given))))
  check_pallets(given, shown)
  check_walls(given, shown)
  check_tables(given, shown)
  check_weather(given, shown)
}

test "a printed plan keeps every rule" (seed: Int) {
  check(road_job(seed, kinds: 4, max_heat: 200))
}

test "a printed plan keeps every rule with heaters, in any season" (seed: Int) {
  check(with_heaters(road_job(seed, kinds: 4, max_heat: 200), seed))
}

test "a printed plan keeps every rule with a coarse dial" (seed: Int) {
  given = with_dial(road_job(seed, kinds: 4, max_heat: 200), seed)
  check(each(given, with_heaters(given, seed)))
}

test "a printed plan keeps every rule with a capacity table that rises and dips at random" (
  seed: Int,
  bytes: TableBytes,
) {
  given = with_random_capacity(road_job(seed, kinds: 3, max_heat: 200), bytes, step_watts: 40)
  check(each(given, with_heaters(given, seed)))
}
