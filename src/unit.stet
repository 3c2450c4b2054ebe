// The cooling unit: one compressor, whose running time is shared among its evaporators.
import json { Json }
import ./temperature { Celsius, Degrees, DialStep, Range, Setting }

pub const max_evaporators = 3

pub type Percent = Decimal(2)
pub type Capacity = Int where 0 <= it <= 1_000_000  // In watts.

// The temperatures along one side of the capacity table.
pub type Axis = List<Celsius>
  where it.size > 0 and every i in 1..it.size { it[i - 1] < it[i] },
    "must list one or more temperatures, from cold to warm"

// What an evaporator removes while it has the compressor to itself. There's a row for each outside
// temperature, and a column for each inside one. `heating` is what it gives while heating, in any
// weather, and is 0 if it has no heater.
pub data Evaporator { capacity: List<List<Capacity>>, heating: Capacity = 0 }

pub type Evaporators = List<Evaporator> where 1 <= it.size <= max_evaporators
pub type RunningTime = Percent where 0.0 <= it <= 100.0

pub data Unit {
  running_time: RunningTime = 100.0,
  thermostat_step: DialStep = 0.1,
  outside: Axis,
  inside: Axis,
  evaporators: Evaporators,  // From front to rear.
}
  where every evaporator in evaporators {
    evaporator.capacity.size == outside.size
      and every row in evaporator.capacity { row.size == inside.size }
  }, "needs a row in each capacity_w for each outside_c, with a number for each inside_c"

pub Evaporator is Json {
  capacity as "capacity_w"
  heating as "heating_w"
}

pub Unit is Json {
  running_time as "running_time_percent"
  thermostat_step as "thermostat_step_c"
  outside as "outside_c"
  inside as "inside_c"
}

pub fn Unit.can_heat(self) -> Bool { @evaporators.any(evaporator => evaporator.heating > 0) }

pub fn Unit.without_heaters(self) -> Unit {
  claim not result.can_heat()

  Unit {
    ..self,
    evaporators: @evaporators.map(evaporator => Evaporator { ..evaporator, heating: 0 }),
  }
}

// The dial's settings are the multiples of its step, above and below 0 °C.
pub spec fn is_on_the_dial(unit: Unit, temperature: Degrees) -> Bool {
  temperature.units.floor_mod(unit.thermostat_step.units) == 0
}

pub spec fn has_no_setting(unit: Unit, range: Range) -> Bool {
  every temperature: Celsius {
    not (range.has(temperature) and is_on_the_dial(unit, temperature))
  }
}

// Returns the dial's warmest setting that isn't above `top`. The one above may be nearer, but goods
// that were cooled at that would be too warm.
pub fn Unit.setting(self, top: Celsius) -> Setting {
  claim never panics
  claim is_on_the_dial(self, result) and result <= top < result + @thermostat_step
  claim if @thermostat_step == 0.1 { result == top }

  if @thermostat_step == 0.1 { return top }  // The search calls this a lot, and dividing is slow.

  Setting.units(top.units - top.units.floor_mod(@thermostat_step.units))
}

// Returns the dial's warmest setting in the range, or none if it has none there.
pub fn Unit.setting_in(self, range: Range) -> Celsius? {
  claim (result is none) == has_no_setting(self, range)

  setting = @setting(range.max)
  if range.has(setting) { setting } else { none }
}

// The table says nothing about hotter weather than this.
pub fn Unit.hottest_rated(self) -> Celsius {
  claim @outside.has(result) and every entry in @outside { entry <= result }

  @outside[@outside.size - 1]
}

// A place on an axis: `past` tenths of a degree into the `span` between two of its entries.
data Between { before: Size, after: Size, past: Int, span: Int }
  where 0 <= past <= span and span > 0

// These two entries are on either side of the temperature, or are both the end that it's beyond.
spec fn surround(axis: Axis, temperature: Setting, low: Size, high: Size) -> Bool {
  last = axis.size - 1
  if temperature < axis[0] { return low == 0 and high == 0 }
  if temperature >= axis[last] { return low == last and high == last }
  high == low + 1 and high <= last and axis[low] <= temperature < axis[high]
}

// Each of two entries counts for as much as the temperature is away from the other one.
spec fn weights(axis: Axis, temperature: Setting, low: Size, high: Size) -> (Int, Int) {
  if low == high { return (1, 0) }
  (axis[high].units - temperature.units, temperature.units - axis[low].units)
}

// A temperature beyond either end is put at that end.
fn locate(axis: Axis, temperature: Setting) -> Between {
  claim surround(axis, temperature, result.before, result.after)
  claim weights(axis, temperature, result.before, result.after)
    == (result.span - result.past, result.past)

  last = axis.size - 1
  after = axis.find_where(entry => entry > temperature)
    else return Between { before: last, after: last, past: 0, span: 1 }
  if after == 0 { return Between { before: 0, after: 0, past: 0, span: 1 } }

  start = axis[after - 1]
  Between {
    before: after - 1,
    after,
    past: (temperature - start).units,
    span: (axis[after] - start).units,
  }
}

// Interpolates between two entries. The result is multiplied by the span, to keep it exact.
fn Between.blend(self, entry: fn(Size) -> Int) -> Int {
  entry(@before) * (@span - @past) + entry(@after) * @past
}

// Returns the watts that an evaporator removes, interpolated in its table and rounded down.
//
// A unit is stronger in cooler weather and in a warmer compartment, so past those edges of the
// table it's safe to use the edge. Past the other two, nothing can be promised.
pub fn Unit.capacity(self, evaporator: Size, outside: Celsius, inside: Setting) -> Int {
  require evaporator < @evaporators.size
  claim never panics
  claim result >= 0
  claim if outside > @outside[@outside.size - 1] or inside < @inside[0] { result == 0 }

  if outside > @hottest_rated() or inside < @inside[0] { return 0 }

  rows = @evaporators[evaporator].capacity
  down = locate(@outside, outside)
  across = locate(@inside, inside)
  down.blend(row => across.blend(column => rows[row][column])) / (down.span * across.span)
}

// The rows and columns of the four entries around a place in the table.
spec data Corners { top: Size, bottom: Size, left: Size, right: Size }

// The table rates this place, and these are its corners.
spec fn is_rated(unit: Unit, outside: Celsius, inside: Setting, corners: Corners) -> Bool {
  outside <= unit.outside[unit.outside.size - 1]
    and inside >= unit.inside[0]
    and surround(unit.outside, outside, corners.top, corners.bottom)
    and surround(unit.inside, inside, corners.left, corners.right)
}

// The weighted average of four entries, rounded down.
spec fn average(down: (Int, Int), across: (Int, Int), upper: (Int, Int), lower: (Int, Int)) -> Int {
  (top, bottom) = down
  (left, right) = across
  whole = (top + bottom) * (left + right)
  if whole <= 0 { return 0 }
  ((upper.0 * left + upper.1 * right) * top + (lower.0 * left + lower.1 * right) * bottom) / whole
}

// Capacity is the weighted average of the four entries around it.
pub proof fn capacity_is_interpolated(
  unit: Unit,
  evaporator: Size,
  outside: Celsius,
  inside: Setting,
  corners: Corners,
) {
  require evaporator < unit.evaporators.size and is_rated(unit, outside, inside, corners)

  spec upper = unit.evaporators[evaporator].capacity[corners.top]
  spec lower = unit.evaporators[evaporator].capacity[corners.bottom]
  claim unit.capacity(evaporator, outside, inside) == average(
    weights(unit.outside, outside, corners.top, corners.bottom),
    weights(unit.inside, inside, corners.left, corners.right),
    (upper[corners.left], upper[corners.right]),
    (lower[corners.left], lower[corners.right]),
  )

  down = locate(unit.outside, outside)
  across = locate(unit.inside, inside)
  prove down.before == corners.top and down.after == corners.bottom
  prove across.before == corners.left and across.after == corners.right
  sum = (upper[corners.left] * (across.span - across.past) + upper[corners.right] * across.past)
      * (down.span - down.past)
    + (lower[corners.left] * (across.span - across.past) + lower[corners.right] * across.past)
      * down.past
  prove unit.capacity(evaporator, outside, inside) == sum / (down.span * across.span)
  prove average(
    (down.span - down.past, down.past),
    (across.span - across.past, across.past),
    (upper[corners.left], upper[corners.right]),
    (lower[corners.left], lower[corners.right]),
  ) == sum / (down.span * across.span)
}

// The unit is never credited with more than the best of those four, or less than the worst.
pub proof fn capacity_is_between_its_corners(
  unit: Unit,
  evaporator: Size,
  outside: Celsius,
  inside: Setting,
  corners: Corners,
  least: Int,
  most: Int,
) {
  require evaporator < unit.evaporators.size and is_rated(unit, outside, inside, corners)

  spec upper = unit.evaporators[evaporator].capacity[corners.top]
  spec lower = unit.evaporators[evaporator].capacity[corners.bottom]

  require least <= upper[corners.left] <= most and least <= upper[corners.right] <= most
  require least <= lower[corners.left] <= most and least <= lower[corners.right] <= most

  claim least <= unit.capacity(evaporator, outside, inside) <= most

  capacity_is_interpolated(unit, evaporator, outside, inside, corners)
  average_is_between(
    weights(unit.outside, outside, corners.top, corners.bottom),
    weights(unit.inside, inside, corners.left, corners.right),
    (upper[corners.left], upper[corners.right]),
    (lower[corners.left], lower[corners.right]),
    least,
    most,
  )
}

proof fn average_is_between(
  down: (Int, Int),
  across: (Int, Int),
  upper: (Int, Int),
  lower: (Int, Int),
  least: Int,
  most: Int,
) {
  require down.0 > 0 and down.1 >= 0 and across.0 > 0 and across.1 >= 0
  require least <= upper.0 <= most and least <= upper.1 <= most
  require least <= lower.0 <= most and least <= lower.1 <= most
  claim least <= average(down, across, upper, lower) <= most
}

// At the table's own temperatures, capacity is just what the dispatcher entered.
pub proof fn capacity_matches_the_table(unit: Unit, evaporator: Size, row: Size, column: Size) {
  require evaporator < unit.evaporators.size
    and row < unit.outside.size
    and column < unit.inside.size
  claim unit.capacity(evaporator, unit.outside[row], unit.inside[column])
    == unit.evaporators[evaporator].capacity[row][column]

  corners = Corners {
    top: row,
    bottom: min(row + 1, unit.outside.size - 1),
    left: column,
    right: min(column + 1, unit.inside.size - 1),
  }

  capacity_is_interpolated(unit, evaporator, unit.outside[row], unit.inside[column], corners)
}
