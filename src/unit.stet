// The cooling unit: one compressor, whose running time is shared among its evaporators.
import json { Json }
import ./temperature { Celsius }

pub const max_evaporators = 3

pub type Percent = Decimal(2)
pub type Capacity = Int where 0 <= it <= 1_000_000  // In watts.

// The temperatures along one side of the capacity table.
pub type Axis = List<Celsius>
  where it.size > 0 and every i in 1..it.size { it[i - 1] < it[i] },
    "must list one or more temperatures, from cold to warm"

// What an evaporator removes while it has the compressor to itself. There's a row for each outside
// temperature, and a column for each inside one.
pub data Evaporator { capacity: List<List<Capacity>> }

pub type Evaporators = List<Evaporator> where 1 <= it.size <= max_evaporators
pub type RunningTime = Percent where 0.0 <= it <= 100.0

pub data Unit {
  running_time: RunningTime = 100.0,
  outside: Axis,
  inside: Axis,
  evaporators: Evaporators,  // From front to rear.
}
  where every evaporator in evaporators {
    evaporator.capacity.size == outside.size
      and every row in evaporator.capacity { row.size == inside.size }
  }, "needs a row in each capacity_w for each outside_c, with a number for each inside_c"

pub Evaporator is Json { capacity as "capacity_w" }

pub Unit is Json {
  running_time as "running_time_percent"
  outside as "outside_c"
  inside as "inside_c"
}

// The table says nothing about hotter weather than this.
pub fn Unit.hottest_rated(self) -> Celsius { @outside[@outside.size - 1] }

// A place on an axis: `past` tenths of a degree into the `span` between two of its entries.
data Between { before: Size, after: Size, past: Int, span: Int }
  where 0 <= past <= span and span > 0

// A temperature beyond either end is put at that end.
fn locate(axis: Axis, temperature: Celsius) -> Between {
  last = axis.size - 1
  after = axis.find_where(entry => entry > temperature)
    else return Between { before: last, after: last, past: 0, span: 1 }
  if after == 0 { return Between { before: 0, after: 0, past: 0, span: 1 } }

  start = axis[after - 1]
  Between {
    before: after - 1,
    after,
    past: (temperature - start).units,
    span: (axis[after] - start).units,
  }
}

// Interpolates between two entries. The result is multiplied by the span, to keep it exact.
fn Between.blend(self, entry: fn(Size) -> Int) -> Int {
  entry(@before) * (@span - @past) + entry(@after) * @past
}

// Returns the watts that an evaporator removes, interpolated in its table and rounded down.
//
// A unit is stronger in cooler weather and in a warmer compartment, so past those edges of the
// table it's safe to use the edge. Past the other two, nothing can be promised.
pub fn Unit.capacity(self, evaporator: Size, outside: Celsius, inside: Celsius) -> Int {
  require evaporator < @evaporators.size

  if outside > @hottest_rated() or inside < @inside[0] { return 0 }

  rows = @evaporators[evaporator].capacity
  down = locate(@outside, outside)
  across = locate(@inside, inside)
  down.blend(row => across.blend(column => rows[row][column])) / (down.span * across.span)
}
