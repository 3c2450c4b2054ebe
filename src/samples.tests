// Jobs and plans that several modules' tests share.
import random
import ./job { Goods, Job, Manifest, PalletCount, ProduceHeat }
import ./loading { Loading }
import ./plan { Plan }
import ./temperature { Celsius, Degrees, Range }
import ./trailer { Meters, UValue }
import ./unit { Percent }

const summer_json: [u8] = embed "../examples/summer.json"
const winter_json: [u8] = embed "../examples/winter.json"

// Frozen fish, milk and bananas, in a trailer with 13 rows of 2 slots.
pub fn summer() -> Job {
  job.read(summer_json) catch _ { panic("the example is a valid job") }
}

// The same in frost, with a heater in each compartment.
pub fn winter() -> Job {
  job.read(winter_json) catch _ { panic("the example is a valid job") }
}

pub fn goods(
  name: Str,
  pallets: PalletCount,
  min: Celsius,
  max: Celsius,
  heat: ProduceHeat = 0.0,
) -> Goods {
  Goods { name, pallets, range: Range { min, max }, heat }
}

// The example's trailer, unit and forecast, with other goods.
pub fn carrying(take manifest: Manifest) -> Job { Job { ..summer(), goods: manifest } }

// A trailer that has only its walls, with this many rows in each compartment. With no rows given,
// it has no walls either.
pub fn empty_plan(given: Job, rows: [Size] = []) -> Plan {
  all_rows: List<Size> = if rows.is_empty() { [given.trailer.rows(1)] } else { rows }
  plan.approve(Loading(Frozen.of(given), all_rows)) catch _ { panic("an empty trailer holds") }
}

// A trailer of 6 to 16 rows, with some kinds of goods whose ranges often overlap. Between them,
// these jobs run out of slots, of running time and of warmth. `max_heat` is in watts.
pub fn road_job(seed: Int, kinds: Size, max_heat: Int) -> Job {
  var rng = random.new(seed), given = summer()
  edit body = given.trailer
  body.length = Meters.units(rng.between(8000, 16_000))
  body.width = Meters.units(rng.between(2300, 2600))
  body.height = Meters.units(rng.between(2200, 2800))
  body.row_length = Meters.units(rng.between(1000, 1200))
  body.pallets_per_row = rng.between(1, 3)
  body.wall_thickness = Meters.units(rng.between(0, 150))
  body.insulation.body = UValue.units(rng.between(300, 700))
  body.insulation.doors = UValue.units(rng.between(500, 1200))
  body.insulation.walls = UValue.units(rng.between(300, 2500))
  slots = body.length.units / body.row_length.units * body.pallets_per_row

  given.unit.running_time = Percent.units(rng.between(2500, 10_000))
  given.unit.evaporators = copy given.unit.evaporators[..[1, 2, 2, 3, 3, 3][rng.below(6)]]
  high = rng.between(150, 450)
  given.forecast = Range {
    min: Celsius.units(high - rng.between(0, 200)),
    max: Celsius.units(high),
  }

  given.goods = List.filled_by(kinds, index => {
    low = [-250, -10, 20, 60, 120][rng.below(5)] + rng.below(3) * 5
    width = [20, 50, 150][rng.below(3)]
    heat = ProduceHeat.units(rng.below(2) * rng.between(0, max_heat * 10))
    pallets = rng.between(1, 2 * slots / kinds + 1)
    goods("goods {index}", pallets, Celsius.units(low), Celsius.units(low + width), heat)
  })

  given
}

// The job with both ends of its forecast lowered.
pub fn colder(given: Job, drop: Degrees) -> Job {
  Job {
    ..given,
    forecast: Range { min: given.forecast.min - drop, max: given.forecast.max - drop },
  }
}

// A byte for each entry of three capacity tables, which have the example's three rows of four.
pub type TableBytes = [[[u8; 4]; 3]; 3]

// The job with capacity that rises and dips at random, from 0 to 255 steps of `step_watts`.
pub fn with_random_capacity(take given: Job, bytes: TableBytes, step_watts: Int) -> Job {
  for index, edit evaporator in given.unit.evaporators {
    evaporator.capacity = bytes[index].map(row => row.map(byte => scattered(byte) * step_watts))
  }

  given
}

// Generated bytes lean toward small numbers, and a unit that weak would load nothing. Multiplying
// by an odd number spreads those over the whole range, and still lets every value come up.
fn scattered(byte: u8) -> Int { Int(byte) * 37 % 256 }

// The job in any season, with strong and weak heaters on most of its evaporators.
pub fn with_heaters(take given: Job, seed: Int) -> Job {
  var rng = random.new(~seed)
  given = colder(given, Degrees.units(rng.between(0, 500)))
  for edit evaporator in given.unit.evaporators {
    evaporator.heating = [0, rng.between(300, 1500), rng.between(1000, 5000)][rng.below(3)]
  }

  if not given.unit.can_heat() { given.unit.evaporators[0].heating = rng.between(300, 5000) }
  given
}

// The job with a coarser dial, and ranges that end at any tenth of a degree. Some are so narrow
// that the dial has no setting in them.
pub fn with_dial(take given: Job, seed: Int) -> Job {
  var rng = random.new(seed ^ 0x5555)
  given.unit.thermostat_step = Degrees.units([5, 10, 20, rng.between(2, 50)][rng.below(4)])
  for edit kind in given.goods {
    kind.range.max = kind.range.max - Degrees.units(rng.below(10))
    kind.range.min = kind.range.min + Degrees.units(rng.below(10))
  }

  given
}
