// Makes jobs at random, and varies them. The same seed always gives the same job.
import random
import ./cooling { running_time }
import ./exhaustive { Score }
import ./job { Job, ProduceWatts }
import ./layout { layouts }
import ./loading { Loading }
import ./plan { Plan }
import ./samples { goods, score, summer }
import ./temperature { Celsius, Degrees, Range }
import ./trailer { Meters, UValue }
import ./unit { Percent }

// A trailer of up to four slots' length, and three kinds of goods, whose ranges often overlap.
pub fn small_job(seed: Int, max_heat: Int) -> Job {
  var rng = random.new(seed), job = summer()
  job.trailer.length = Meters.units(rng.between(3000, 4400))
  job.trailer.pallets_per_row = rng.between(1, 2)
  job.trailer.insulation.walls = UValue.units(rng.between(100, 1500))
  job.unit.running_time = Percent.units(rng.between(500, 6000))
  job.unit.evaporators = copy job.unit.evaporators[..rng.between(2, 3)]
  job.forecast.min = Degrees.units(rng.between(50, 320))
  job.goods = ["a", "b", "c"].map(name => {
    low = [-250, -10, 20, 60, 120][rng.below(5)]
    high = low + [20, 50, 150][rng.below(3)]
    heat = ProduceWatts.units(rng.below(2) * rng.between(0, max_heat * 10))
    goods(name, rng.between(1, 3), Degrees.units(low), Degrees.units(high), heat)
  })

  job
}

// A trailer of 6 to 16 rows, with some kinds of goods whose ranges often overlap. Between them,
// these jobs run out of slots, of running time and of warmth. `max_heat` is in watts.
pub fn road_job(seed: Int, kinds: Size, max_heat: Int) -> Job {
  var rng = random.new(seed), given = summer()
  edit body = given.trailer
  body.length = Meters.units(rng.between(8000, 16_000))
  body.width = Meters.units(rng.between(2300, 2600))
  body.height = Meters.units(rng.between(2200, 2800))
  body.row_length = Meters.units(rng.between(1000, 1200))
  body.pallets_per_row = rng.between(1, 3)
  body.wall_thickness = Meters.units(rng.between(0, 150))
  body.insulation.body = UValue.units(rng.between(300, 700))
  body.insulation.doors = UValue.units(rng.between(500, 1200))
  body.insulation.walls = UValue.units(rng.between(300, 2500))
  slots = body.length.units / body.row_length.units * body.pallets_per_row

  given.unit.running_time = Percent.units(rng.between(2500, 10_000))
  given.unit.evaporators = copy given.unit.evaporators[..[1, 2, 2, 3, 3, 3][rng.below(6)]]
  high = rng.between(150, 450)
  given.forecast = Range {
    min: Celsius.units(high - rng.between(0, 200)),
    max: Celsius.units(high),
  }

  given.goods = List.filled_by(kinds, index => {
    low = [-250, -10, 20, 60, 120][rng.below(5)] + rng.below(3) * 5
    width = [20, 50, 150][rng.below(3)]
    heat = ProduceWatts.units(rng.below(2) * rng.between(0, max_heat * 10))
    pallets = rng.between(1, 2 * slots / kinds + 1)
    goods("goods {index}", pallets, Celsius.units(low), Celsius.units(low + width), heat)
  })

  given
}

// Three kinds of produce whose ranges overlap, in a trailer that's short enough to try every plan.
pub fn short_job(seed: Int) -> Job {
  var job = road_job(seed, kinds: 3, max_heat: 300)
  job.trailer.length = 5.5
  job.forecast.min = min(job.forecast.min, 2.0)
  for edit kind in job.goods {
    kind.pallets = min(kind.pallets, 4)
    kind.range.max = max(kind.range.max, 12.5)
  }

  job
}

// Six kinds of produce that can share in many ways, on a night that takes their heat to get
// through.
pub fn cool_night(seed: Int) -> Job {
  var rng = random.new(seed), job = summer()
  job.trailer.row_length = 0.8
  job.forecast = Range { min: Celsius.units(rng.between(-60, 0)), max: 9.0 }
  job.goods = List.filled_by(6, index => {
    low = rng.between(0, 100)
    high = low + rng.between(20, 150)
    heat = ProduceWatts.units(rng.between(0, 600))
    goods("goods {index}", rng.between(3, 9), Celsius.units(low), Celsius.units(high), heat)
  })

  job
}

// The job with both ends of its forecast lowered.
pub fn colder(given: Job, drop: Degrees) -> Job {
  Job {
    ..given,
    forecast: Range { min: given.forecast.min - drop, max: given.forecast.max - drop },
  }
}

// A byte for each entry of three capacity tables, which have the example's three rows of four.
pub type TableBytes = [[[u8; 4]; 3]; 3]

// The job with capacity that rises and dips at random, from 0 to 255 steps of `step_watts`.
pub fn with_random_capacity(take given: Job, bytes: TableBytes, step_watts: Int) -> Job {
  for index, edit evaporator in given.unit.evaporators {
    evaporator.capacity = bytes[index].map(row => row.map(byte => scattered(byte) * step_watts))
  }

  given
}

// Generated bytes lean toward small numbers, and a unit that weak would load nothing. Multiplying
// by an odd number spreads those over the whole range, and still lets every value come up.
fn scattered(byte: u8) -> Int { Int(byte) * 37 % 256 }

// The job in any season, with strong and weak heaters on most of its evaporators.
pub fn with_heaters(take given: Job, seed: Int) -> Job {
  var rng = random.new(~seed)
  given = colder(given, Degrees.units(rng.between(0, 500)))
  for edit evaporator in given.unit.evaporators {
    evaporator.heating = [0, rng.between(300, 1500), rng.between(1000, 5000)][rng.below(3)]
  }

  if not given.unit.can_heat() { given.unit.evaporators[0].heating = rng.between(300, 5000) }
  given
}

// The job with a coarser dial, and ranges that end at any tenth of a degree. Some are so narrow
// that the dial has no setting in them.
pub fn with_dial(take given: Job, seed: Int) -> Job {
  var rng = random.new(seed ^ 0x5555)
  given.unit.thermostat_step = Degrees.units([5, 10, 20, rng.between(2, 50)][rng.below(4)])
  for edit kind in given.goods {
    kind.range.max = kind.range.max - Degrees.units(rng.below(10))
    kind.range.min = kind.range.min + Degrees.units(rng.below(10))
  }

  given
}

// Loads a trailer at random, with pallets that it can hold at the forecast's high.
fn random_plan(take job: Job, seed: Int) -> Plan {
  var rng = random.new(seed)
  job.forecast.min = job.forecast.max
  shared_job = Frozen.of(job)
  walls = layouts(shared_job, rng.between(1, job.unit.evaporators.size))
  var loading = Loading(shared_job, walls[rng.below(walls.size)].rows)
  for _ in 0..rng.between(1, 150) {
    line = rng.below(job.goods.size)
    if loading.left_behind[line] == 0 { continue }

    var next = copy loading
    next.put(line, rng.below(next.compartments.size)) catch _ { continue }
    if plan.holds(next.load(), job.unit, job.forecast.max) { loading = next }
  }

  plan.approve(loading) catch _ { panic("each pallet was checked") }
}

// Returns a random plan's score, and a job that it only just meets: the night is as cold as it
// withstands, and the unit has no time to spare.
pub fn around_a_known_plan(seed: Int, kinds: Size) -> (Job, Score) {
  var job = road_job(seed, kinds, max_heat: 400)
  known = random_plan(job, seed)
  job.forecast.min = known.withstands.min
  job.unit.running_time = running_time(known.duties)
  (job, score(known))
}

// The same with heaters, where the night and the day both take all of the running time.
pub fn around_a_heated_plan(seed: Int, kinds: Size) -> (Job, Int) {
  var job = with_heaters(road_job(seed, kinds, max_heat: 400), seed)
  loose = random_plan(job, seed)
  job.forecast.min = job.forecast.max
  job.unit.running_time = loose.time
  known = plan.approve(loose.loading.for_job(Frozen.of(job))) catch _ { panic("it needs no more") }
  job.forecast.min = known.withstands.min
  (job, known.loading.pallet_count())
}
