import ./exhaustive
import ./job { Job }
import ./improver
import ./page
import ./random_jobs { road_job, short_job, with_heaters }
import ./samples { carrying, goods, summer, winter }
import ./search
import ./unit

fn printed(job: Job) -> Text { text(search.run(Frozen.of(job))) }

test "the page lists what's left behind, with a reason for each compartment" {
  var job = carrying([goods("fish", 4, -25.0, -18.0), goods("bananas", 3, 13.0, 14.5)])
  job.unit.evaporators = copy job.unit.evaporators[..2]
  job.forecast.min = 14.0
  expect printed(job).ends_with(
    "Left behind:\n  3 pallets of bananas\n"
      + "    Not in compartment 1: there's no free slot.\n"
      + "    Not in compartment 2: compartment 2 would be overchilled, to 9.7 °C, in weather of 14.0 °C.\n"
      + "\nRejected: 7 pallets, as fish | bananas\n"
      + "  In that plan, compartment 2 would be overchilled, to 9.7 °C, in weather of 14.0 °C.\n"
  )
}

test "a reason that every compartment has is given once" {
  var job = summer()
  job.goods[0].pallets = 12
  job.goods[1].pallets = 9
  expect printed(job).ends_with("    Not in any compartment: there's no free slot.\n")
}

test "reasons are given one by one if any compartment's differs" {
  odd_one = each(0..3)
  obstacles = List.filled_by(3, index => {
    if index == odd_one { Obstacle.no_overlap } else { Obstacle.no_free_slot }
  })

  expected = List.filled_by(3, index => {
    reason = if index == odd_one {
      "the temperature ranges don't overlap"
    } else {
      "there's no free slot"
    }

    "    Not in compartment {index + 1}: {reason}.\n"
  })

  expect reasons(obstacles) == expected.join("")
}

test "the same trouble with other numbers or in other weather isn't the same reason" {
  others: [(unit.Percent, Celsius); 2] = [(91.5, 32.0), (90.0, -5.0)]
  (time, outside) = each(others)
  expect reasons([:weather(:overloaded(90.0), 32.0), :weather(:overloaded(time), outside)])
    == "    Not in compartment 1: the unit would have to run 90.00% of the time, "
      + "in weather of 32.0 °C.\n"
      + "    Not in compartment 2: the unit would have to run {time}% of the time, "
      + "in weather of {outside} °C.\n"
}

test "goods that are colder than the table are left behind for that reason" {
  expect printed(carrying([goods("vaccine", 1, -80.0, -60.0)])).contains(
    "  1 pallet of vaccine\n"
      + "    Not in any compartment: the table has no capacity for compartment 1 at that temperature, "
      + "in weather of 32.0 °C.\n"
  )
}

test "the thermostat stays in the safe range, though the setting above it is nearer" {
  var job = carrying([goods("milk", 26, 1.0, 4.9)])
  job.unit.thermostat_step = 1.0
  expect printed(job).contains("1.0 to 4.9 °C      4.0 °C      4.0 °C   2151 W")
}

test "goods with no setting in their range are left behind, with or without a heater" {
  var job = Job { ..each(summer(), winter()), goods: [goods("bananas", 2, 13.2, 13.9)] }
  job.forecast.max = 32.0
  job.unit.thermostat_step = 1.0
  job.unit.running_time = each(85.0, 1.0)  // The dial comes before the unit's giving out, too.
  trouble = "the dial has no setting from 13.2 to 13.9 °C.\n"
  job.unit.evaporators = copy job.unit.evaporators[..1]
  expect printed(job).ends_with(
    "  2 pallets of bananas\n    Not in any compartment: {trouble}"
      + "\nRejected: 2 pallets, as bananas\n  In that plan, {trouble}"
  )
}

test "ranges that don't overlap come before the dial" {
  var job = carrying([goods("milk", 2, 1.0, 4.0), goods("bananas", 1, 13.2, 13.9)])
  job.unit.thermostat_step = 1.0
  job.unit.evaporators = copy job.unit.evaporators[..1]
  expect printed(job)
    .contains("    Not in any compartment: the temperature ranges don't overlap.\n")
}

test "goods that share a compartment each have their own slots" {
  var job = carrying([goods("milk", 3, 1.0, 4.0), goods("cheese", 2, 2.0, 8.0)])
  job.trailer.length = 3.0
  expect printed(job)
    .contains("  Row 1  milk    milk\n  Row 2  milk    cheese\n  Row 3  cheese  (empty)\n")
}

test "a compartment that sinks below its thermostat is printed as it settles" {
  // The trailer loses 76.79 W for each degree, so 200 W keep it 2.6 above the weather.
  var job = carrying([goods("wine", 2, 2.0, 16.0, heat: 100.0)])
  job.unit.evaporators = copy job.unit.evaporators[..1]
  job.forecast = temperature.Range { min: 5.0, max: 10.0 }
  expect printed(job).contains("2.0 to 16.0 °C     16.0 °C     12.6 °C      0 W         0.00%\n")
}

test "a rejected plan names all the goods in each compartment" {
  var job = carrying([goods("milk", 2, 1.0, 4.0), goods("cheese", 1, 2.0, 8.0)])
  job.unit.evaporators = copy job.unit.evaporators[..1]
  job.unit.running_time = 1.0
  expect printed(job).contains("\nRejected: 3 pallets, as milk, cheese\n")
}

test "the weather's limits say so when the table ends before the unit gives out" {
  expect printed(carrying([goods("wine", 1, -80.0, 16.0)])).contains(
    "Hottest weather: at least 50.0 °C, where the capacity table ends.\n"
      + "Coldest weather: at least as low as -80.0 °C.\n"
  )
}

test "a limit that's a tenth of a degree from the end is still given as a limit" {
  // The trailer gains 76.79 W per degree, so 3000 W hold it 39.07 below the weather.
  evaporators: unit.Evaporators = [unit.Evaporator { capacity: [[3000]] }]
  var job = carrying([goods("wine", 1, -79.9, 4.0)])
  job.unit = unit.Unit { outside: [43.1], inside: [0.0], evaporators }
  expect printed(job).contains(
    "Hottest weather: 43.0 °C. At 43.1 °C, the unit would have to run 100.09% of the time.\n"
      + "Coldest weather: -79.9 °C. At -80.0 °C, compartment 1 would be overchilled, to -80.0 °C.\n"
  )
}

test "a rejected plan shows its empty compartments, and which one is in trouble" {
  var loading = Loading(Frozen.of(summer()), [5, 4, 4])
  loading.put(1, 0)
  loading.put(0, 2)
  expect describe_rejected(Rejected { loading, obstacle: :weather(:no_capacity(2), 16.0) })
    == "\nRejected: 2 pallets, as milk | (empty) | frozen fish\n"
      + "  In that plan, the table has no capacity for compartment 3 at that temperature, "
      + "in weather of 16.0 °C.\n"
}

const time_warning =
  "\nThere were too many plans to try them all, so another may need less running time.\n"

test "the page warns if less running time wasn't ruled out, though everything is loaded" {
  job = each(summer(), winter())
  expect text(search.run(Frozen.of(job), work: 0)) == printed(job) + time_warning
}

test "if neither more pallets nor less time was ruled out, the page only warns of more pallets" {
  warning = "\n\nThere were too many mixes of produce to try them all, so another plan may take more pallets.\n"
  var job = summer()
  job.forecast.max = 44.0
  cut_short = text(search.run(Frozen.of(job), work: 100))
  expect cut_short.ends_with(warning) and cut_short.count("too many") == 1
  expect not printed(job).contains("too many mixes")
}

test "with a heater, the warning is about plans, and needs a pallet that might still fit" {
  warning = "\n\nThere were too many plans to try them all, so another may take more pallets.\n"
  var job = winter()
  expect text(search.run(Frozen.of(job), work: 0))
    .ends_with("Left behind: nothing\n" + time_warning)

  job.goods[1].pallets = 20
  expect not text(search.run(Frozen.of(job), work: 0)).contains("more pallets")

  job.unit.running_time = 10.0
  cut_short = text(search.run(Frozen.of(job), work: 0))
  expect cut_short.ends_with(warning) and cut_short.count("too many") == 1
  expect not printed(job).contains("too many")
}

test "wherever the search stops, the page shows a best plan or says what another may do better" (
  batch: u32,
) {
  is_heated = each(false, true)
  for seed in Int(batch) * 5..Int(batch) * 5 + 5 {
    job = if is_heated { with_heaters(short_job(seed), seed) } else { short_job(seed) }
    best = exhaustive.best_score(job, at_least: 0)
    for work in [0, 300, 3000, 30_000, 100_000, improver.usual_work] {
      found = search.run(Frozen.of(job), work)
      plan = found.outcome.plan
      shown = text(found)
      expect shown.count("too many") <= 1
      if shown.ends_with(" may take more pallets.\n") { continue }

      expect (seed, work, plan.loading.pallet_count()) == (seed, work, -best.0)
      if shown.ends_with(" may need less running time.\n") { continue }

      expect (seed, work, plan.time) == (seed, work, best.1)
    }
  }
}

test "the table for the low is given even if that equals the high, or the heater isn't used" {
  var job = Job { ..winter(), goods: [goods("tins", 26, -20.0, 40.0)] }
  job.forecast.min = job.forecast.max
  job.unit.evaporators[0].heating = 0
  [high, low] = page.read(printed(job)).tables else panic("there are two tables")
  expect high == low
  expect low.lines.map(line => (line.heats_at, line.heating)) == [(none, 0)]
}

test "a name can't add lines to the plan" {
  report = printed(carrying([goods("milk\nRow 99", 27, 1.0, 4.0)]))
  expect report.lines().all(line => not line.starts_with("Row 99"))
}

test "every pallet is printed once, in a slot or as left behind" (
  pallets: [u8; 3],
  across: trailer.PalletsPerRow,
) {
  var job = summer()
  job.trailer.pallets_per_row = across
  for index, edit each in job.goods { each.pallets = pallets[index] % 40 }

  lines = printed(job).lines().map(line => Text(line))
  rows = lines.filter(line => line.starts_with("  Row "))
  for row in rows {
    expect row.count("(empty)") + job.goods.sum(each => row.count(each.name)) == across
  }

  for each in job.goods {
    left = lines
      .filter(line => line.ends_with(" of {each.name}"))
      .sum(line => line.words().first()?.to_int() else panic("the line starts with a count"))
    expect rows.sum(row => row.count(each.name)) + left == each.pallets
  }
}

test "the page says just what the plan does, slot by slot and number by number" (seed: Int) {
  plain = road_job(seed, kinds: 4, max_heat: 200)
  job = each(plain, with_heaters(plain, seed))
  found = search.run(Frozen.of(job))
  plan = found.outcome.plan
  shown = page.read(text(found))
  expect (shown.coldest, shown.hottest) == (plan.withstands.min, plan.withstands.max)
  expect shown.compartments.size == plan.loading.compartments.size

  for index, compartment in plan.loading.compartments {
    one = shown.compartments[index]
    expect one.wall_in_front == plan.loading.compartments.get(index - 1)?.span.to
    expect one.length == compartment.span.to - compartment.span.from
    expect one.rows.map(row => row.size)
      == List.filled(compartment.rows, job.trailer.pallets_per_row)

    var slots: List<Text> = compartment.pallets.map(each => Text(job.goods[each].name))
    slots.grow_to(compartment.rows * job.trailer.pallets_per_row, "(empty)")
    expect one.rows.flat_map(row => row) == slots

    for end, printed_table in shown.tables {
      line = printed_table.lines[index]
      duty = if end == 0 { plan.duties[index] } else { plan.low_duties[index] }
      expect (line.settles_at, line.cooling, line.heating else 0, line.share)
        == (duty.temperature, duty.cooling, duty.heating, duty.share)
    }
  }

  var left = List<page.LeftBehind>()
  for index, pallets in plan.loading.left_behind {
    if pallets == 0 { continue }
    why = found.outcome.obstacles[index].map(describe_obstacle)
    expect why.size == shown.compartments.size
    lines: List<Text> = if Set.of(why).size == 1 {
      ["Not in any compartment: {why[0]}."]
    } else {
      List.filled_by(why.size, at => "Not in compartment {at + 1}: {why[at]}.")
    }

    left.push(page.LeftBehind { name: job.goods[index].name, pallets, reasons: lines })
  }

  expect shown.left_behind == left
}

// The trailer is kept to four rows for speed. test/largest.sh has the longest one.
test "any trailer, goods, weather, dial and table get a plan" (
  any_trailer: trailer.Trailer,
  loads: [(job.PalletCount, temperature.Range, job.ProduceWatts); 3],
  forecast: temperature.Range,
  capacities: [[unit.Capacity; 4]; 3],
  heaters: [unit.Capacity; 3],
  available: unit.RunningTime,
  any_step: temperature.DialStep,
) {
  row_length = max(any_trailer.row_length, any_trailer.length.div(4, :down))
  is_heated = each(false, true)
  evaporators = List.filled_by(3, index => {
    watts = capacities[index]
    unit.Evaporator {
      capacity: [watts[..2], watts[2..]],
      heating: if is_heated { heaters[index] } else { 0 },
    }
  })

  given = Job {
    forecast,
    goods: List.filled_by(3, index => {
      (pallets, range, heat) = loads[index]
      job.Goods { name: "goods {index}", pallets, range, heat }
    }),
    trailer: trailer.Trailer { ..any_trailer, row_length },
    unit: unit.Unit {
      running_time: available,
      thermostat_step: each(0.1, any_step),
      outside: [0.0, 80.0],
      inside: [-40.0, 20.0],
      evaporators,
    },
  }

  expect printed(given).contains("Hottest weather: ")
}
