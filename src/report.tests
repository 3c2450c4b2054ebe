import ./job { Job }
import ./samples { carrying, goods, summer }
import ./unit

fn printed(job: Job) -> Text { text(search.run(Frozen.of(job))) }

test "lists what's left behind, with a reason for each compartment" {
  var job = carrying([goods("fish", 4, -25.0, -18.0), goods("bananas", 3, 13.0, 14.5)])
  job.unit.evaporators = copy job.unit.evaporators[..2]
  job.forecast.min = 14.0
  expect printed(job).ends_with(
    "Left behind:\n  3 pallets of bananas\n"
      + "    Not in compartment 1: there's no free slot.\n"
      + "    Not in compartment 2: compartment 2 would be overchilled, to 9.7 °C.\n"
      + "\nRejected: 7 pallets, as fish | bananas\n"
      + "  In that plan, compartment 2 would be overchilled, to 9.7 °C.\n"
  )
}

test "a reason that every compartment has is given once" {
  var job = summer()
  job.goods[0].pallets = 12
  job.goods[1].pallets = 9
  expect printed(job).ends_with("    Not in any compartment: there's no free slot.\n")
}

test "says so when the table ends before the unit gives out" {
  expect printed(carrying([goods("wine", 1, -80.0, 16.0)])).contains(
    "Hottest weather: at least 50.0 °C, where the capacity table ends.\n"
      + "Coldest weather: at least as low as -80.0 °C.\n"
  )
}

test "a name can't add lines to the plan" {
  report = printed(carrying([goods("milk\nRow 99", 27, 1.0, 4.0)]))
  expect report.lines().all(line => not line.starts_with("Row 99"))
}

test "every pallet is printed once, in a slot or as left behind" (
  pallets: [u8; 3],
  across: trailer.PalletsPerRow,
) {
  var job = summer()
  job.trailer.pallets_per_row = across
  for index, edit each in job.goods { each.pallets = pallets[index] % 40 }

  lines = printed(job).lines().map(line => Text(line))
  rows = lines.filter(line => line.starts_with("  Row "))
  for row in rows {
    expect row.count("(empty)") + job.goods.sum(each => row.count(each.name)) == across
  }

  for each in job.goods {
    left = lines
      .filter(line => line.ends_with(" of {each.name}"))
      .sum(line => line.words().first()?.to_int() else panic("the line starts with a count"))
    expect rows.sum(row => row.count(each.name)) + left == each.pallets
  }
}

// The trailer is kept to four rows for speed. test/largest.sh has the longest one.
test "any trailer, goods, weather and table get a plan" (
  any_trailer: trailer.Trailer,
  loads: [(job.PalletCount, temperature.Range, job.ProduceHeat); 3],
  forecast: temperature.Range,
  capacities: [[unit.Capacity; 4]; 3],
  available: unit.RunningTime,
) {
  row_length = max(any_trailer.row_length, any_trailer.length.div(4, :down))
  evaporators = capacities.map(watts => unit.Evaporator { capacity: [watts[..2], watts[2..]] })
  given = Job {
    forecast,
    goods: List.filled_by(3, index => {
      (pallets, range, heat) = loads[index]
      job.Goods { name: "goods {index}", pallets, range, heat }
    }),
    trailer: trailer.Trailer { ..any_trailer, row_length },
    unit: unit.Unit {
      running_time: available,
      outside: [0.0, 80.0],
      inside: [-40.0, 20.0],
      evaporators,
    },
  }

  expect printed(given).contains("Hottest weather: ")
}
