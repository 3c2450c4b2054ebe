import ./job { Job }
import ./samples { carrying, goods, summer }
import ./unit { Evaporator }

// Loads all of each of the job's goods into the compartment that `into` names for it.
fn loaded(job: Job, rows: [Size], into: [Size]) -> Loading {
  var loading = Loading(Frozen.of(job), rows)
  for index, compartment in into {
    for _ in 0..job.goods[index].pallets {
      loading.put(index, compartment) catch _ { panic("the test's goods fit") }
    }
  }

  loading
}

// The trailer gains 76.79 W per degree, and the evaporator has these capacities at 20, 30 and 80
// °C.
fn milk_run(capacities: [Int; 3]) -> Loading {
  evaporator = Evaporator { capacity: capacities.map(watts => [watts]) }
  unit = Unit { outside: [20.0, 30.0, 80.0], inside: [0.0], evaporators: [evaporator] }
  loaded(Job { ..carrying([goods("milk", 26, 1.0, 4.0)]), unit }, [13], [0])
}

test "the hottest weather uses up the running time, and the coldest freezes the goods" {
  // 4 + 3000 / 76.79 is 43.07.
  expect approve(milk_run([3000, 3000, 3000])).withstands == Range { min: 1.0, max: 43.0 }
}

test "no weather is promised beyond the capacity table" {
  expect approve(loaded(carrying([]), [13], [])).withstands == Range { min: -80.0, max: 50.0 }
}

test "a forecast may reach either limit, but not a tenth of a degree past it" {
  load = milk_run([3000, 3000, 3000]).load()
  unit = milk_run([3000, 3000, 3000]).job.unit
  expect check_forecast(load, unit, Range { min: 1.0, max: 43.0 }) succeeds
  expect check_forecast(load, unit, Range { min: 0.9, max: 43.0 }) fails :weather(
    :overchilled(0, 0.9),
    0.9,
  )

  expect check_forecast(load, unit, Range { min: 1.0, max: 43.1 }) fails :weather(
    :overloaded(100.09),
    43.1,
  )
}

test "the hottest weather stops at a dip in capacity, though hotter weather would do" {
  loading = milk_run([3000, 1900, 9000])
  mild = Job { ..loading.job, forecast: Range { min: 10.0, max: 20.0 } }

  // At 29.4 °C it needs 1950 W of 1966, and at 29.5 °C, 1958 of 1955.
  expect approve(loaded(mild, [13], [0])).withstands.max == 29.4
  expect holds(loading.load(), mild.unit, 35.0)
}

test "a dip in capacity inside the forecast rejects the plan" {
  // At 16 °C and at 32 °C there's enough.
  expect approve(milk_run([3000, 1900, 9000])) fails :weather(:overloaded(_), _)
}

test "the weather that's named is the high, else the low, else the warmest that fails" {
  loading = milk_run([3000, 1900, 9000])
  cases: List<(Range, Celsius)> = [
    (Range { min: 0.0, max: 30.0 }, 30.0),
    (Range { min: 0.0, max: 35.0 }, 0.0),
    (Range { min: 29.6, max: 35.0 }, 29.6),

    // At 31.4 °C it needs 2104 W of 2098, and at 31.5 °C, 2112 of 2113.
    (Range { min: 16.0, max: 35.0 }, 31.4),
  ]
  for (forecast, named) in cases {
    check_forecast(loading.load(), loading.job.unit, forecast) catch obstacle {
      expect obstacle is :weather(_, outside) and outside == named
      continue
    }

    panic("each forecast takes in the dip")
  }
}

test "milk between the fish and the bananas works, and bananas beside the fish don't" {
  expect approve(loaded(summer(), [5, 5, 3], [0, 1, 2])).withstands.max > 32.0
  expect approve(loaded(summer(), [5, 3, 5], [0, 2, 1])) fails :weather(:overchilled(1, _), _)
}

test "the frontmost range with no setting is blamed, though there's other trouble ahead of it" {
  var job = summer()
  job.goods[0].range = Range { min: -80.0, max: -60.0 }
  job.unit.thermostat_step = 5.0
  expect approve(loaded(job, [5, 4, 4], [0, 1, 2])) fails :no_setting(Range { min: 1.0, max: 4.0 })
  expect approve(loaded(job, [5, 4, 4], [0, 2, 1])) fails :no_setting(Range {
    min: 13.0,
    max: 14.5,
  })
}
