// A loading that the unit can hold through the forecast, and the weather that it withstands. Only
// `approve` makes one, so no mistake in the search can put a bad plan in print.
import ./cooling {
  Duty, Load, Zone, is_real, is_within, is_workable, keeps_up, running_time, stays_in_range,
}
import ./loading { Loading }
import ./obstacle { Obstacle }
import ./temperature { Celsius, Degrees, Range }
import ./unit { Percent, Unit, has_no_setting, is_on_the_dial }

const step: Degrees = 0.1

pub fn holds(load: Load, unit: Unit, outside: Celsius) -> Bool {
  require load.zones.size <= unit.evaporators.size

  // Nothing is too warm or too cold.
  claim if result {
    every zone in 0..load.zones.size { stays_in_range(load, unit, outside, zone) }
  }

  // The evaporators keep up, within the running time that the unit has.
  claim if result {
    duties = load.duties(unit, outside)
    duties.sum(each => each.share) <= unit.running_time and every zone in 0..load.zones.size {
      keeps_up(unit, load.network(unit, outside), zone, duties[zone].share)
    }
  }

  // And nothing more is asked than that.
  claim result == is_workable(load, unit, outside)

  _ = load.hold(unit, outside) catch _ { return false }
  true
}

spec fn holds_throughout(load: Load, unit: Unit, coldest: Degrees, hottest: Degrees) -> Bool {
  every outside: Celsius {
    if coldest <= outside <= hottest { holds(load, unit, outside) }
  }
}

// Either the capacity table ends here, or a tenth of a degree more is too much.
spec fn is_the_hottest(load: Load, unit: Unit, hottest: Celsius) -> Bool {
  hottest >= unit.hottest_rated() or not holds(load, unit, hottest + step)
}

// Either no colder weather can be entered, or a tenth of a degree less is too cold.
spec fn is_the_coldest(load: Load, unit: Unit, coldest: Celsius) -> Bool {
  coldest == temperature.lowest or not holds(load, unit, coldest - step)
}

// Takes the total running time at the forecast's high and at its low, and returns the one that
// plans are compared by. `at_low` is only called if it counts.
pub fn ranked_time<E>(unit: Unit, at_high: Percent, at_low: fn() -> Percent fails E) -> Percent {
  if unit.can_heat() { max(at_high, at_low()) } else { at_high }
}

pub type Plan {
  pub readonly loading: Loading,
  pub readonly duties: List<Duty>,  // At the forecast's high.
  pub readonly low_duties: List<Duty>,  // At its low.
  pub readonly time: Percent,  // Of two plans with as many pallets, the one with less is better.
  pub readonly withstands: Range,
}
  claim @withstands.min <= @loading.job.forecast.min
    and @loading.job.forecast.max <= @withstands.max
  claim holds_throughout(@loading.load(), @loading.job.unit, @withstands.min, @withstands.max)
  claim is_the_hottest(@loading.load(), @loading.job.unit, @withstands.max)
  claim is_the_coldest(@loading.load(), @loading.job.unit, @withstands.min)
  claim @withstands.max <= @loading.job.unit.hottest_rated()
  claim @duties == @loading.load().hold(@loading.job.unit, @loading.job.forecast.max)
  claim @low_duties == @loading.load().hold(@loading.job.unit, @loading.job.forecast.min)
  claim @time
    == ranked_time(@loading.job.unit, running_time(@duties), () => running_time(@low_duties))

// Returns true if a plan with these pallets and this running time would be the better one.
pub fn Plan.is_beaten_by(self, pallets: Int, time: Percent) -> Bool {
  (-pallets, time) < (-@loading.pallet_count(), @time)
}

// No pallet is ever outside its own range, in any weather that the plan says it withstands.
pub proof fn nothing_spoils(plan: Plan, outside: Celsius, zone: Size, goods: Size) {
  require plan.withstands.has(outside)
  require zone < plan.loading.compartments.size
    and plan.loading.compartments[zone].pallets.has(goods)
  claim is_within(
    plan.loading.load().network(plan.loading.job.unit, outside).settle(),
    zone,
    plan.loading.job.goods[goods].range,
  )

  load = plan.loading.load()
  prove holds(load, plan.loading.job.unit, outside)
  prove stays_in_range(load, plan.loading.job.unit, outside, zone)
}

// A loaded compartment's thermostat is the dial's warmest setting in its safe range, and its heat
// is balanced at that setting. Any heater is at the bottom of the range, whatever the dial.
pub proof fn thermostats_are_on_the_dial(plan: Plan, outside: Celsius, zone: Size, range: Range) {
  require zone < plan.loading.compartments.size
    and plan.loading.compartments[zone].zone.range == range

  spec unit = plan.loading.job.unit
  spec load = plan.loading.load()
  spec cell = load.network(unit, outside).cells[zone]
  claim cell.thermostat == load.zones[zone].thermostat(unit)
    and cell.heats_at == load.heats_at(unit, zone)
  claim cell.thermostat is some(setting)
    and is_on_the_dial(unit, setting)
    and range.has(setting)
    and not range.has(setting + unit.thermostat_step)
  claim cell.heats_at == if unit.evaporators[zone].heating > 0 { range.min } else { none }

  high = plan.loading.job.forecast.max
  prove holds(load, unit, high)
  prove stays_in_range(load, unit, high, zone)
}

// The obstacle is trouble that's real in its weather. That's the forecast's high if that fails,
// else its low, else the warmest weather between them that fails.
spec fn is_the_first(obstacle: Obstacle, load: Load, unit: Unit, forecast: Range) -> Bool {
  opaque

  :weather(trouble, outside) = obstacle else return false
  forecast.has(outside)
    and is_real(trouble, load, unit, outside)
    and if not holds(load, unit, forecast.max) {
      outside == forecast.max
    } else if not holds(load, unit, forecast.min) {
      outside == forecast.min
    } else {
      holds_throughout(load, unit, outside + step, forecast.max)
    }
}

// Returns each zone's duty in this weather.
pub fn check_weather(load: Load, unit: Unit, outside: Celsius) -> List<Duty> {
  require load.zones.size <= unit.evaporators.size
  claim succeeds == holds(load, unit, outside)
  claim if succeeds { result == load.hold(unit, outside) }
  claim if fails obstacle {
    obstacle is :weather(trouble, named)
      and named == outside
      and is_real(trouble, load, unit, outside)
  }

  load.hold(unit, outside) catch trouble { fail Obstacle.weather(trouble, outside) }
}

// Fails with what goes wrong. It tries the two ends first, where the trouble is usually at its
// worst, and then every tenth of a degree, since a capacity table may dip anywhere.
pub fn check_forecast(load: Load, unit: Unit, forecast: Range) {
  require load.zones.size <= unit.evaporators.size
  claim succeeds == holds_throughout(load, unit, forecast.min, forecast.max)
  claim if fails obstacle { is_the_first(obstacle, load, unit, forecast) }

  _ = check_weather(load, unit, forecast.max)
  _ = check_weather(load, unit, forecast.min)

  var outside: Degrees = forecast.max
  while outside >= forecast.min {
    invariant outside <= forecast.max and holds_throughout(load, unit, outside + step, forecast.max)

    _ = check_weather(load, unit, outside)
    outside -= step
  }
}

// Widens a range of weather in which the load holds, for as long as it still does.
fn widen(load: Load, unit: Unit, known: Range) -> Range {
  require load.zones.size <= unit.evaporators.size
  proved require holds_throughout(load, unit, known.min, known.max)
  claim result.min <= known.min and known.max <= result.max
  claim holds_throughout(load, unit, result.min, result.max)
  claim is_the_hottest(load, unit, result.max) and is_the_coldest(load, unit, result.min)
  claim result.max <= max(known.max, unit.hottest_rated())

  var coldest = known.min, hottest = known.max
  while hottest < unit.hottest_rated() and holds(load, unit, hottest + step) { hottest += step }

  while coldest > temperature.lowest and holds(load, unit, coldest - step) { coldest -= step }

  Range { min: coldest, max: hottest }
}

// The dial has a setting for each of the zones that's loaded.
spec fn can_be_dialed(zones: [Zone], unit: Unit) -> Bool {
  every zone in zones {
    not (zone.range is some(range) and has_no_setting(unit, range))
  }
}

// The dial is named only for the frontmost safe range that has no setting, and the weather only if
// there's no such range.
spec fn is_the_cause(obstacle: Obstacle, load: Load, unit: Unit, forecast: Range) -> Bool {
  match obstacle {
    :no_setting(range) => has_no_setting(unit, range) and any index, zone in load.zones {
      zone.range == range and can_be_dialed(load.zones[..index], unit)
    }
    :weather(_, _) =>
      can_be_dialed(load.zones, unit) and is_the_first(obstacle, load, unit, forecast)
    :no_free_slot | :no_overlap => false
  }
}

// The dial comes first, since no weather would help a safe range that has no setting.
fn check_load(load: Load, unit: Unit, forecast: Range) {
  require load.zones.size <= unit.evaporators.size
  claim succeeds == holds_throughout(load, unit, forecast.min, forecast.max)
  claim if fails obstacle { is_the_cause(obstacle, load, unit, forecast) }

  for zone in load.zones {
    if zone.range is some(range) and unit.setting_in(range) is none {
      prove not holds(load, unit, forecast.max)
      fail Obstacle.no_setting(range)
    }
  }

  check_forecast(load, unit, forecast)
}

// Fails if the dial can't be set, or anything goes wrong in weather that the forecast allows.
pub fn approve(loading: Loading) -> Plan fails Obstacle {
  claim if succeeds { identical(result.loading, loading) }
  claim succeeds == holds_throughout(
    loading.load(),
    loading.job.unit,
    loading.job.forecast.min,
    loading.job.forecast.max,
  )
  claim if fails obstacle {
    is_the_cause(obstacle, loading.load(), loading.job.unit, loading.job.forecast)
  }

  load = loading.load()
  unit = loading.job.unit
  forecast = loading.job.forecast
  check_load(load, unit, forecast)

  prove holds(load, unit, forecast.max) and holds(load, unit, forecast.min)
  duties = check_weather(load, unit, forecast.max)
  low_duties = check_weather(load, unit, forecast.min)
  time = ranked_time(unit, running_time(duties), () => running_time(low_duties))
  Plan { loading, duties, low_duties, time, withstands: widen(load, unit, forecast) }
}
