// Decides whether the unit can hold a set of compartments in range, in one kind of weather.
import ./balance {
  Cell, Conductance, Network, ProduceHeat, Temperatures, heat_into, heat_per_watt, is_balanced,
}
import ./temperature { Celsius, Degrees, Range, Setting }
import ./unit { Percent, Unit }

part proofs/cooling

// A loading.Compartment, as the unit sees it. `range` is its safe range, which suits all of its
// goods, and is none if it's empty.
pub data Zone { to_outside: Conductance, produce: ProduceHeat, range: Range? }

pub type Zones = List<Zone> where 1 <= it.size <= 3

// A loaded trailer, from front to rear. Each zone has the evaporator with the same position.
pub data Load { zones: Zones, wall: Conductance }

// What a compartment settles at, and what that asks of its evaporator, in watts and in time.
pub data Duty { temperature: Degrees, cooling: Int = 0, heating: Int = 0, share: Percent }

pub type Trouble =
  | overchilled(zone: Size, temperature: Degrees)
  | overloaded(running_time: Percent)
  | no_capacity(zone: Size)

// A thermostat is as warm as the goods and the dial allow, which is the best defense against
// overchilling. If the dial has no setting in the range, it's below it, and the zone can't be held.
pub fn Zone.thermostat(self, unit: Unit) -> Setting? { unit.setting(try @range?.max) }

// A heater is as low as the goods allow, and is off if there are none. It can't warm a zone past
// its thermostat, since cooling starts there.
pub fn Load.heats_at(self, unit: Unit, zone: Size) -> Setting? {
  if unit.evaporators[zone].heating == 0 { return none }

  range = try @zones[zone].range
  min(range.min, unit.setting(range.max))
}

pub fn Load.network(self, unit: Unit, outside: Celsius) -> Network {
  require @zones.size <= unit.evaporators.size
  claim result.cells.size == @zones.size and result.outside == outside and result.wall == @wall
  claim every index, zone in @zones {
    cell = result.cells[index]
    cell.to_outside == zone.to_outside
      and cell.produce == zone.produce
      and if zone.range is some(range) {
        setting = unit.setting(range.max)
        cell.thermostat == setting
          and cell.heats_at
            == if unit.evaporators[index].heating > 0 { min(range.min, setting) } else { none }
      } else {
        cell.thermostat is none and cell.heats_at is none
      }
  }

  cells = List.filled_by(@zones.size, index => {
    zone = @zones[index]
    Cell {
      to_outside: zone.to_outside,
      produce: zone.produce,
      thermostat: zone.thermostat(unit),
      heats_at: @heats_at(unit, index),
    }
  })

  Network { cells, wall: @wall, outside }
}

spec fn divided_up(amount: Int, by: Int) -> Int {
  if by <= 0 { 0 } else { amount.ceil_div(by) }
}

fn divide_up(amount: i128, by: i128) -> Int { Int((amount + by - 1).floor_div(by)) }

// Returns the share of the time that it takes to remove or add heat / scale, rounded up.
fn share_of_time(heat: i128, scale: i128, capacity: Int) -> Percent {
  require heat > 0 and scale > 0 and capacity > 0
  claim result.units * capacity * heat_per_watt * scale >= heat * 10_000
  claim (result.units - 1) * capacity * heat_per_watt * scale < heat * 10_000
  claim result.units == divided_up(heat * 10_000, capacity * heat_per_watt * scale)

  Percent.units(divide_up(heat * 10_000, scale * heat_per_watt * capacity))
}

// The watts that the zone's evaporator removes, in this weather and at its thermostat.
pub spec fn capacity_for(unit: Unit, network: Network, zone: Size) -> Int {
  thermostat = network.cells[zone].thermostat else return 0
  unit.capacity(zone, network.outside, thermostat)
}

// Running for this share of the time, the zone's evaporator removes all the heat that flows in, or
// its heater makes up all that flows out.
pub spec fn keeps_up(unit: Unit, network: Network, zone: Size, share: Percent) -> Bool {
  at = network.settle()
  capacity = capacity_for(unit, network, zone)
  heating = unit.evaporators[zone].heating
  heat = heat_into(network, at, zone)
  share >= 0.0
    and share.units * capacity * heat_per_watt * at.scale >= heat * 10_000
    and share.units * heating * heat_per_watt * at.scale >= -heat * 10_000
}

// The zone has heat to remove, and its evaporator has no capacity to do that.
spec fn lacks_capacity(unit: Unit, network: Network, zone: Size) -> Bool {
  heat_into(network, network.settle(), zone) > 0 and capacity_for(unit, network, zone) == 0
}

// The least share that keeps up, in hundredths of a percent.
spec fn least_share(unit: Unit, network: Network, zone: Size) -> Int {
  at = network.settle()
  heat = heat_into(network, at, zone)
  if heat < 0 {
    heating = unit.evaporators.get(zone)?.heating else 0
    divided_up(-heat * 10_000, heating * heat_per_watt * at.scale)
  } else {
    divided_up(heat * 10_000, capacity_for(unit, network, zone) * heat_per_watt * at.scale)
  }
}

spec fn least_time(unit: Unit, network: Network) -> Int {
  least_share(unit, network, 0)
    + (if network.cells.size > 1 { least_share(unit, network, 1) } else { 0 })
    + (if network.cells.size > 2 { least_share(unit, network, 2) } else { 0 })
}

spec fn has_time(unit: Unit, network: Network) -> Bool {
  least_time(unit, network) <= unit.running_time.units
    and every zone in 0..network.cells.size { not lacks_capacity(unit, network, zone) }
}

// The duty has the watts that the zone gains as cooling, or those that it loses as heating. They're
// rounded up.
spec fn has_watts(duty: Duty, network: Network, zone: Size) -> Bool {
  at = network.settle()
  heat = heat_into(network, at, zone)
  watt = heat_per_watt * at.scale
  (if heat > 0 {
    (duty.cooling - 1) * watt < heat <= duty.cooling * watt
  } else {
    duty.cooling == 0
  })
    and if heat < 0 {
      (duty.heating - 1) * watt < -heat <= duty.heating * watt
    } else {
      duty.heating == 0
    }
}

fn duty(unit: Unit, network: Network, at: Temperatures, zone: Size) -> Duty {
  proved require zone < network.cells.size <= unit.evaporators.size and at == network.settle()
  proved require at.scale > 0 and is_balanced(network, at, zone)
  proved require network.cells[zone].heats_at is none or unit.evaporators[zone].heating > 0
  claim if lacks_capacity(unit, network, zone) {
    fails :no_capacity(lacking) and lacking == zone
  } else {
    succeeds
  }

  claim if succeeds { result.share.units == least_share(unit, network, zone) }

  claim if succeeds { has_watts(result, network, zone) }

  temperature = at.rounded_down(zone)
  heat = network.inflow(at, zone)
  if heat == 0 { return Duty { temperature, share: 0.0 } }
  if heat < 0 {
    return Duty {
      temperature,
      heating: divide_up(-heat, at.scale * heat_per_watt),
      share: share_of_time(-heat, at.scale, unit.evaporators[zone].heating),
    }
  }

  thermostat = network.cells[zone].thermostat else panic("an empty zone is never cooled")
  capacity = unit.capacity(zone, network.outside, thermostat)
  if capacity <= 0 { fail Trouble.no_capacity(zone) }

  Duty {
    temperature,
    cooling: divide_up(heat, at.scale * heat_per_watt),
    share: share_of_time(heat, at.scale, capacity),
  }
}

pub fn running_time(duties: [Duty]) -> Percent { duties.sum(each => each.share) }

// Returns each zone's duty, or fails if the unit can't keep up. A zone may still be too cold.
pub fn Load.duties(self, unit: Unit, outside: Celsius) -> List<Duty> {
  require @zones.size <= unit.evaporators.size
  claim if succeeds {
    result.size == @zones.size
      and result.sum(each => each.share) <= unit.running_time
      and every zone in 0..@zones.size {
        keeps_up(unit, @network(unit, outside), zone, result[zone].share)
          and result[zone].temperature == @network(unit, outside).settle().rounded_down(zone)
          and has_watts(result[zone], @network(unit, outside), zone)
      }
  }

  // It only fails for good reason, and asks for no more time than it has to.
  claim succeeds == has_time(unit, @network(unit, outside))
  claim if succeeds {
    every zone in 0..@zones.size {
      result[zone].share.units == least_share(unit, @network(unit, outside), zone)
    }
  }

  claim if fails trouble { is_real(trouble, self, unit, outside) }

  network = @network(unit, outside)
  at = network.settle()
  var duties = List<Duty>()
  for zone in 0..@zones.size { duties.push(duty(unit, network, at, zone)) }

  needed = running_time(duties)
  prove every zone in 0..@zones.size {
    duties[zone].share.units == least_share(unit, network, zone)
  }

  prove needed.units == least_time(unit, network) by { cases duties.size }
  if needed > unit.running_time { fail Trouble.overloaded(needed) }
  duties
}

pub spec fn is_within(at: Temperatures, zone: Size, range: Range) -> Bool {
  at.scale > 0 and range.min.units * at.scale <= at.scaled[zone] <= range.max.units * at.scale
}

// The zone's exact steady temperature is in its range.
pub spec fn stays_in_range(load: Load, unit: Unit, outside: Celsius, zone: Size) -> Bool {
  range = load.zones[zone].range else return true
  is_within(load.network(unit, outside).settle(), zone, range)
}

// Every zone stays in range, within the running time that the unit has.
pub spec fn is_workable(load: Load, unit: Unit, outside: Celsius) -> Bool {
  has_time(unit, load.network(unit, outside))
    and every zone in 0..load.zones.size { stays_in_range(load, unit, outside, zone) }
}

// The trouble is real, and so are its numbers.
pub spec fn is_real(trouble: Trouble, load: Load, unit: Unit, outside: Celsius) -> Bool {
  network = load.network(unit, outside)
  match trouble {
    :overchilled(zone, reached) => zone < load.zones.size
      and reached == network.settle().rounded_down(zone)
      and load.zones[zone].range is some(range)
      and reached < range.min
    :overloaded(time) => time.units == least_time(unit, network) and time > unit.running_time
    :no_capacity(zone) => zone < load.zones.size and lacks_capacity(unit, network, zone)
  }
}

// A heater only runs in a loaded zone that's exactly at the bottom of its range, and isn't cooled.
spec fn only_heats_the_bottom(
  duty: Duty,
  load: Load,
  unit: Unit,
  outside: Celsius,
  zone: Size,
) -> Bool {
  if duty.heating == 0 { return true }

  at = load.network(unit, outside).settle()
  unit.evaporators[zone].heating > 0
    and duty.cooling == 0
    and load.zones[zone].range is some(range)
    and at.scaled[zone] == range.min.units * at.scale
}

// Returns each zone's duty, or fails unless every zone stays in range.
pub fn Load.hold(self, unit: Unit, outside: Celsius) -> List<Duty> {
  require @zones.size <= unit.evaporators.size
  claim if succeeds {
    result == @duties(unit, outside)
      and every zone in 0..@zones.size { stays_in_range(self, unit, outside, zone) }
  }

  claim if succeeds {
    every zone in 0..@zones.size {
      only_heats_the_bottom(result[zone], self, unit, outside, zone)
    }
  }

  claim succeeds == is_workable(self, unit, outside)
  claim if fails trouble { is_real(trouble, self, unit, outside) }

  duties = @duties(unit, outside)
  for index, zone in @zones {
    temperature = duties[index].temperature
    if zone.range is some(range) and temperature < range.min {
      fail Trouble.overchilled(index, temperature)
    }

    spec network = @network(unit, outside)
    spec at = network.settle()
    prove temperature == at.rounded_down(index)
    prove temperature.units * at.scale <= at.scaled[index]
    prove stays_in_range(self, unit, outside, index)
    prove is_balanced(network, at, index) and has_watts(duties[index], network, index)
    prove only_heats_the_bottom(duties[index], self, unit, outside, index)
  }

  duties
}

// A load that stays in range is accepted, if there's any way to share out the running time that
// lets every evaporator keep up.
pub proof fn a_good_load_is_accepted(load: Load, unit: Unit, outside: Celsius, shares: [Percent]) {
  require shares.size == load.zones.size <= unit.evaporators.size
  require shares.sum() <= unit.running_time
  require every zone in 0..load.zones.size {
    stays_in_range(load, unit, outside, zone)
      and keeps_up(unit, load.network(unit, outside), zone, shares[zone])
  }

  claim is_workable(load, unit, outside)

  network = load.network(unit, outside)
  no_less_keeps_up(unit, network, 0, shares[0])
  if shares.size > 1 { no_less_keeps_up(unit, network, 1, shares[1]) }
  if shares.size > 2 { no_less_keeps_up(unit, network, 2, shares[2]) }
  prove least_time(unit, network) <= shares.sum().units
}

proof fn no_less_keeps_up(unit: Unit, network: Network, zone: Size, share: Percent) {
  require zone < network.cells.size <= unit.evaporators.size
    and keeps_up(unit, network, zone, share)
  claim least_share(unit, network, zone) <= share.units and not lacks_capacity(unit, network, zone)
}

// Heaters stay off in a load that's good without them, so it's accepted with them too.
pub proof fn heaters_do_no_harm(load: Load, unit: Unit, outside: Celsius, shares: [Percent]) {
  require shares.size == load.zones.size <= unit.evaporators.size
  require shares.sum() <= unit.running_time

  spec bare = unit.without_heaters()

  require every zone in 0..load.zones.size {
    stays_in_range(load, bare, outside, zone)
      and keeps_up(bare, load.network(bare, outside), zone, shares[zone])
  }

  claim is_workable(load, unit, outside)

  is_left_alone(load, unit, outside, 0, shares[0])
  if shares.size > 1 { is_left_alone(load, unit, outside, 1, shares[1]) }
  if shares.size > 2 { is_left_alone(load, unit, outside, 2, shares[2]) }
  prove least_time(unit, load.network(unit, outside)) <= shares.sum().units
}
