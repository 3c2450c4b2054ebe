// Decides whether the unit can hold a set of compartments in range, in one kind of weather.
import ./balance { Cell, Conductance, Network, ProduceHeat, Temperatures, heat_per_watt }
import ./temperature { Celsius, Degrees, Range }
import ./unit { Percent, Unit }

// A compartment, as the unit sees it. `range` suits all of its goods, and is none if it's empty.
pub data Zone { to_outside: Conductance, produce: ProduceHeat, range: Range? }

pub type Zones = List<Zone> where 1 <= it.size <= 3

// A loaded trailer, from front to rear. Each zone has the evaporator with the same position.
pub data Load { zones: Zones, wall: Conductance }

// What a compartment settles at, and what that asks of its evaporator.
pub data Duty { temperature: Degrees, watts: Int, share: Percent }

pub type Trouble =
  | overchilled(zone: Size, temperature: Degrees)
  | overloaded(running_time: Percent)
  | no_capacity(zone: Size)

// A thermostat is as warm as the goods allow, which is the best defense against overchilling.
pub fn Zone.thermostat(self) -> Celsius? { @range?.max }

pub fn Load.network(self, outside: Celsius) -> Network {
  claim result.cells.size == @zones.size and result.outside == outside and result.wall == @wall
  claim every index, zone in @zones {
    cell = result.cells[index]
    cell.to_outside == zone.to_outside
      and cell.produce == zone.produce
      and cell.thermostat == zone.range?.max
  }

  cells = @zones.map(zone => {
    Cell { to_outside: zone.to_outside, produce: zone.produce, thermostat: zone.thermostat() }
  })

  Network { cells, wall: @wall, outside }
}

fn divide_up(amount: i128, by: i128) -> Int { Int((amount + by - 1).floor_div(by)) }

// Returns the share of the time that it takes to remove heat / scale, rounded up.
fn share_of_time(heat: i128, scale: i128, capacity: Int) -> Percent {
  require heat > 0 and scale > 0 and capacity > 0
  claim result.units * capacity * heat_per_watt * scale >= heat * 10_000
  claim (result.units - 1) * capacity * heat_per_watt * scale < heat * 10_000

  Percent.units(divide_up(heat * 10_000, scale * heat_per_watt * capacity))
}

// Running for this share of the time, the zone's evaporator removes all the heat that flows in.
pub spec fn keeps_up(unit: Unit, network: Network, zone: Size, share: Percent) -> Bool {
  at = network.settle()
  capacity = match network.cells[zone].thermostat {
    some(thermostat) => unit.capacity(zone, network.outside, thermostat)
    none => 0
  }

  share >= 0.0
    and share.units * capacity * heat_per_watt * at.scale >= network.inflow(at, zone) * 10_000
}

fn duty(unit: Unit, network: Network, at: Temperatures, zone: Size) -> Duty {
  temperature = at.rounded_down(zone)
  heat = network.inflow(at, zone)
  if heat == 0 { return Duty { temperature, watts: 0, share: 0.0 } }

  thermostat = network.cells[zone].thermostat else panic("an empty zone is never cooled")
  capacity = unit.capacity(zone, network.outside, thermostat)
  if capacity <= 0 { fail Trouble.no_capacity(zone) }

  Duty {
    temperature,
    watts: divide_up(heat, at.scale * heat_per_watt),
    share: share_of_time(heat, at.scale, capacity),
  }
}

pub fn running_time(duties: [Duty]) -> Percent { duties.sum(each => each.share) }

// Returns each zone's duty, or fails if the unit can't keep up. A zone may still be too cold.
pub fn Load.duties(self, unit: Unit, outside: Celsius) -> List<Duty> {
  require @zones.size <= unit.evaporators.size
  claim if succeeds {
    result.size == @zones.size
      and result.sum(each => each.share) <= unit.running_time
      and every zone in 0..@zones.size {
        keeps_up(unit, @network(outside), zone, result[zone].share)
          and result[zone].temperature == @network(outside).settle().rounded_down(zone)
      }
  }

  network = @network(outside)
  at = network.settle()
  var duties = List<Duty>()
  for zone in 0..@zones.size { duties.push(duty(unit, network, at, zone)) }

  needed = running_time(duties)
  if needed > unit.running_time { fail Trouble.overloaded(needed) }
  duties
}

pub spec fn is_within(at: Temperatures, zone: Size, range: Range) -> Bool {
  at.scale > 0 and range.min.units * at.scale <= at.scaled[zone] <= range.max.units * at.scale
}

// The zone's exact steady temperature is in its range.
pub spec fn stays_in_range(load: Load, outside: Celsius, zone: Size) -> Bool {
  range = load.zones[zone].range else return true
  is_within(load.network(outside).settle(), zone, range)
}

// Returns each zone's duty, or fails unless every zone stays in range.
pub fn Load.hold(self, unit: Unit, outside: Celsius) -> List<Duty> {
  require @zones.size <= unit.evaporators.size
  claim if succeeds {
    result == @duties(unit, outside)
      and every zone in 0..@zones.size { stays_in_range(self, outside, zone) }
  }

  duties = @duties(unit, outside)
  for index, zone in @zones {
    temperature = duties[index].temperature
    if zone.range is some(range) and temperature < range.min {
      fail Trouble.overchilled(index, temperature)
    }

    spec network = @network(outside)
    spec at = network.settle()
    prove temperature.units * at.scale <= at.scaled[index]
    prove stays_in_range(self, outside, index)
  }

  duties
}
