// Improves on a plan for a unit with no heater, by trying each setting of the thermostats. That's
// quicker than by_safe_ranges where the goods have many different ranges, and slower where there
// are many pallets of a few.
//
// A compartment needs enough produce heat for the night and no more than the unit can remove by
// day, and no one order of loading ensures that, so this tries every mix of produce.
//
// For each setting of the thermostats and position of the walls, it adds pallets one by one, from
// the hottest to the coolest. More heat never cools a compartment or saves running time, so it can
// give up on a mix when the hottest pallets to come are too cool, or the coolest are too hot.
import ./balance { heat_per_watt }
import ./cooling { Load, running_time }
import ./draft { Supply }
import ./improver { Improver, Tactic, has_kept_up }
import ./layout { Layout }
import ./mix { Exposures, Mix, Pallet }
import ./rooms { RoomSet, all_rooms, only }
import ./temperature { Celsius, Degrees, Range }

const work_per_mix = 50  // In the units of improver.usual_work.

fn supply_of(search: Improver, left: [Int], exposures: Exposures) -> Supply {
  var supply = Supply {}
  for index, pallets in left { supply.add(search.kinds[index].rooms(exposures), pallets) }
  supply
}

type End = coolest | hottest

// Returns the heat of this many pallets, from one end of those that some of `rooms` could take.
fn heat_of(
  search: Improver,
  left: [Int],
  exposures: Exposures,
  rooms: RoomSet,
  count: Int,
  end: End,
) -> Int {
  var heat = 0, wanted = count
  for step in 0..left.size {
    if wanted <= 0 { break }

    index = if end is :coolest { step } else { left.size - 1 - step }
    if search.kinds[index].rooms(exposures).overlaps(rooms) {
      pallets = min(wanted, left[index])
      heat += pallets * search.kinds[index].heat
      wanted -= pallets
    }
  }

  heat
}

// Returns a limit on the heat that could be added to a load within the running time that's aimed
// for, or none if it's past that already. Such heat either warms the trailer, which then gains less
// from outside, or is removed, at best by the strongest evaporator.
fn headroom(search: Improver, load: Load) -> Int? {
  high = search.job.forecast.max
  duties = load.duties(search.job.unit, high) catch _ { return none }
  spare_time = search.most_time(load.zones.size, high) - running_time(duties)
  if spare_time < 0.0 { return none }

  // A loaded room can only rise to its thermostat, and an empty one no further than those do.
  var strongest = 0, rise: Degrees = 0.0
  for index, zone in load.zones {
    thermostat = zone.thermostat(search.job.unit) else continue
    strongest = max(strongest, search.job.unit.capacity(index, high, thermostat))
    rise = max(rise, thermostat - duties[index].temperature)
  }

  // Each share was rounded up, so it may hide a hundredth of a percent.
  removed = ((spare_time.units + duties.size) * strongest * heat_per_watt).ceil_div(10_000)
  removed + rise.units * load.zones.sum(zone => zone.to_outside)
}

// Returns what goods would have to stand even if each room got all the heat that it could, or none
// if that's too cold for what's aboard.
fn mildest(search: Improver, mix: Mix, left: [Int], at_thermostats: Exposures) -> Exposures? {
  spare_heat = try headroom(search, mix.load)
  var warmest = copy mix.load
  for room, edit zone in warmest.zones {
    most_heat = heat_of(search, left, at_thermostats, only(room), mix.free[room], :hottest)
    zone.produce += min(spare_heat, most_heat)
  }

  night = warmest.network(search.job.unit, search.job.forecast.min).settle()
  var exposures = at_thermostats
  for room, zone in warmest.zones {
    range = zone.range else continue
    reached = night.rounded_down(room)
    if reached < range.min { return none }
    exposures[room] = Range { min: reached, max: range.max }
  }

  exposures
}

// Returns false only if no way of adding to the mix meets the aim.
fn is_promising(search: Improver, mix: Mix, left: [Int], at_thermostats: Exposures) -> Bool {
  exposures = mildest(search, mix, left, at_thermostats) else return false
  wanted = search.least_pallets() - mix.aboard.size
  supply = supply_of(search, left, exposures)
  if supply.most_pallets(mix.free) < wanted { return false }

  // Each room has to take the pallets that the others can't, and the rest have to go somewhere.
  var coolest = copy mix.load, rest = heat_of(search, left, exposures, all_rooms, wanted, :coolest)
  for room, edit zone in coolest.zones {
    var elsewhere = mix.free
    elsewhere[room] = 0
    must_take = wanted - supply.most_pallets(elsewhere)
    heat = heat_of(search, left, exposures, only(room), must_take, :coolest)
    zone.produce += heat
    rest -= heat
  }

  headroom(search, coolest) is some(spare_heat) and rest <= spare_heat
}

// Keeps the mix as it stands, if it's better than the best plan.
fn consider(edit search: Improver, layout: Layout, mix: Mix) {
  if mix.aboard.size < search.least_pallets() { return }
  _ = mix.load.hold(search.job.unit, search.job.forecast.min) catch _ { return }

  search.offer(layout, mix.aboard.reversed()) catch _ {}
}

// Tries the mix, and each that adds to it. `left` has the pallets of each kind, up to the hottest
// kind that may still be added.
fn explore(
  edit search: Improver,
  layout: Layout,
  at_thermostats: Exposures,
  mix: Mix,
  left: [Int],
) {
  claim has_kept_up(search, old search)

  search.spend(work_per_mix + left.size)
  if search.is_out_of_work() or not is_promising(search, mix, left, at_thermostats) { return }

  consider(edit search, layout, mix)
  for kind, pallets in left {
    // Pallets of one kind go in from front to rear, so that no mix is tried twice.
    first_room = if mix.aboard.last() is some(last) and last.kind == kind { last.room } else { 0 }
    for room in first_room..layout.rows.size {
      if pallets > 0 and mix.free[room] > 0 and search.kinds[kind].stands(at_thermostats[room]) {
        var still_left = copy left[..kind + 1]
        still_left[kind] -= 1
        next = mix.with_pallet(Pallet { kind, room }, search.job.goods, search.kinds)
        explore(edit search, layout, at_thermostats, next, still_left)
        if search.is_out_of_work() { return }
      }
    }
  }
}

pub data ByThermostats {}

pub ByThermostats is Tactic {
  Choice = Celsius
  saves_spare_work = false

  // Returns the warmest setting in each of the goods' ranges, from warm to cold.
  fn choices(search: Improver) -> List<Celsius> {
    Set.of(search.kinds.filter_map(kind => search.job.unit.setting_in(kind.range)))
      .keys()
      .sorted()
      .reversed()
  }

  // Each room's thermostat is at this setting, or is off if that's none.
  fn try_rooms(edit self, edit search: Improver, thermostats: [Celsius?; 3], walls: [Layout]) {
    search.spend(search.kinds.size)
    pallets = search.kinds.map(kind => kind.pallets)
    var at_thermostats: Exposures = [none; 3]
    for room, thermostat in thermostats {
      at_thermostats[room] = thermostat.map(setting => Range { min: setting, max: setting })
    }

    supply = supply_of(search, pallets, at_thermostats)
    for layout in walls {
      if supply.most_pallets(layout.slots) < search.least_pallets() { continue }

      // Each zone's range ends at its thermostat, and its goods will raise the bottom.
      var load = copy layout.empty
      for room, edit zone in load.zones {
        zone.range =
          thermostats[room].map(setting => Range { min: temperature.lowest, max: setting })
      }

      explore(edit search, layout, at_thermostats, Mix { load, free: layout.slots }, pallets)
    }
  }
}
