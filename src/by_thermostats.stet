// Improves on a plan by trying every mix of produce. A compartment needs enough produce heat for
// the night and no more than the unit can remove by day, and no one order of loading ensures that.
//
// For each setting of the thermostats and position of the walls, it adds pallets one by one, from
// the hottest to the coolest. More heat never cools a compartment or saves running time, so it can
// give up on a mix when the hottest pallets to come are too cool, or the coolest are too hot.
import arrays
import ./balance { heat_per_watt }
import ./cooling { Load, running_time }
import ./draft { Supply }
import ./job { Goods, Job }
import ./layout { Layout, layouts }
import ./mix { Exposures, Kind, Mix, Pallet, kinds, loading }
import ./plan { Plan }
import ./rooms { RoomSet, all_rooms, no_rooms, only }
import ./temperature { Celsius, Degrees, Range }
import ./unit { Percent }

// The mixes can be too many to try, so the work is limited. It's counted and not timed, so that a
// job always gets the same plan. Looking at one kind of goods counts as 1.
pub const usual_work = 60_000_000  // About a second.
const work_per_mix = 50
const work_per_approval = 20_000

// What a mix has to do better than the best plan so far.
pub type Aim = more_pallets | less_time

type Mixer {
  job: Frozen<Job>,
  kinds: List<Kind>,  // From the coolest to the hottest.
  best: Plan,
  aim: Aim,
  work_left: Int,
}
  claim identical(@best.loading.job, @job)
  claim every method { identical(@job, old @job) }

fn Mixer.least_pallets(self) -> Int {
  @best.loading.pallet_count() + if @aim is :more_pallets { 1 } else { 0 }
}

fn Mixer.most_time(self) -> Percent {
  if @aim is :more_pallets { @job.unit.running_time } else { running_time(@best.duties) - 0.01 }
}

fn Mixer.supply(self, left: [Int], exposures: Exposures) -> Supply {
  var supply = Supply {}
  for index, pallets in left { supply.add(@kinds[index].rooms(exposures), pallets) }
  supply
}

type End = coolest | hottest

// Returns the heat of this many pallets, from one end of those that some of `rooms` could take.
fn Mixer.heat(
  self,
  left: [Int],
  exposures: Exposures,
  rooms: RoomSet,
  count: Int,
  end: End,
) -> Int {
  var heat = 0, wanted = count
  for step in 0..left.size {
    if wanted <= 0 { break }

    index = if end is :coolest { step } else { left.size - 1 - step }
    if @kinds[index].rooms(exposures).overlaps(rooms) {
      pallets = min(wanted, left[index])
      heat += pallets * @kinds[index].heat
      wanted -= pallets
    }
  }

  heat
}

// Returns a limit on the heat that could be added to a load within the running time that's aimed
// for, or none if it's past that already. Such heat either warms the trailer, which then gains less
// from outside, or is removed, at best by the strongest evaporator.
fn Mixer.headroom(self, load: Load) -> Int? {
  high = @job.forecast.max
  duties = load.duties(@job.unit, high) catch _ { return none }
  spare_time = @most_time() - running_time(duties)
  if spare_time < 0.0 { return none }

  // A loaded room can only rise to its thermostat, and an empty one no further than those do.
  var strongest = 0, rise: Degrees = 0.0
  for index, zone in load.zones {
    thermostat = zone.thermostat(@job.unit) else continue
    strongest = max(strongest, @job.unit.capacity(index, high, thermostat))
    rise = max(rise, thermostat - duties[index].temperature)
  }

  // Each share was rounded up, so it may hide a hundredth of a percent.
  removed = ((spare_time.units + duties.size) * strongest * heat_per_watt).ceil_div(10_000)
  removed + rise.units * load.zones.sum(zone => zone.to_outside)
}

// Returns what goods would have to stand even if each room got all the heat that it could, or none
// if that's too cold for what's aboard.
fn Mixer.mildest(self, mix: Mix, left: [Int], at_thermostats: Exposures) -> Exposures? {
  headroom = try @headroom(mix.load)
  var warmest = copy mix.load
  for room, edit zone in warmest.zones {
    zone.produce += min(headroom, @heat(left, at_thermostats, only(room), mix.free[room], :hottest))
  }

  night = warmest.network(@job.unit, @job.forecast.min).settle()
  var exposures = at_thermostats
  for room, zone in warmest.zones {
    range = zone.range else continue
    reached = night.rounded_down(room)
    if reached < range.min { return none }
    exposures[room] = Range { min: reached, max: range.max }
  }

  exposures
}

// Returns false only if no way of adding to the mix meets the aim.
fn Mixer.is_promising(self, mix: Mix, left: [Int], at_thermostats: Exposures) -> Bool {
  exposures = @mildest(mix, left, at_thermostats) else return false
  wanted = @least_pallets() - mix.aboard.size
  supply = @supply(left, exposures)
  if supply.most_pallets(mix.free) < wanted { return false }

  // Each room has to take the pallets that the others can't, and the rest have to go somewhere.
  var coolest = copy mix.load, rest = @heat(left, exposures, all_rooms, wanted, :coolest)
  for room, edit zone in coolest.zones {
    var elsewhere = mix.free
    elsewhere[room] = 0
    heat = @heat(left, exposures, only(room), wanted - supply.most_pallets(elsewhere), :coolest)
    zone.produce += heat
    rest -= heat
  }

  @headroom(coolest) is some(headroom) and rest <= headroom
}

// Keeps the mix as it stands, if it's better than the best plan.
fn Mixer.consider(edit self, layout: Layout, mix: Mix) {
  if mix.aboard.size < @least_pallets() { return }
  _ = mix.load.hold(@job.unit, @job.forecast.min) catch _ { return }

  @work_left -= work_per_approval
  found = plan.approve(loading(@job, @kinds, layout, mix.aboard.reversed())) catch _ { return }
  if running_time(found.duties) <= @most_time() { @best = found }
}

// Tries the mix, and each that adds to it. `left` has the pallets of each kind, up to the hottest
// kind that may still be added.
fn Mixer.explore(edit self, layout: Layout, at_thermostats: Exposures, mix: Mix, left: [Int]) {
  @work_left -= work_per_mix + left.size
  if @work_left < 0 or not @is_promising(mix, left, at_thermostats) { return }

  @consider(layout, mix)
  for kind, pallets in left {
    // Pallets of one kind go in from front to rear, so that no mix is tried twice.
    first_room = if mix.aboard.last() is some(last) and last.kind == kind { last.room } else { 0 }
    for room in first_room..layout.rows.size {
      if pallets > 0 and mix.free[room] > 0 and @kinds[kind].stands(at_thermostats[room]) {
        var still_left = copy left[..kind + 1]
        still_left[kind] -= 1
        @explore(
          layout,
          at_thermostats,
          mix.with_pallet(Pallet { kind, room }, @job.goods, @kinds),
          still_left,
        )
        if @work_left < 0 { return }
      }
    }
  }
}

// Each room's thermostat is at this setting, or is off if that's none.
fn Mixer.try_thermostats(edit self, thermostats: [Celsius?; 3], walls: [Layout]) {
  @work_left -= @kinds.size
  pallets = @kinds.map(kind => kind.pallets)
  at_thermostats =
    arrays.map(thermostats, each => each.map(setting => Range { min: setting, max: setting }))
  supply = @supply(pallets, at_thermostats)
  for layout in walls {
    if supply.most_pallets(layout.slots) < @least_pallets() { continue }

    // Each zone's range ends at its thermostat, and its goods will raise the bottom.
    var load = copy layout.empty
    for room, edit zone in load.zones {
      zone.range = thermostats[room].map(setting => Range { min: temperature.lowest, max: setting })
    }

    @explore(layout, at_thermostats, Mix { load, free: layout.slots }, pallets)
  }
}

// Returns the warmest setting in each of the goods' ranges, from warm to cold.
fn Mixer.settings(self) -> List<Celsius> {
  Set.of(@kinds.filter_map(kind => @job.unit.setting_in(kind.range))).keys().sorted().reversed()
}

fn Mixer.try_all(edit self) {
  job = @job
  pallets = @kinds.sum(kind => kind.pallets)
  off: List<Celsius?> = [none]
  choices = @settings().map(setting => some(setting)) + off
  for count in 1..=job.unit.evaporators.size {
    walls = layouts(job, count)
    if walls.all(layout => min(layout.slots.sum(), pallets) < @least_pallets()) { continue }

    for front in choices {
      for middle in if count > 1 { choices } else { off } {
        for rear in if count > 2 { choices } else { off } {
          @try_thermostats([front, middle, rear], walls)
          if @work_left < 0 { return }
        }
      }
    }
  }
}

// The best plan that a search found, and what it had ruled out when it stopped.
pub data Improved {
  plan: Plan,
  is_fullest: Bool,   // No plan has more pallets.
  is_quickest: Bool,  // No plan with as many needs less running time.
}

// Spends up to this much work on more pallets, and then a quarter as much on less running time.
pub fn improve(take start: Plan, work: Int) -> Improved {
  claim identical(result.plan.loading.job, old start.loading.job)

  job = start.loading.job
  var mixer = Mixer {
    job,
    kinds: kinds(job.goods),
    best: start,
    aim: :more_pallets,
    work_left: work,
  }

  mixer.try_all()
  is_fullest = mixer.work_left >= 0

  mixer.aim = :less_time
  mixer.work_left = work / 4
  mixer.try_all()
  Improved { plan: mixer.best, is_fullest, is_quickest: mixer.work_left >= 0 }
}
