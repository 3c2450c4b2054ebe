// Improves on a plan by trying every mix of produce. A compartment needs enough produce heat for
// the night and no more than the unit can remove by day, and no one order of loading ensures that.
//
// For each setting of the thermostats and position of the walls, it adds pallets one by one, from
// the hottest to the coolest. More heat never cools a compartment or saves running time, so it can
// give up on a mix when the hottest pallets to come are too cool, or the coolest are too hot.
import ./balance { heat_per_watt }
import ./cooling { Load, running_time }
import ./draft { Supply }
import ./job { Goods, Job }
import ./layout { Layout, layouts }
import ./loading { Loading, with_pallets }
import ./plan { Plan }
import ./rooms { RoomSet, all_rooms, no_rooms, only }
import ./temperature { Celsius, Degrees, Range }
import ./unit { Percent }

// The mixes can be too many to try, so the work is limited. It's counted and not timed, so that a
// job always gets the same plan. Looking at one kind of goods counts as 1.
pub const usual_work = 60_000_000  // About a second.
const work_per_mix = 50
const work_per_approval = 20_000

// Goods that differ only in name. `heat` is one pallet's, in a zone's units, and `lines` has
// their positions in the job.
pub data Kind { range: Range, heat: Int, lines: List<Size> }

pub data Pallet { kind: Size, room: Size }

// A trailer that's partly loaded. Each zone's range ends at the thermostat that's being tried.
data Mix {
  load: Load,
  free: [Int; 3],
  aboard: List<Pallet>,
  left: List<Int>,  // The pallets of each kind, up to the hottest kind that may still be added.
}

// For each room, what goods must stand to go there. It's none if the room stays empty.
pub type Climates = [Range?; 3]

fn Kind.stands(self, climate: Range?) -> Bool {
  climate is some(range) and @range.min <= range.min and range.max <= @range.max
}

// Returns the rooms that this kind can go in.
pub fn Kind.rooms(self, climates: Climates) -> RoomSet {
  var rooms = no_rooms
  for room, climate in climates {
    if @stands(climate) { rooms.add(room) }
  }

  rooms
}

// What a mix has to do better than the best plan so far.
pub type Aim = more_pallets | less_time

type Mixer {
  job: Frozen<Job>,
  kinds: List<Kind>,  // From the coolest to the hottest.
  best: Plan,
  aim: Aim,
  work_left: Int,
}
  claim identical(@best.loading.job, @job)
  claim every method { identical(@job, old @job) }

fn Mixer.least_pallets(self) -> Int {
  @best.loading.pallet_count() + if @aim is :more_pallets { 1 } else { 0 }
}

fn Mixer.most_time(self) -> Percent {
  if @aim is :more_pallets { @job.unit.running_time } else { running_time(@best.duties) - 0.01 }
}

fn Mixer.supply(self, left: [Int], climates: Climates) -> Supply {
  var supply = Supply {}
  for index, pallets in left { supply.add(@kinds[index].rooms(climates), pallets) }
  supply
}

type End = coolest | hottest

// Returns the heat of this many pallets, from one end of those that some of `rooms` could take.
fn Mixer.heat(self, mix: Mix, climates: Climates, rooms: RoomSet, count: Int, end: End) -> Int {
  var heat = 0, wanted = count
  for step in 0..mix.left.size {
    if wanted <= 0 { break }

    index = if end is :coolest { step } else { mix.left.size - 1 - step }
    if @kinds[index].rooms(climates).overlaps(rooms) {
      pallets = min(wanted, mix.left[index])
      heat += pallets * @kinds[index].heat
      wanted -= pallets
    }
  }

  heat
}

// Returns a limit on the heat that could be added to a load within the running time that's aimed
// for, or none if it's past that already. Such heat either warms the trailer, which then gains less
// from outside, or is removed, at best by the strongest evaporator.
fn Mixer.headroom(self, load: Load) -> Int? {
  high = @job.forecast.max
  duties = load.duties(@job.unit, high) catch _ { return none }
  spare_time = @most_time() - running_time(duties)
  if spare_time < 0.0 { return none }

  // A loaded room can only rise to its thermostat, and an empty one no further than those do.
  var strongest = 0, rise: Degrees = 0.0
  for index, zone in load.zones {
    thermostat = zone.thermostat(@job.unit) else continue
    strongest = max(strongest, @job.unit.capacity(index, high, thermostat))
    rise = max(rise, thermostat - duties[index].temperature)
  }

  // Each share was rounded up, so it may hide a hundredth of a percent.
  removed = ((spare_time.units + duties.size) * strongest * heat_per_watt).ceil_div(10_000)
  removed + rise.units * load.zones.sum(zone => zone.to_outside)
}

// Returns what goods would have to stand even if each room got all the heat that it could, or none
// if that's too cold for what's aboard.
fn Mixer.mildest(self, mix: Mix, settings: Climates) -> Climates? {
  headroom = try @headroom(mix.load)
  var warmest = copy mix.load
  for room, edit zone in warmest.zones {
    zone.produce += min(headroom, @heat(mix, settings, only(room), mix.free[room], :hottest))
  }

  night = warmest.network(@job.unit, @job.forecast.min).settle()
  var climates = settings
  for room, zone in warmest.zones {
    range = zone.range else continue
    reached = night.rounded_down(room)
    if reached < range.min { return none }
    climates[room] = Range { min: reached, max: range.max }
  }

  climates
}

// Returns false only if no way of adding to the mix meets the aim.
fn Mixer.is_promising(self, mix: Mix, settings: Climates) -> Bool {
  climates = @mildest(mix, settings) else return false
  wanted = @least_pallets() - mix.aboard.size
  supply = @supply(mix.left, climates)
  if supply.most_pallets(mix.free) < wanted { return false }

  // Each room has to take the pallets that the others can't, and the rest have to go somewhere.
  var coolest = copy mix.load, rest = @heat(mix, climates, all_rooms, wanted, :coolest)
  for room, edit zone in coolest.zones {
    var elsewhere = mix.free
    elsewhere[room] = 0
    heat = @heat(mix, climates, only(room), wanted - supply.most_pallets(elsewhere), :coolest)
    zone.produce += heat
    rest -= heat
  }

  @headroom(coolest) is some(headroom) and rest <= headroom
}

// Each pallet comes from the first line of its kind that has any left.
pub fn loading(job: Frozen<Job>, kinds: [Kind], layout: Layout, pallets: [Pallet]) -> Loading {
  claim identical(result.job, job)

  var loaded = Loading(job, layout.rows)
  for pallet in pallets {
    line = kinds[pallet.kind].lines.first_where(each => loaded.left_behind[each] > 0)
      else panic("a mix keeps to the job's pallets")
    loaded.put(line, pallet.room) catch _ { panic("a mix keeps to its slots and ranges") }
  }

  loaded
}

// Keeps the mix as it stands, if it's better than the best plan.
fn Mixer.consider(edit self, layout: Layout, mix: Mix) {
  if mix.aboard.size < @least_pallets() { return }
  _ = mix.load.hold(@job.unit, @job.forecast.min) catch _ { return }

  @work_left -= work_per_approval
  found = plan.approve(loading(@job, @kinds, layout, mix.aboard.reversed())) catch _ { return }
  if running_time(found.duties) <= @most_time() { @best = found }
}

fn Mixer.with_pallet(self, mix: Mix, pallet: Pallet) -> Mix {
  var next = Mix { ..mix, aboard: mix.aboard + [pallet], left: mix.left[..pallet.kind + 1] }
  edit zone = next.load.zones[pallet.room]
  zone = with_pallets(zone, @job.goods[@kinds[pallet.kind].lines[0]], 1)
    else panic("a room's goods share its thermostat")
  next.free[pallet.room] -= 1
  next.left[pallet.kind] -= 1
  next
}

// Tries the mix, and each that adds to it.
fn Mixer.explore(edit self, layout: Layout, settings: Climates, mix: Mix) {
  @work_left -= work_per_mix + mix.left.size
  if @work_left < 0 or not @is_promising(mix, settings) { return }

  @consider(layout, mix)
  for kind, pallets in mix.left {
    // Pallets of one kind go in from front to rear, so that no mix is tried twice.
    first_room = if mix.aboard.last() is some(last) and last.kind == kind { last.room } else { 0 }
    for room in first_room..layout.rows.size {
      if pallets > 0 and mix.free[room] > 0 and @kinds[kind].stands(settings[room]) {
        @explore(layout, settings, @with_pallet(mix, Pallet { kind, room }))
        if @work_left < 0 { return }
      }
    }
  }
}

fn Mixer.try_settings(edit self, settings: Climates, walls: [Layout], pallets: [Int]) {
  @work_left -= pallets.size
  supply = @supply(pallets, settings)
  for layout in walls {
    if supply.most_pallets(layout.slots) < @least_pallets() { continue }

    var load = copy layout.empty
    for room, edit zone in load.zones {
      zone.range = settings[room].map(setting => Range { ..setting, min: temperature.lowest })
    }

    @explore(layout, settings, Mix { load, free: layout.slots, aboard: [], left: copy pallets })
  }
}

// Returns each way to set a room's thermostat: to the warmest setting in some goods' range, or off.
fn Mixer.thermostats(self) -> List<Range?> {
  settings = @kinds.filter_map(kind => @job.unit.setting_in(kind.range))
  warmest_first = Set.of(settings).keys().sorted().reversed()
  warmest_first.map(setting => some(Range { min: setting, max: setting })) + [none]
}

fn Mixer.try_all(edit self) {
  job = @job
  pallets = @kinds.map(kind => kind.lines.sum(line => job.goods[line].pallets))
  choices = @thermostats()
  off: List<Range?> = [none]
  for count in 1..=job.unit.evaporators.size {
    walls = layouts(job, count)
    if walls.all(layout => min(layout.slots.sum(), pallets.sum()) < @least_pallets()) { continue }

    for front in choices {
      for middle in if count > 1 { choices } else { off } {
        for rear in if count > 2 { choices } else { off } {
          @try_settings([front, middle, rear], walls, pallets)
          if @work_left < 0 { return }
        }
      }
    }
  }
}

pub fn kinds(manifest: [Goods]) -> List<Kind> {
  List
    .filled_by(manifest.size, line => Size(line))
    .filter(line => manifest[line].pallets > 0)
    .group_by(line => (manifest[line].range, manifest[line].pallet_heat()))
    .map(((range, heat), lines) => Kind { range, heat, lines })
    .sorted_by(kind => kind.heat)
}

// The best plan that a search found, and what it had ruled out when it stopped.
pub data Improved {
  plan: Plan,
  is_fullest: Bool,   // No plan has more pallets.
  is_quickest: Bool,  // No plan with as many needs less running time.
}

// Spends up to this much work on more pallets, and then a quarter as much on less running time.
pub fn improve(take start: Plan, work: Int) -> Improved {
  claim identical(result.plan.loading.job, old start.loading.job)

  job = start.loading.job
  var mixer = Mixer {
    job,
    kinds: kinds(job.goods),
    best: start,
    aim: :more_pallets,
    work_left: work,
  }

  mixer.try_all()
  is_fullest = mixer.work_left >= 0

  mixer.aim = :less_time
  mixer.work_left = work / 4
  mixer.try_all()
  Improved { plan: mixer.best, is_fullest, is_quickest: mixer.work_left >= 0 }
}
