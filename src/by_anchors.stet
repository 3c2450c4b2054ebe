// The first search, which is quick and always runs to its end. With no produce and no heater it
// finds a best plan, and otherwise a good one for the other searches to improve on.
//
// It tries every number of compartments, every order of the goods' ranges in them and every
// position of the walls. Each of those is filled, and then trimmed until the unit can hold it. The
// goods whose range sets a room's thermostat are that room's anchor.
import ./cooling { Load, Zone, running_time }
import ./draft { Draft, Room, Supply }
import ./job { Goods, Job }
import ./layout { Layout, layouts }
import ./loading { Loading, with_pallets }
import ./plan { Plan }
import ./temperature { Celsius, Range }
import ./unit { Percent }

fn positions(count: Size) -> List<Size> { List.filled_by(count, index => Size(index)) }

// Calls `visit` with each way to give the remaining compartments an anchor, or leave them empty.
// Of the goods that have the same range, only the first with a pallet to spare is tried.
fn each_anchoring(
  manifest: [Goods],
  order: [Size],
  count: Int,
  chosen: [Size?],
  visit: fn([Size?]),
) {
  if chosen.size == count { return visit(chosen) }

  var seen = Set<Range>()
  for index in order {
    goods = manifest[index]
    if chosen.count(anchor => anchor == index) < goods.pallets and not seen.has(goods.range) {
      seen.add(goods.range)
      each_anchoring(manifest, order, count, chosen + [some(index)], visit)
    }
  }

  each_anchoring(manifest, order, count, chosen + [none], visit)
}

// Rooms that have slots for this many pallets, whose anchors alone need this running time.
data Candidate { layout: Layout, rooms: List<Room>, pallets: Int, time: Percent }

type Search {
  job: Frozen<Job>,
  coolest_first: List<Size>,  // The goods, by their produce heat.
  best: Plan,
  largest: Candidate? = none,  // Whether or not the unit can hold it.
  most_pallets: Int = 0,       // The slots and the ranges allow no more.
}
  claim identical(@best.loading.job, @job)
  claim every method { identical(@job, old @job) }

fn Search.add_pallets(self, edit zone: Zone, goods: Size, count: Size) {
  zone =
    with_pallets(zone, @job.goods[goods], count) else panic("a room's goods share its thermostat")
}

fn Search.load(self, layout: Layout, draft: Draft) -> Load {
  var load = copy layout.empty
  for index, edit zone in load.zones {
    for goods, counts in draft.counts {
      if counts[index] > 0 { @add_pallets(edit zone, goods, counts[index]) }
    }
  }

  load
}

fn Search.loading(self, layout: Layout, draft: Draft) -> Loading {
  claim identical(result.job, @job)

  var loading = Loading(@job, layout.rows)
  for goods, counts in draft.counts {
    for room, count in counts {
      for _ in 0..count {
        loading.put(goods, room) catch _ { panic("a draft keeps to its slots and ranges") }
      }
    }
  }

  loading
}

// Takes out the pallet that gives off the most heat. Returns false if that wouldn't help.
fn Search.remove_hottest(self, edit draft: Draft) -> Bool {
  for goods in reverse @coolest_first {
    if @job.goods[goods].heat == 0.0 { break }
    for room in 0..draft.rooms.size {
      if draft.can_remove(goods, room) {
        draft.remove(goods, room)
        return true
      }
    }
  }

  false
}

// Takes out pallets until the unit can keep up, and keeps the draft if it beats the best so far.
// It fails if a room is overchilled or the unit can't keep up at the forecast's low.
fn Search.trim(edit self, layout: Layout, take draft: Draft) {
  while @best.is_beaten_by(draft.pallet_count(), 0.0) {
    load = @load(layout, draft)
    duties = load.duties(@job.unit, @job.forecast.max) catch _ {
      if @remove_hottest(edit draft) { continue }
      return
    }

    if not @best.is_beaten_by(draft.pallet_count(), running_time(duties)) { return }

    // This is much quicker than approval, and is where most drafts fail.
    low_duties = plan.check_weather(load, @job.unit, @job.forecast.min)
    time = plan.ranked_time(@job.unit, running_time(duties), () => running_time(low_duties))
    if @best.is_beaten_by(draft.pallet_count(), time) {
      @best = plan.approve(@loading(layout, draft)) catch _ { return }
    }

    return
  }
}

fn Search.filled(self, rooms: [Room], order: [Size]) -> Draft {
  warmest_first = positions(rooms.size).sorted_by(index => -rooms[index].temperatures.max)
  var draft = Draft(rooms, @job.goods.size)
  draft.fill(@job.goods, order, warmest_first)
  draft
}

// When a room is overchilled, fills it again with only the goods that can stand that.
fn Search.try_rooms(edit self, layout: Layout, take rooms: List<Room>, order: [Size]) {
  loop {
    @trim(layout, @filled(rooms, order)) catch obstacle {
      :weather(:overchilled(index, reached), _) = obstacle else return
      edit room = rooms[index]
      room.temperatures.min = reached
      if room.admits(@job.goods[room.anchor else panic("an empty room is never too cold")]) {
        continue
      }
    }

    return
  }
}

// Returns a room that has no slots yet.
fn Search.room(self, anchor: Size?) -> Room {
  thermostat = if anchor is some(goods) { @job.goods[goods].range.max } else { temperature.highest }
  Room { slots: 0, anchor, temperatures: Range { min: thermostat, max: thermostat } }
}

// Returns the running time that a load needs, though the unit may have less. It fails if no running
// time would be enough.
fn Search.time_needed(self, load: Load, outside: Celsius) -> Percent {
  duties = load.duties(@job.unit, outside) catch :overloaded(time) { return time }
  running_time(duties)
}

// Returns the running time that the anchors need by themselves. With no heater, more pallets can
// only add to it. With one it's a guess, since produce spares a heater.
fn Search.anchors_time(self, layout: Layout, rooms: [Room]) -> Percent {
  var load = copy layout.empty
  for index, room in rooms {
    if room.anchor is some(goods) { @add_pallets(edit load.zones[index], goods, 1) }
  }

  at_high = @time_needed(load, @job.forecast.max)
  plan.ranked_time(@job.unit, at_high, () => @time_needed(load, @job.forecast.min))
}

// Most positions of the walls are ruled out before they're filled.
fn Search.try_anchors(edit self, anchors: [Size?], walls: [Layout], order: [Size]) {
  var rooms = anchors.map(anchor => @room(anchor))
  supply = Supply(@job.goods, rooms)
  for layout in walls {
    for index, edit room in rooms { room.slots = layout.slots[index] }

    pallets = supply.most_pallets(layout.slots)
    if not @best.is_beaten_by(pallets, 0.0) { continue }

    @most_pallets = max(@most_pallets, pallets)
    time = @anchors_time(layout, rooms) catch _ { continue }
    if @largest is not some(known) or (-pallets, time) < (-known.pallets, known.time) {
      @largest = Candidate { layout, rooms, pallets, time }
    }

    if time <= @job.unit.running_time and @best.is_beaten_by(pallets, time) {
      @try_rooms(layout, rooms, order)
    }
  }
}

// Where not all goods fit, those that come earlier in `order` are loaded.
fn Search.try_all(edit self, order: [Size]) {
  job = @job
  for count in 1..=job.unit.evaporators.size {
    walls = layouts(job, count)
    each_anchoring(job.goods, order, count, [], anchors => @try_anchors(anchors, walls, order))
  }
}

pub type Anchored {
  pub readonly job: Frozen<Job>,
  pub readonly best: Plan,
  pub readonly most_pallets: Int,  // The slots and the ranges allow no more.

  // The loading with the most pallets that was tried, whether or not the unit can hold it.
  pub readonly largest: Loading?,
}
  claim identical(@best.loading.job, @job)
  claim if @largest is some(loading) { identical(loading.job, @job) }

// Tries each anchoring, with each order of loading.
pub fn run(job: Frozen<Job>) -> Anchored {
  claim identical(result.job, job)

  empty = plan.approve(Loading(job, [job.trailer.rows(1)])) catch _ {
    panic("an empty trailer needs no cooling")
  }

  coolest_first = positions(job.goods.size).sorted_by(index => job.goods[index].heat)
  var search = Search { job, coolest_first, best: empty }

  // Cool goods spare the unit, but it may take hot ones to keep a compartment from overchilling.
  search.try_all(coolest_first)
  if job.has_produce() {
    search.try_all(coolest_first.sorted_by(index => -job.goods[index].heat))
  }

  largest = search.largest.map(candidate => {
    search.loading(candidate.layout, search.filled(candidate.rooms, coolest_first))
  })

  Anchored { job, best: search.best, most_pallets: search.most_pallets, largest }
}
