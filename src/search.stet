// Looks for the plan that loads the most pallets, and among those needs the least running time.
//
// It tries every number of compartments, every order of the goods' ranges in them and every
// position of the walls. Each of those is filled, and then trimmed until the unit can hold it.
// With produce heat that's only a good start, which by_thermostats then improves on.
// by_safe_ranges does if there's a heater, or if the mixes are too many.
import ./cooling { Load, Zone, running_time }
import ./draft { Draft, Room, Supply }
import ./by_safe_ranges
import ./job { Goods, Job }
import ./layout { Layout, layouts }
import ./leftovers { Outcome }
import ./loading { Loading, with_pallets }
import ./by_thermostats
import ./improver { Aim, Improved }
import ./obstacle { Obstacle }
import ./plan { Plan }
import ./temperature { Celsius, Range }
import ./unit { Percent }

fn positions(count: Size) -> List<Size> { List.filled_by(count, index => Size(index)) }

// Calls `visit` with each way to give the remaining compartments an anchor, or leave them empty.
// Of the goods that have the same range, only the first with a pallet to spare is tried.
fn each_anchoring(
  manifest: [Goods],
  order: [Size],
  count: Int,
  chosen: [Size?],
  visit: fn([Size?]),
) {
  if chosen.size == count { return visit(chosen) }

  var seen = Set<Range>()
  for index in order {
    goods = manifest[index]
    if chosen.count(anchor => anchor == index) < goods.pallets and not seen.has(goods.range) {
      seen.add(goods.range)
      each_anchoring(manifest, order, count, chosen + [some(index)], visit)
    }
  }

  each_anchoring(manifest, order, count, chosen + [none], visit)
}

// Rooms that have slots for this many pallets, whose anchors alone need this running time.
data Candidate { layout: Layout, rooms: List<Room>, pallets: Int, time: Percent }

type Search {
  job: Frozen<Job>,
  coolest_first: List<Size>,  // The goods, by their produce heat.
  best: Plan,
  fullest: Candidate? = none,  // Whether or not the unit can hold it.
  most_pallets: Int = 0,       // The slots and the ranges allow no more.
}
  claim identical(@best.loading.job, @job)
  claim every method { identical(@job, old @job) }

fn Search.would_improve(self, pallets: Int, time: Percent) -> Bool {
  (-pallets, time) < (-@best.loading.pallet_count(), @best.time)
}

fn Search.add_pallets(self, edit zone: Zone, goods: Size, count: Size) {
  zone =
    with_pallets(zone, @job.goods[goods], count) else panic("a room's goods share its thermostat")
}

fn Search.load(self, layout: Layout, draft: Draft) -> Load {
  var load = copy layout.empty
  for index, edit zone in load.zones {
    for goods, counts in draft.counts {
      if counts[index] > 0 { @add_pallets(edit zone, goods, counts[index]) }
    }
  }

  load
}

fn Search.loading(self, layout: Layout, draft: Draft) -> Loading {
  claim identical(result.job, @job)

  var loading = Loading(@job, layout.rows)
  for goods, counts in draft.counts {
    for room, count in counts {
      for _ in 0..count {
        loading.put(goods, room) catch _ { panic("a draft keeps to its slots and ranges") }
      }
    }
  }

  loading
}

// Takes out the pallet that gives off the most heat. Returns false if that wouldn't help.
fn Search.remove_hottest(self, edit draft: Draft) -> Bool {
  for goods in reverse @coolest_first {
    if @job.goods[goods].heat == 0.0 { break }
    for room in 0..draft.rooms.size {
      if draft.can_remove(goods, room) {
        draft.remove(goods, room)
        return true
      }
    }
  }

  false
}

// Takes out pallets until the unit can keep up, and keeps the draft if it beats the best so far.
// It fails if a room is overchilled or the unit can't keep up at the forecast's low.
fn Search.trim(edit self, layout: Layout, take draft: Draft) {
  while @would_improve(draft.pallet_count(), 0.0) {
    load = @load(layout, draft)
    duties = load.duties(@job.unit, @job.forecast.max) catch _ {
      if @remove_hottest(edit draft) { continue }
      return
    }

    if not @would_improve(draft.pallet_count(), running_time(duties)) { return }

    // This is much quicker than approval, and is where most drafts fail.
    low_duties = plan.check_weather(load, @job.unit, @job.forecast.min)
    time = plan.ranked_time(@job.unit, running_time(duties), running_time(low_duties))
    if @would_improve(draft.pallet_count(), time) {
      @best = plan.approve(@loading(layout, draft)) catch _ { return }
    }

    return
  }
}

fn Search.filled(self, rooms: [Room], order: [Size]) -> Draft {
  warmest_first = positions(rooms.size).sorted_by(index => -rooms[index].temperatures.max)
  var draft = Draft(rooms, @job.goods.size)
  draft.fill(@job.goods, order, warmest_first)
  draft
}

// When a room is overchilled, fills it again with only the goods that can stand that.
fn Search.try_rooms(edit self, layout: Layout, take rooms: List<Room>, order: [Size]) {
  loop {
    @trim(layout, @filled(rooms, order)) catch obstacle {
      :weather(:overchilled(index, reached), _) = obstacle else return
      edit room = rooms[index]
      room.temperatures.min = reached
      if room.admits(@job.goods[room.anchor else panic("an empty room is never too cold")]) {
        continue
      }
    }

    return
  }
}

// Returns a room that has no slots yet.
fn Search.room(self, anchor: Size?) -> Room {
  thermostat = if anchor is some(goods) { @job.goods[goods].range.max } else { temperature.highest }
  Room { slots: 0, anchor, temperatures: Range { min: thermostat, max: thermostat } }
}

// Returns the running time that a load needs, though the unit may have less. It's none if no
// running time would be enough.
fn Search.time_needed(self, load: Load, outside: Celsius) -> Percent? {
  duties = load.duties(@job.unit, outside) catch trouble {
    return if trouble is :overloaded(time) { time } else { none }
  }

  running_time(duties)
}

// Returns the running time that the anchors need by themselves. With no heater, more pallets can
// only add to it. With one it's a guess, since produce spares a heater.
fn Search.anchors_time(self, layout: Layout, rooms: [Room]) -> Percent? {
  var load = copy layout.empty
  for index, room in rooms {
    if room.anchor is some(goods) { @add_pallets(edit load.zones[index], goods, 1) }
  }

  at_high = try @time_needed(load, @job.forecast.max)
  if @job.unit.can_heat() {
    max(at_high, try @time_needed(load, @job.forecast.min))
  } else {
    at_high
  }
}

// Most positions of the walls are ruled out before they're filled.
fn Search.try_anchors(edit self, anchors: [Size?], walls: [Layout], order: [Size]) {
  var rooms = anchors.map(anchor => @room(anchor))
  supply = Supply(@job.goods, rooms)
  for layout in walls {
    for index, edit room in rooms { room.slots = layout.slots[index] }

    pallets = supply.most_pallets(layout.slots)
    if not @would_improve(pallets, 0.0) { continue }

    @most_pallets = max(@most_pallets, pallets)
    time = @anchors_time(layout, rooms) else continue
    if @fullest is not some(known) or (-pallets, time) < (-known.pallets, known.time) {
      @fullest = Candidate { layout, rooms, pallets, time }
    }

    if time <= @job.unit.running_time and @would_improve(pallets, time) {
      @try_rooms(layout, rooms, order)
    }
  }
}

// Where not all goods fit, those that come earlier in `order` are loaded.
fn Search.try_all(edit self, order: [Size]) {
  job = @job
  for count in 1..=job.unit.evaporators.size {
    walls = layouts(job, count)
    each_anchoring(job.goods, order, count, [], anchors => @try_anchors(anchors, walls, order))
  }
}

// A loading with more pallets than the best plan, and why the unit can't hold it.
pub data Rejected { loading: Loading, obstacle: Obstacle }

spec fn is_rightly_rejected(rejected: Rejected, job: Frozen<Job>, more_than: Int) -> Bool {
  identical(rejected.loading.job, job)
    and rejected.loading.pallet_count() > more_than
    and plan.approve(rejected.loading) fails obstacle
    and obstacle == rejected.obstacle
}

fn Search.rejected(self, more_than: Int) -> Rejected? {
  claim if result is some(rejected) { is_rightly_rejected(rejected, @job, more_than) }

  fullest = try @fullest
  loading = @loading(fullest.layout, @filled(fullest.rooms, @coolest_first))
  if loading.pallet_count() <= more_than { return none }

  _ = plan.approve(loading) catch obstacle { return Rejected { loading, obstacle } }
  none
}

// `doubt` is what another plan may do better, if the search stopped before it ruled that out.
pub data Found { outcome: Outcome, rejected: Rejected?, doubt: Aim? }

pub fn Found.pallet_count(self) -> Int { @outcome.plan.loading.pallet_count() }

// Tries each anchoring, with each order of loading.
fn Search.new(job: Frozen<Job>) -> Search {
  claim identical(result.job, job)

  empty = plan.approve(Loading(job, [job.trailer.rows(1)])) catch _ {
    panic("an empty trailer needs no cooling")
  }

  coolest_first = positions(job.goods.size).sorted_by(index => job.goods[index].heat)
  var search = Search { job, coolest_first, best: empty }

  // Cool goods spare the unit, but it may take hot ones to keep a compartment from overchilling.
  search.try_all(coolest_first)
  if job.has_produce() {
    search.try_all(coolest_first.sorted_by(index => -job.goods[index].heat))
  }

  search
}

// The plan is for this job and is topped up, and any loading that's rejected is fuller and fails.
spec fn is_finished(found: Found, job: Frozen<Job>) -> Bool {
  identical(found.outcome.plan.loading.job, job)
    and leftovers.is_topped_up(found.outcome)
    and if found.rejected is some(rejected) {
      is_rightly_rejected(rejected, job, more_than: found.pallet_count())
    }
}

// Topping up may have added pallets since the search stopped, and what it had ruled out for fewer
// pallets says nothing about the running time of these.
fn Search.doubt(self, improved: Improved, topped_up: Plan) -> Aim? {
  loaded = topped_up.loading.pallet_count()
  if not improved.is_fullest and loaded < @most_pallets { return :more_pallets }

  is_quickest = improved.is_quickest and loaded == improved.plan.loading.pallet_count()
  if is_quickest or topped_up.time == 0.0 { none } else { :less_time }
}

fn Search.finish(self, improved: Improved) -> Found {
  proved require identical(improved.plan.loading.job, @job)
  claim is_finished(result, @job)
  claim result.pallet_count() >= improved.plan.loading.pallet_count()

  outcome = leftovers.top_up(improved.plan)
  loaded = outcome.plan.loading.pallet_count()
  Found { outcome, rejected: @rejected(more_than: loaded), doubt: @doubt(improved, outcome.plan) }
}

// With no heater and no produce, trying each anchoring has already found a best plan.
fn Search.try_mixes(self, work: Int) -> Found {
  claim is_finished(result, @job)

  @finish(
    if @job.has_produce() {
      by_thermostats.improve(leftovers.top_up(@best).plan, @most_pallets, work)
    } else {
      Improved { plan: @best, is_fullest: true, is_quickest: true }
    }
  )
}

// Goes on looking for more pallets, if the mixes left that in doubt.
fn Search.fill_up(self, mixed: Found, work: Int) -> Found {
  proved require is_finished(mixed, @job)
  claim is_finished(result, @job)
  claim result.pallet_count() >= mixed.pallet_count()

  if mixed.doubt is not some(:more_pallets) { return mixed }
  @finish(by_safe_ranges.improve(mixed.outcome.plan, @most_pallets, work))
}

// Takes a plan that's known to be the fullest, and looks for one that needs less running time.
fn Search.save_time(self, fullest: Found, work: Int) -> Found {
  proved require is_finished(fullest, @job)
  claim is_finished(result, @job) and result.pallet_count() == fullest.pallet_count()

  found = @finish(by_safe_ranges.improve(fullest.outcome.plan, fullest.pallet_count(), work))
  if found.pallet_count() > fullest.pallet_count() { panic("more pallets were ruled out") }
  found
}

// Mixes are the quicker to try for many different ranges, and safe ranges for many pallets of a
// few.
fn run_unheated(job: Frozen<Job>, work: Int) -> Found {
  claim is_finished(result, job)
  claim result.pallet_count()
    == Search(job).fill_up(Search(job).try_mixes(work), work).pallet_count()

  search = Search(job)
  mixed = search.try_mixes(work)
  fullest = search.fill_up(mixed, work)
  if mixed.doubt is some(:less_time) { search.save_time(fullest, work) } else { fullest }
}

// Takes what was found for the job without its heaters, and returns the same loading with them.
fn with_heaters_idle(unheated: Found, job: Frozen<Job>) -> Plan {
  claim identical(result.loading.job, job)
  claim result.loading.pallet_count() == unheated.pallet_count()

  plan.approve(unheated.outcome.plan.loading.for_job(job)) catch _ {
    panic("heaters stay off in a load that holds without them")
  }
}

// Any search may stop early, so the plans for no heaters are the ones to beat. The one by safe
// ranges is only a last resort, so that it doesn't win a tie with a plan that uses the heaters.
fn run_heated(job: Frozen<Job>, work: Int) -> Found {
  claim is_finished(result, job)
  claim if run_unheated(Frozen.of(job.without_heaters()), work) returns without_them {
    result.pallet_count() >= without_them.pallet_count()
  }

  unheated = Search(Frozen.of(job.without_heaters()))
  mixed = unheated.try_mixes(work)
  fallback = with_heaters_idle(mixed, job)
  var search = Search(job)
  if search.would_improve(fallback.loading.pallet_count(), fallback.time) { search.best = fallback }
  found = search.finish(by_safe_ranges.improve(search.best, search.most_pallets, work))

  fullest = unheated.fill_up(mixed, work)
  if found.pallet_count() >= fullest.pallet_count() { return found }
  search.finish(Improved {
    plan: with_heaters_idle(fullest, job),
    is_fullest: false,
    is_quickest: false,
  })
}

pub fn run(job: Frozen<Job>, work: Int = improver.usual_work) -> Found {
  claim is_finished(result, job)
  claim if job.unit.can_heat() {
    if run_unheated(Frozen.of(job.without_heaters()), work) returns without_them {
      result.pallet_count() >= without_them.pallet_count()
    }
  } else {
    result.pallet_count() == run_unheated(job, work).pallet_count()
  }

  if job.unit.can_heat() { run_heated(job, work) } else { run_unheated(job, work) }
}

pub proof fn heaters_never_cost_a_pallet(job: Frozen<Job>, work: Int) {
  require job.unit.can_heat()
  claim if run(job, work) returns with_them {
    if run(Frozen.of(job.without_heaters()), work) returns without_them {
      with_them.pallet_count() >= without_them.pallet_count()
    }
  }
}
