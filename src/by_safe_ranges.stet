// Improves on a plan, with or without heaters, by trying every loading that could beat it.
//
// Here both ends of a safe range matter, and produce heat can save running time as well as cost it.
// So for each safe range of each room and each position of the walls, it picks a kind of goods and
// a room, and either puts one more pallet there or bars the rest. It gives up on a mix as soon as
// the pallets to come can't meet its budget of produce heat.
import ./budget { Budget, Lot }
import ./cooling { Load, running_time }
import ./draft { Supply }
import ./job { Job }
import ./layout { Layout, layouts }
import ./by_thermostats { Aim, Improved }
import ./mix { Kind, Mix, Pallet, kinds, loading }
import ./plan { Plan }
import ./temperature { Celsius, Range }
import ./unit { Percent }

// These are in the units of by_thermostats.usual_work.
const work_per_glance = 3
const work_per_weather = 20
const work_per_approval = 20_000

// What may still be added to a mix.
data Rest {
  lots: List<Lot>,  // What's left of each kind.
  budget: Budget = Budget {},
}

type Explorer {
  job: Frozen<Job>,
  kinds: List<Kind>,  // From the coolest to the hottest.
  most_pallets: Int,  // The slots and the ranges allow no more.
  best: Plan,
  aim: Aim,
  work_left: Int,
  dips: List<Celsius> = [],  // Weather between the low and the high in which some mix has failed.
}
  claim identical(@best.loading.job, @job)
  claim every method { identical(@job, old @job) }
  claim every method {
    @best.loading.pallet_count() >= old @best.loading.pallet_count()
  }

fn Explorer.least_pallets(self) -> Int {
  @best.loading.pallet_count() + if @aim is :more_pallets { 1 } else { 0 }
}

fn Explorer.is_done(self) -> Bool { @work_left < 0 or @least_pallets() > @most_pallets }

// Returns the running time that a plan may need at one end of the forecast. With no heater, plans
// are only compared at the high. With one, a tie goes to the plan with fewer compartments.
fn Explorer.most_time(self, compartments: Int, outside: Celsius) -> Percent {
  can_heat = @job.unit.can_heat()
  is_compared = @aim is :less_time and (can_heat or outside == @job.forecast.max)
  if not is_compared { return @job.unit.running_time }

  wins_a_tie = can_heat and compartments < @best.loading.compartments.size
  if wins_a_tie { @best.time } else { @best.time - 0.01 }
}

// Fails only if no way of adding to the mix gives it the goal's ranges and meets the aim.
fn Explorer.narrow(edit self, goal: Load, mix: Mix, edit rest: Rest) {
  var aboard = [0; 3]
  for room, zone in mix.load.zones { aboard[room] = zone.produce }

  @work_left -= rest.lots.size * 2
  rest.budget.fit_pallets(aboard, rest.lots, mix.free, @least_pallets() - mix.aboard.size)
  for outside in [@job.forecast.min, @job.forecast.max] {
    @work_left -= work_per_weather
    rest.budget.fit_weather(goal, @job.unit, outside, @most_time(goal.zones.size, outside))
  }

  for outside in @dips {
    @work_left -= work_per_weather
    rest.budget.fit_weather(goal, @job.unit, outside, @job.unit.running_time)
  }
}

// Keeps the mix as it stands, if it's better than the best plan.
fn Explorer.consider(edit self, layout: Layout, mix: Mix) {
  if mix.aboard.size < @least_pallets() { return }

  @work_left -= work_per_weather
  for outside in [@job.forecast.min, @job.forecast.max] {
    duties = mix.load.hold(@job.unit, outside) catch _ { return }
    if running_time(duties) > @most_time(layout.rows.size, outside) { return }
  }

  for outside in @dips {
    if not plan.holds(mix.load, @job.unit, outside) { return }
  }

  @work_left -= work_per_approval
  in_order = mix.aboard.sorted_by(pallet => @kinds[pallet.kind].lines[0])
  found = plan.approve(loading(@job, @kinds, layout, in_order)) catch obstacle {
    if obstacle is :weather(_, outside) { @dips.push(outside) }
    return
  }

  if found.loading.pallet_count() >= @least_pallets() { @best = found }
}

fn can_add(mix: Mix, lots: [Lot], pallet: Pallet) -> Bool {
  lot = lots[pallet.kind]
  lot.pallets > 0 and mix.free[pallet.room] > 0 and lot.rooms.has(pallet.room)
}

// Each room first needs goods that give it both ends of its range. After that the hottest go first,
// since they tell the most about the budget. It's none if the mix is at a dead end.
fn Explorer.next_pallet(self, goal: Load, mix: Mix, lots: [Lot]) -> Pallet? {
  for room, zone in goal.zones {
    range = zone.range else continue
    so_far = mix.load.zones[room].range
    if so_far == range { continue }

    for kind, each in reverse @kinds {
      has_end = if so_far?.max != range.max {
        each.range.max == range.max
      } else {
        each.range.min == range.min
      }

      if has_end and can_add(mix, lots, Pallet { kind, room }) { return Pallet { kind, room } }
    }

    return none
  }

  for kind in reverse 0..@kinds.size {
    for room in 0..goal.zones.size {
      if can_add(mix, lots, Pallet { kind, room }) { return Pallet { kind, room } }
    }
  }

  none
}

// Tries each way of adding to the mix. `goal` has the safe ranges that it's to end up with.
fn Explorer.explore(edit self, layout: Layout, goal: Load, mix: Mix, take rest: Rest) {
  while not @is_done() {
    @narrow(goal, mix, edit rest) catch _ { return }
    pallet = @next_pallet(goal, mix, rest.lots) else return
    next = mix.with_pallet(pallet, @job.goods, @kinds)
    @consider(layout, next)

    var next_rest = copy rest
    next_rest.lots[pallet.kind].pallets -= 1
    @explore(layout, goal, next, next_rest)
    rest.lots[pallet.kind].rooms.remove(pallet.room)
  }
}

fn Explorer.try_ranges(edit self, ranges: [Range?; 3], walls: [Layout]) {
  @work_left -= @kinds.size + walls.size / 4
  lots =
    @kinds.map(kind => Lot { pallets: kind.pallets, heat: kind.heat, rooms: kind.rooms(ranges) })

  var supply = Supply {}
  for lot in lots { supply.add(lot.rooms, lot.pallets) }
  for layout in walls {
    if supply.most_pallets(layout.slots) < @least_pallets() { continue }

    var goal = copy layout.empty
    for room, edit zone in goal.zones { zone.range = ranges[room] }

    // In frost nearly all goals end here, which leaves the work for those that can be held.
    low = @job.forecast.min
    time = @most_time(layout.rows.size, low)
    if budget.is_too_cold(goal, lots, layout.slots, @job.unit, low, time) {
      @work_left -= work_per_glance + lots.size / 4
      continue
    }

    @explore(layout, goal, Mix { load: layout.empty, free: layout.slots }, Rest { lots })
  }
}

fn Explorer.try_all(edit self) {
  job = @job

  // A safe range has the top of some goods' range, and the bottom of the same or other goods'. It
  // can only be held if the dial has a setting in it.
  ranges = Set.of(@kinds.map(kind => kind.range)).keys()
  overlaps = ranges
    .flat_map(one => ranges.filter_map(other => one.overlap(other)))
    .filter(range => job.unit.setting_in(range) is not none)
  off: List<Range?> = [none]
  choices = Set.of(overlaps).keys().map(range => some(range)) + off
  for count in 1..=job.unit.evaporators.size {
    walls = layouts(job, count)
    if walls.all(layout => layout.slots.sum() < @least_pallets()) { continue }

    for front in choices {
      for middle in if count > 1 { choices } else { off } {
        for rear in if count > 2 { choices } else { off } {
          if @is_done() { return }
          @try_ranges([front, middle, rear], walls)
        }
      }
    }
  }
}

// Spends up to this much work on more pallets, and then the rest and a quarter more on less running
// time. `most_pallets` is as many as the slots and the ranges allow.
pub fn improve(take start: Plan, most_pallets: Int, work: Int) -> Improved {
  claim identical(result.plan.loading.job, old start.loading.job)
  claim result.plan.loading.pallet_count() >= old start.loading.pallet_count()

  job = start.loading.job
  var explorer = Explorer {
    job,
    kinds: kinds(job.goods),
    most_pallets,
    best: start,
    aim: :more_pallets,
    work_left: work,
  }

  explorer.try_all()
  is_fullest = explorer.work_left >= 0

  explorer.aim = :less_time
  explorer.work_left = max(explorer.work_left, 0) + work / 4
  explorer.try_all()
  Improved { plan: explorer.best, is_fullest, is_quickest: explorer.work_left >= 0 }
}
