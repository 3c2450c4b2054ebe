// Improves on a plan, with or without heaters, by trying each safe range for each room. That's
// quicker than by_thermostats where there are many pallets in a few ranges, and slower where the
// goods have many different ones.
//
// Here both ends of a safe range matter, and produce heat can save running time as well as cost it.
// So for each safe range of each room and each position of the walls, it picks a kind of goods and
// a room, and either puts one more pallet there or bars the rest. It gives up on a mix as soon as
// the pallets to come can't meet its budget of produce heat.
import ./budget { Budget, Lot }
import ./cooling { Load, running_time }
import ./draft { Supply }
import ./improver { Improved, Improver, has_kept_up }
import ./layout { Layout, layouts }
import ./mix { Mix, Pallet }
import ./plan { Plan }
import ./temperature { Celsius, Range }
import ./unit { Percent }

// These are in the units of improver.usual_work.
const work_per_glance = 3
const work_per_weather = 20

// What may still be added to a mix.
data Rest {
  lots: List<Lot>,  // What's left of each kind.
  budget: Budget = Budget {},
}

// Weather between the forecast's low and its high in which some mix has failed.
type Dips = List<Celsius>

// Fails only if no way of adding to the mix gives it the goal's ranges and meets the aim.
fn narrow(edit search: Improver, dips: Dips, goal: Load, mix: Mix, edit rest: Rest) {
  var aboard = [0; 3]
  for room, zone in mix.load.zones { aboard[room] = zone.produce }

  search.spend(rest.lots.size * 2)
  rest.budget.fit_pallets(aboard, rest.lots, mix.free, search.least_pallets() - mix.aboard.size)
  for outside in [search.job.forecast.min, search.job.forecast.max] {
    search.spend(work_per_weather)
    rest.budget.fit_weather(
      goal,
      search.job.unit,
      outside,
      search.most_time(goal.zones.size, outside),
    )
  }

  for outside in dips {
    search.spend(work_per_weather)
    rest.budget.fit_weather(goal, search.job.unit, outside, search.job.unit.running_time)
  }
}

// Keeps the mix as it stands, if it's better than the best plan.
fn consider(edit search: Improver, edit dips: Dips, layout: Layout, mix: Mix) {
  if mix.aboard.size < search.least_pallets() { return }

  search.spend(work_per_weather)
  for outside in [search.job.forecast.min, search.job.forecast.max] {
    duties = mix.load.hold(search.job.unit, outside) catch _ { return }
    if running_time(duties) > search.most_time(layout.rows.size, outside) { return }
  }

  for outside in dips {
    if not plan.holds(mix.load, search.job.unit, outside) { return }
  }

  in_order = mix.aboard.sorted_by(pallet => search.kinds[pallet.kind].lines[0])
  search.offer(layout, in_order) catch obstacle {
    if obstacle is :weather(_, outside) { dips.push(outside) }
  }
}

fn can_add(mix: Mix, lots: [Lot], pallet: Pallet) -> Bool {
  lot = lots[pallet.kind]
  lot.pallets > 0 and mix.free[pallet.room] > 0 and lot.rooms.has(pallet.room)
}

// Each room first needs goods that give it both ends of its range. After that the hottest go first,
// since they tell the most about the budget. It's none if the mix is at a dead end.
fn next_pallet(search: Improver, goal: Load, mix: Mix, lots: [Lot]) -> Pallet? {
  for room, zone in goal.zones {
    range = zone.range else continue
    so_far = mix.load.zones[room].range
    if so_far == range { continue }

    for kind, each in reverse search.kinds {
      has_end = if so_far?.max != range.max {
        each.range.max == range.max
      } else {
        each.range.min == range.min
      }

      if has_end and can_add(mix, lots, Pallet { kind, room }) { return Pallet { kind, room } }
    }

    return none
  }

  for kind in reverse 0..search.kinds.size {
    for room in 0..goal.zones.size {
      if can_add(mix, lots, Pallet { kind, room }) { return Pallet { kind, room } }
    }
  }

  none
}

// Tries each way of adding to the mix. `goal` has the safe ranges that it's to end up with.
fn explore(
  edit search: Improver,
  edit dips: Dips,
  layout: Layout,
  goal: Load,
  mix: Mix,
  take rest: Rest,
) {
  claim has_kept_up(search, old search)

  while not search.is_done() {
    narrow(edit search, dips, goal, mix, edit rest) catch _ { return }
    pallet = next_pallet(search, goal, mix, rest.lots) else return
    next = mix.with_pallet(pallet, search.job.goods, search.kinds)
    consider(edit search, edit dips, layout, next)

    var next_rest = copy rest
    next_rest.lots[pallet.kind].pallets -= 1
    explore(edit search, edit dips, layout, goal, next, next_rest)
    rest.lots[pallet.kind].rooms.remove(pallet.room)
  }
}

fn try_ranges(edit search: Improver, edit dips: Dips, ranges: [Range?; 3], walls: [Layout]) {
  search.spend(search.kinds.size + walls.size / 4)
  lots = search.kinds.map(kind => Lot {
    pallets: kind.pallets,
    heat: kind.heat,
    rooms: kind.rooms(ranges),
  })

  var supply = Supply {}
  for lot in lots { supply.add(lot.rooms, lot.pallets) }
  for layout in walls {
    if supply.most_pallets(layout.slots) < search.least_pallets() { continue }

    var goal = copy layout.empty
    for room, edit zone in goal.zones { zone.range = ranges[room] }

    // In frost nearly all goals end here, which leaves the work for those that can be held.
    low = search.job.forecast.min
    time = search.most_time(layout.rows.size, low)
    if budget.is_too_cold(goal, lots, layout.slots, search.job.unit, low, time) {
      search.spend(work_per_glance + lots.size / 4)
      continue
    }

    explore(
      edit search,
      edit dips,
      layout,
      goal,
      Mix { load: layout.empty, free: layout.slots },
      Rest { lots },
    )
  }
}

// A safe range has the top of some goods' range, and the bottom of the same or other goods'. It can
// only be held if the dial has a setting in it.
fn safe_ranges(search: Improver) -> List<Range> {
  ranges = Set.of(search.kinds.map(kind => kind.range)).keys()
  overlaps = ranges
    .flat_map(one => ranges.filter_map(other => one.overlap(other)))
    .filter(range => search.job.unit.setting_in(range) is not none)
  Set.of(overlaps).keys()
}

// `most_pallets` is as many as the slots and the ranges allow.
pub fn improve(take start: Plan, most_pallets: Int, work: Int) -> Improved {
  claim identical(result.plan.loading.job, old start.loading.job)
  claim result.plan.loading.pallet_count() >= old start.loading.pallet_count()

  first = Improver(start, most_pallets)
  choices = safe_ranges(first)
  var dips: Dips = []
  improver.run(first, work, saves_spare_work: true, choices, (edit search, ranges, walls) => {
    try_ranges(edit search, edit dips, ranges, walls)
  })
}
