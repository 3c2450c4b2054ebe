// Improves on a plan, with or without heaters, by trying each safe range for each room. That's
// quicker than by_thermostats where there are many pallets in a few ranges, and slower where the
// goods have many different ones.
//
// Here both ends of a safe range matter, and produce heat can save running time as well as cost it.
// So for each safe range of each room and each position of the walls, it picks a kind of goods and
// a room, and either puts one more pallet there or bars the rest. It gives up on a mix as soon as
// the pallets to come can't meet its budget of produce heat.
import ./budget { Budget, Lot }
import ./cooling { Load, running_time }
import ./draft { Supply }
import ./improver { Improver, Tactic, has_kept_up }
import ./layout { Layout }
import ./mix { Mix, Pallet }
import ./plan
import ./temperature { Celsius, Range }

// These are in the units of improver.usual_work.
const work_per_glance = 3
const work_per_weather = 20

// What may still be added to a mix.
data Rest {
  lots: List<Lot>,  // What's left of each kind.
  budget: Budget = Budget {},
}

pub data BySafeRanges {
  dips: List<Celsius> = [],  // Weather between the low and the high in which some mix has failed.
}

// Fails only if no way of adding to the mix gives it the goal's ranges and meets the aim.
fn BySafeRanges.narrow(self, edit search: Improver, goal: Load, mix: Mix, edit rest: Rest) {
  var aboard = [0; 3]
  for room, zone in mix.load.zones { aboard[room] = zone.produce }

  search.spend(rest.lots.size * 2)
  rest.budget.fit_pallets(aboard, rest.lots, mix.free, search.least_pallets() - mix.aboard.size)
  for outside in [search.job.forecast.min, search.job.forecast.max] {
    search.spend(work_per_weather)
    time = search.most_time(goal.zones.size, outside)
    rest.budget.fit_weather(goal, search.job.unit, outside, time)
  }

  for outside in @dips {
    search.spend(work_per_weather)
    rest.budget.fit_weather(goal, search.job.unit, outside, search.job.unit.running_time)
  }
}

// Keeps the mix as it stands, if it's better than the best plan.
fn BySafeRanges.consider(edit self, edit search: Improver, layout: Layout, mix: Mix) {
  if mix.aboard.size < search.least_pallets() { return }

  search.spend(work_per_weather)
  for outside in [search.job.forecast.min, search.job.forecast.max] {
    duties = mix.load.hold(search.job.unit, outside) catch _ { return }
    if running_time(duties) > search.most_time(layout.rows.size, outside) { return }
  }

  for outside in @dips {
    if not plan.holds(mix.load, search.job.unit, outside) { return }
  }

  in_order = mix.aboard.sorted_by(pallet => search.kinds[pallet.kind].lines[0])
  search.offer(layout, in_order) catch obstacle {
    if obstacle is :weather(_, outside) { @dips.push(outside) }
  }
}

fn can_add(mix: Mix, lots: [Lot], pallet: Pallet) -> Bool {
  lot = lots[pallet.kind]
  lot.pallets > 0 and mix.free[pallet.room] > 0 and lot.rooms.has(pallet.room)
}

// Each room first needs goods that give it both ends of its range. After that the hottest go first,
// since they tell the most about the budget. It's none if the mix is at a dead end.
fn next_pallet(search: Improver, goal: Load, mix: Mix, lots: [Lot]) -> Pallet? {
  for room, zone in goal.zones {
    range = zone.range else continue
    so_far = mix.load.zones[room].range
    if so_far == range { continue }

    for kind, each in reverse search.kinds {
      has_end = if so_far?.max != range.max {
        each.range.max == range.max
      } else {
        each.range.min == range.min
      }

      if has_end and can_add(mix, lots, Pallet { kind, room }) { return Pallet { kind, room } }
    }

    return none
  }

  for kind in reverse 0..search.kinds.size {
    for room in 0..goal.zones.size {
      if can_add(mix, lots, Pallet { kind, room }) { return Pallet { kind, room } }
    }
  }

  none
}

// Tries each way of adding to the mix. `goal` has the safe ranges that it's to end up with.
fn BySafeRanges.explore(
  edit self,
  edit search: Improver,
  layout: Layout,
  goal: Load,
  mix: Mix,
  take rest: Rest,
) {
  claim has_kept_up(search, old search)

  while not search.is_done() {
    @narrow(edit search, goal, mix, edit rest) catch _ { return }
    pallet = next_pallet(search, goal, mix, rest.lots) else return
    next = mix.with_pallet(pallet, search.job.goods, search.kinds)
    @consider(edit search, layout, next)

    var next_rest = copy rest
    next_rest.lots[pallet.kind].pallets -= 1
    @explore(edit search, layout, goal, next, next_rest)
    rest.lots[pallet.kind].rooms.remove(pallet.room)
  }
}

pub BySafeRanges is Tactic {
  Choice = Range
  saves_spare_work = true

  // A safe range has the top of some goods' range, and the bottom of the same or other goods'. It
  // can only be held if the dial has a setting in it.
  fn choices(search: Improver) -> List<Range> {
    ranges = Set.of(search.kinds.map(kind => kind.range)).keys()
    overlaps = ranges
      .flat_map(one => ranges.filter_map(other => one.overlap(other)))
      .filter(range => search.job.unit.setting_in(range) is not none)
    Set.of(overlaps).keys()
  }

  fn try_rooms(edit self, edit search: Improver, ranges: [Range?; 3], walls: [Layout]) {
    search.spend(search.kinds.size + walls.size / 4)
    lots = search.kinds.map(kind => Lot {
      pallets: kind.pallets,
      heat: kind.heat,
      rooms: kind.rooms(ranges),
    })

    var supply = Supply {}
    for lot in lots { supply.add(lot.rooms, lot.pallets) }
    for layout in walls {
      if supply.most_pallets(layout.slots) < search.least_pallets() { continue }

      var goal = copy layout.empty
      for room, edit zone in goal.zones { zone.range = ranges[room] }

      // In frost nearly all goals end here, which leaves the work for those that can be held.
      low = search.job.forecast.min
      time = search.most_time(layout.rows.size, low)
      if budget.is_too_cold(goal, lots, layout.slots, search.job.unit, low, time) {
        search.spend(work_per_glance + lots.size / 4)
        continue
      }

      empty = Mix { load: layout.empty, free: layout.slots }
      @explore(edit search, layout, goal, empty, Rest { lots })
    }
  }
}
