// Narrows down how much produce heat each set of rooms can have, in a trailer that's still being
// loaded. There has to be enough to spare the heaters, and no more than the unit can remove.
//
// It never rules out a loading that would do. That rests on one fact: while the safe ranges stay as
// they are, more produce heat in any room makes no room colder, and gives none less heat to remove.
import ./balance { Network, heat_per_watt }
import ./cooling { Load }
import ./draft { Supply }
import ./rooms { RoomSet, all_rooms, every_set, only, sets_within, totals }
import ./temperature { Celsius }
import ./unit { Percent, Unit }

// Each table has an entry for each set of rooms, which is their heat together, in a zone's units.
// It starts with no limit, so `fit_pallets` has to come before `fit_weather`.
pub data Budget { least: [Int; 8] = [0; 8], most: [Int; 8] = [Int.max_value() / 2; 8] }

// No loading is within the budget.
pub data Unmet {}

// Pallets that may still be loaded, in any room of the set `rooms`. `heat` is one pallet's.
pub data Lot { pallets: Int, heat: Int, rooms: RoomSet }

const front = only(0)
const middle = only(1)
const rear = only(2)

// Each two sets that have no room in common: those that leave a room out, and those that don't.
const partial_splits = [(front, middle), (front, rear), (middle, rear)]

const whole_splits = [
  (front.union(middle), rear),
  (front.union(rear), middle),
  (middle.union(rear), front),
]

// Two sets with no room in common have as much heat as the set of them both.
fn Budget.reconcile(edit self) {
  for splits in [partial_splits, whole_splits] {
    for (one, other) in splits {
      both = one.union(other)
      @least[both.index] = max(@least[both.index], @least[one.index] + @least[other.index])
      @most[both.index] = min(@most[both.index], @most[one.index] + @most[other.index])
    }
  }

  for splits in [whole_splits, partial_splits] {
    for (one, other) in splits {
      both = one.union(other)
      for (part, rest) in [(one, other), (other, one)] {
        @least[part.index] = max(@least[part.index], @least[both.index] - @most[rest.index])
        @most[part.index] = min(@most[part.index], @most[both.index] - @least[rest.index])
      }
    }
  }

  for set in sets_within(3) {
    if @least[set.index] > @most[set.index] { fail Unmet {} }
  }
}

// Narrows it to the heat that's aboard, and what `wanted` or more pallets of the lots could add in
// the free slots. The lots go from the coolest to the hottest.
pub fn Budget.fit_pallets(edit self, aboard: [Int; 3], lots: [Lot], free: [Int; 3], wanted: Int) {
  var all = Supply {}, hot = Supply {}
  for lot in lots { all.add(lot.rooms, lot.pallets) }
  if all.most_pallets(free) < wanted { fail Unmet {} }

  // Heat is counted in layers. Each is the step down to the next lot, for every pallet that's
  // hotter.
  slots = totals(free)
  var least = totals(aboard), most = copy least
  for index, lot in reverse lots {
    hot.add(lot.rooms, lot.pallets)
    layer = lot.heat - (lots.get(index - 1)?.heat else 0)
    if layer == 0 { continue }

    for set in sets_within(3) {
      // By Hall's theorem, these are the hot pallets that the set could take, and all the pallets
      // that could go if it took none of those.
      var inside = Int.max_value(), without = Int.max_value()
      for short in every_set {
        inside =
          min(inside, hot.admitted[short.intersection(set).index] + slots[set.minus(short).index])
        cool = all.admitted[short.index] - hot.admitted[short.index]
        without = min(
          without,
          cool + hot.admitted[short.minus(set).index] + slots[all_rooms.minus(short).index],
        )
      }

      most[set.index] += layer * inside
      least[set.index] += layer * max(wanted - without, 0)
    }
  }

  for set in sets_within(3) {
    @least[set.index] = max(@least[set.index], least[set.index])
    @most[set.index] = min(@most[set.index], most[set.index])
  }

  @reconcile()
}

// Returns the most heat that a room's slots could get from the lots, which end with the hottest.
fn most_heat(lots: [Lot], room: Int, slots: Int) -> Int {
  var heat = 0, free = slots
  for lot in reverse lots {
    if not lot.rooms.has(room) { continue }

    pallets = min(lot.pallets, free)
    heat += pallets * lot.heat
    free -= pallets
  }

  heat
}

// Returns true only if the heaters can't keep a load warm enough within this much running time,
// however it's filled from the lots. A Budget would find that too, but takes far longer.
//
// It gives each room the hottest pallets, and neighbors that are at the top of their ranges. An
// empty one is no warmer than the weather or the warmest of the others.
pub fn is_too_cold(
  load: Load,
  lots: [Lot],
  slots: [Int; 3],
  unit: Unit,
  outside: Celsius,
  time: Percent,
) -> Bool {
  var warmest = outside
  for zone in load.zones { warmest = max(warmest, zone.range?.max else outside) }

  var needed = 0
  for room, zone in load.zones {
    bottom = zone.range?.min else continue
    var missing = zone.to_outside * (bottom - outside).units - most_heat(lots, room, slots[room])
    for beside in [room - 1, room + 1] {
      neighbor = load.zones.get(beside) else continue
      missing += load.wall * (bottom - (neighbor.range?.max else warmest)).units
    }

    if missing <= 0 { continue }

    heating = unit.evaporators[room].heating
    if heating == 0 { return true }
    needed += missing * 10_000 / (heating * heat_per_watt)
  }

  needed > time.units
}

// A room's temperature in tenths of a degree, and the heat that flows into it. Floats are quicker
// here than exact fractions.
data State { degrees: F64 = 0.0, inflow: F64 = 0.0 }

// The floats are off by far less than this fraction, and any heat by far less than one unit.
const float_error = 0.000000000001

fn states(edit network: Network, produce: [Int; 8]) -> [State; 3] {
  for room, edit cell in network.cells { cell.produce = produce[only(room).index] }

  at = network.settle()
  scale = F64(at.scale)
  var found = [State {}; 3]
  for room in 0..network.cells.size {
    found[room] = State {
      degrees: F64(at.scaled[room]) / scale,
      inflow: F64(network.inflow(at, room)) / scale,
    }
  }

  found
}

// An evaporator could move up to `heat` more, and moves `rate` in each hundredth of a percent.
data Margin { heat: F64 = 0.0, rate: F64 = 0.0 }

fn margin(heat: F64, watts: Int) -> Margin {
  if watts == 0 { Margin {} } else { Margin { heat, rate: F64(watts * heat_per_watt) / 10_000.0 } }
}

// Returns the most that a set of evaporators can move in this time, with the strongest going first.
fn most_moved(margins: [Margin; 3], set: RoomSet, time: F64) -> F64 {
  var moved = 0.0
  for room, own in margins {
    if not set.has(room) or own.heat == 0.0 { continue }

    var left = time
    for other, rival in margins {
      if set.has(other) and (rival.rate, other) > (own.rate, room) {
        left -= rival.heat / rival.rate
      }
    }

    moved += (left * own.rate).clamp(0.0, own.heat)
  }

  moved
}

// Returns the most heat that a set of rooms loses, outside and through its walls, when they're as
// warm as they can be and the others as cold. With the two the other way around, it's the least.
fn loss(network: Network, set: RoomSet, own: [State; 3], others: [State; 3]) -> F64 {
  var lost = 0.0
  for room, cell in network.cells {
    if not set.has(room) { continue }

    lost += F64(cell.to_outside) * (own[room].degrees - F64(network.outside.units))
    for beside in [room - 1, room + 1] {
      if 0 <= beside < network.cells.size and not set.has(beside) {
        lost += F64(network.wall) * (own[room].degrees - others[beside].degrees)
      }
    }
  }

  lost
}

// Narrows it to the heat with which a load could stay in range in this weather, within this much
// running time. The load's own produce is ignored.
pub fn Budget.fit_weather(edit self, load: Load, unit: Unit, outside: Celsius, time: Percent) {
  var network = load.network(unit, outside)
  var cool = states(edit network, @least)
  warm = if @least == @most { cool } else { states(edit network, @most) }

  // Each room is between those two states, so its inflow is at best the one that's nearest to 0.
  var inflows = [0.0; 3], cooling = [Margin {}; 3], heating = [Margin {}; 3]
  var shares = 0.0, spare = F64(time.units)
  for room, zone in load.zones {
    range = zone.range else continue
    bottom = F64(range.min.units)
    if warm[room].degrees < bottom - bottom.abs() * float_error { fail Unmet {} }

    cool[room].degrees = max(cool[room].degrees, bottom)
    inflow = min(max(cool[room].inflow, 0.0), warm[room].inflow)
    inflows[room] = inflow
    capacity = unit.capacity(room, outside, unit.setting(range.max))
    cooling[room] = margin(warm[room].inflow - inflow, capacity)
    heating[room] = margin(inflow - cool[room].inflow, unit.evaporators[room].heating)
    if inflow == 0.0 { continue }

    rate = if inflow > 0.0 { cooling[room].rate } else { heating[room].rate }
    if rate == 0.0 { fail Unmet {} }

    share = inflow.abs() / rate * (1.0 - float_error)
    shares += share.ceil()
    spare -= share
  }

  if shares > F64(time.units) { fail Unmet {} }

  // A set's produce heat is what it loses, plus what's removed, less what its heaters add.
  for set in sets_within(load.zones.size) {
    var removed = 0.0
    for room, inflow in inflows {
      if set.has(room) { removed += inflow }
    }

    least = loss(network, set, cool, warm) + removed - most_moved(heating, set, spare)
    most = loss(network, set, warm, cool) + removed + most_moved(cooling, set, spare)
    @least[set.index] = max(@least[set.index], least.floor().to_int() else panic("heat is finite"))
    @most[set.index] = min(@most[set.index], most.ceil().to_int() else panic("heat is finite"))
  }

  @reconcile()
}
