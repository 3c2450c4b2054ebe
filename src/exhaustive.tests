// Finds the best plan for a trailer of full length, by trying every loading that the unit could
// tell apart. It shares nothing with the search but the check of a load.
//
// Produce is tried in every number. Other goods only matter to the unit by being in a compartment
// or not, so one pallet stands for them there, and the rest are counted in afterward.
import ./cooling { Load, running_time }
import ./job { Job }
import ./loading { Loading, with_pallets }
import ./plan
import ./unit { Percent }

// Lower is better: it's minus the pallets, and then the running time. That's at the forecast's
// high, or with any heater, the greater of the totals at its high and its low.
pub type Score = (Int, Percent)

// Pallets that can go to any of some compartments, which have a bit each, at no cost to the unit.
data Spare { pallets: Int, compartments: Int }

data Partial { load: Load, free: List<Int>, placed: Int = 0, spares: List<Spare> = [] }

// However the compartments are split in two, no more can go in than one side's free slots and the
// pallets that could go to the other. For the tightest split, that many do go in.
fn Partial.pallets(self) -> Int {
  most = List.filled_by(1 << @free.size, full => {
    List.filled_by(@free.size, index => @free[index] * ((full >> index) & 1)).sum()
      + @spares.filter(spare => (spare.compartments & ~full) != 0).sum(spare => spare.pallets)
  })

  @placed + (most.min() else panic("there's always a split"))
}

fn judge(given: Job, partial: Partial, edit best: Score) {
  pallets = partial.pallets()
  if -pallets > best.0 { return }

  duties = partial.load.hold(given.unit, given.forecast.max) catch _ { return }
  var score = (-pallets, running_time(duties))
  if given.unit.evaporators.any(evaporator => evaporator.heating != 0) {
    at_low = partial.load.hold(given.unit, given.forecast.min) catch _ { return }
    score.1 = max(score.1, running_time(at_low))
  }

  if score < best {
    plan.check_forecast(partial.load, given.unit, given.forecast) catch _ { return }
    best = score
  }
}

// Chooses how many of these goods go in this compartment, and then goes on to the next choice.
fn choose(given: Job, partial: Partial, goods: Int, index: Int, spare: Spare, edit best: Score) {
  kind = given.goods[goods]
  if index == partial.free.size {
    var done = copy partial
    if kind.heat == 0.0 { done.spares.push(spare) }
    return start_on(given, done, goods + 1, edit best)
  }

  choose(given, partial, goods, index + 1, spare, edit best)
  most = min(spare.pallets, partial.free[index])
  for count in 1..=if kind.heat == 0.0 { min(most, 1) } else { most } {
    var next = copy partial
    next.load.zones[index] = with_pallets(next.load.zones[index], kind, count) else return
    next.free[index] -= count
    next.placed += count
    left = Spare { pallets: spare.pallets - count, compartments: spare.compartments | (1 << index) }
    choose(given, next, goods, index + 1, left, edit best)
  }
}

fn start_on(given: Job, partial: Partial, goods: Int, edit best: Score) {
  if goods == given.goods.size { return judge(given, partial, edit best) }

  // Even all the goods that are still to come may be too few.
  if -(partial.pallets() + given.goods[goods..].sum(each => each.pallets)) > best.0 { return }

  choose(
    given,
    partial,
    goods,
    0,
    Spare { pallets: given.goods[goods].pallets, compartments: 0 },
    edit best,
  )
}

// Only looks at loadings with at least this many pallets, which saves most of the time.
pub fn best_score(given: Job, at_least: Int) -> Score {
  var best: Score = (-at_least, 999.0)
  shared_job = Frozen.of(given)
  longest = given.trailer.rows(1)
  for front in 1..=longest {
    for middle in 0..=longest {
      for rear in 0..=if middle == 0 { 0 } else { longest } {
        rows: List<Size> =
          [front, middle, rear].filter(count => count > 0).map(count => Size(count))
        if rows.size <= given.unit.evaporators.size
            and rows.sum() == given.trailer.rows(rows.size) {
          free = rows.map(count => count * given.trailer.pallets_per_row)
          start_on(given, Partial { load: Loading(shared_job, rows).load(), free }, 0, edit best)
        }
      }
    }
  }

  best
}
