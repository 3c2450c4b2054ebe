// What the searches by thermostats and by safe ranges have in common: the best plan so far, what it
// takes to beat it, the work that's left, and two rounds through all the rooms and walls. Each of
// the two is a Tactic, which supplies the rest.
import ./job { Job }
import ./layout { Layout, layouts }
import ./mix { Kind, Pallet }
import ./plan { Plan }
import ./temperature { Celsius }
import ./unit { Percent }

// The mixes can be too many to try, so the work is limited. It's counted and not timed, so that a
// job always gets the same plan. Looking at one kind of goods counts as 1.
pub const usual_work = 60_000_000  // About a second.
const work_per_approval = 20_000

// What a mix has to do better than the best plan so far.
type Aim = more_pallets | less_time

pub type Improver {
  pub readonly job: Frozen<Job>,
  pub readonly kinds: List<Kind>,  // From the coolest to the hottest.
  pub readonly best: Plan,
  most_pallets: Int,  // The slots and the ranges allow no more.
  aim: Aim = :more_pallets,
  work_left: Int,
}
  claim identical(@best.loading.job, @job)
  claim every method { has_kept_up(self, old self) }

// It's still for the same job, and its best plan has lost no pallets.
pub spec fn has_kept_up(now: Improver, before: Improver) -> Bool {
  identical(now.job, before.job)
    and now.best.loading.pallet_count() >= before.best.loading.pallet_count()
}

pub fn Improver.new(take start: Plan, most_pallets: Int, work: Int) -> Improver {
  job = start.loading.job
  Improver { job, kinds: mix.kinds(job.goods), best: start, most_pallets, work_left: work }
}

pub fn Improver.spend(edit self, work: Int) { @work_left -= work }

pub fn Improver.is_out_of_work(self) -> Bool { @work_left < 0 }

pub fn Improver.is_done(self) -> Bool { @is_out_of_work() or @least_pallets() > @most_pallets }

// Returns the pallets that a plan needs to meet the aim.
pub fn Improver.least_pallets(self) -> Int {
  @best.loading.pallet_count() + if @aim is :more_pallets { 1 } else { 0 }
}

// Returns the running time that a plan may need at one end of the forecast. With no heater, plans
// are only compared at the high. With one, a tie goes to the plan with fewer compartments.
pub fn Improver.most_time(self, compartments: Int, outside: Celsius) -> Percent {
  is_compared = @aim is :less_time and (outside == @job.forecast.max or @job.unit.can_heat())
  if not is_compared { return @job.unit.running_time }

  wins_a_tie = compartments < @best.loading.compartments.size and @job.unit.can_heat()
  if wins_a_tie { @best.time } else { @best.time - 0.01 }
}

// Loads the pallets in this order, and keeps that as the best plan if it meets the aim. It fails if
// the loading isn't approved.
pub fn Improver.offer(edit self, layout: Layout, pallets: [Pallet]) {
  @spend(work_per_approval)
  found = plan.approve(mix.loading(@job, @kinds, layout, pallets))
  if found.loading.pallet_count() >= @least_pallets()
      and found.time <= @most_time(layout.rows.size, @job.forecast.max) {
    @best = found
  }
}

// All that differs between the two searches.
pub trait Tactic {
  // What it chooses for a room, such as a thermostat's setting.
  type Choice: Plain + Copy

  // Whether the round for less running time gets the work that the first round didn't need.
  const saves_spare_work: Bool

  // Returns the choices for a room that isn't empty, in the order that they're to be tried.
  choices(search: Improver) -> List<Self.Choice>

  // Offers the mixes that might meet the aim, with these choices and any of these walls.
  try_rooms(edit self, edit search: Improver, chosen: [Self.Choice?; 3], walls: [Layout])
    claim has_kept_up(search, old search)
}

// Tries each way to give every room one of the choices or leave it empty. Fewer rooms come first.
fn try_all<T: Tactic>(edit search: Improver, edit tactic: T) {
  claim has_kept_up(search, old search)

  job = search.job
  empty: List<T.Choice?> = [none]
  options = T.choices(search).map(choice => some(choice)) + empty
  for count in 1..=job.unit.evaporators.size {
    walls = layouts(job, count)
    if walls.all(layout => layout.slots.sum() < search.least_pallets()) { continue }

    for front in options {
      for middle in if count > 1 { options } else { empty } {
        for rear in if count > 2 { options } else { empty } {
          if search.is_done() { return }
          tactic.try_rooms(edit search, [front, middle, rear], walls)
        }
      }
    }
  }
}

// What another plan may do better, since the search stopped before it ruled that out. If more
// pallets are in doubt, running time may be too.
pub type Doubt = more_pallets | less_time

// The best plan that a search found. If there's no doubt, no plan is better.
pub data Improved { plan: Plan, doubt: Doubt? }

// Spends up to this much work on more pallets, and then a quarter as much on less running time.
// `most_pallets` is as many as the slots and the ranges allow.
pub fn improve<T: Tactic>(
  take tactic: T,
  take start: Plan,
  most_pallets: Int,
  work: Int,
) -> Improved {
  claim identical(result.plan.loading.job, old start.loading.job)
  claim result.plan.loading.pallet_count() >= old start.loading.pallet_count()

  var search = Improver(start, most_pallets, work)
  try_all(edit search, edit tactic)
  was_cut_short = search.is_out_of_work()

  spare_work = if T.saves_spare_work { max(search.work_left, 0) } else { 0 }
  search.aim = :less_time
  search.work_left = spare_work + work / 4
  try_all(edit search, edit tactic)

  doubt: Doubt? = if was_cut_short and search.best.loading.pallet_count() < search.most_pallets {
    :more_pallets
  } else if search.is_out_of_work() {
    :less_time
  } else {
    none
  }

  Improved { plan: search.best, doubt }
}
