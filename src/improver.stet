// What the searches by thermostats and by safe ranges have in common: the best plan so far, what it
// takes to beat it, and the work that's left for that. Each supplies its own choices for a room,
// and its own way to try the mixes of goods that those allow.
import ./job { Job }
import ./layout { Layout, layouts }
import ./mix { Kind, Pallet }
import ./plan { Plan }
import ./temperature { Celsius }
import ./unit { Percent }

// The mixes can be too many to try, so the work is limited. It's counted and not timed, so that a
// job always gets the same plan. Looking at one kind of goods counts as 1.
pub const usual_work = 60_000_000  // About a second.
const work_per_approval = 20_000

// What a mix has to do better than the best plan so far.
type Aim = more_pallets | less_time

pub type Improver {
  pub readonly job: Frozen<Job>,
  pub readonly kinds: List<Kind>,  // From the coolest to the hottest.
  pub readonly best: Plan,
  most_pallets: Int,
  aim: Aim = :more_pallets,
  work_left: Int = 0,
}
  claim identical(@best.loading.job, @job)
  claim every method { has_kept_up(self, old self) }

// It's still for the same job, and its best plan has lost no pallets.
pub spec fn has_kept_up(now: Improver, before: Improver) -> Bool {
  identical(now.job, before.job)
    and now.best.loading.pallet_count() >= before.best.loading.pallet_count()
}

// `most_pallets` is as many as the slots and the ranges allow.
pub fn Improver.new(take start: Plan, most_pallets: Int) -> Improver {
  job = start.loading.job
  Improver { job, kinds: mix.kinds(job.goods), best: start, most_pallets }
}

pub fn Improver.spend(edit self, work: Int) { @work_left -= work }

pub fn Improver.is_out_of_work(self) -> Bool { @work_left < 0 }

pub fn Improver.is_done(self) -> Bool { @is_out_of_work() or @least_pallets() > @most_pallets }

// Returns the pallets that a plan needs to meet the aim.
pub fn Improver.least_pallets(self) -> Int {
  @best.loading.pallet_count() + if @aim is :more_pallets { 1 } else { 0 }
}

// Returns the running time that a plan may need at one end of the forecast. With no heater, plans
// are only compared at the high. With one, a tie goes to the plan with fewer compartments.
pub fn Improver.most_time(self, compartments: Int, outside: Celsius) -> Percent {
  if @aim is :more_pallets { return @job.unit.running_time }

  if @job.unit.can_heat() {
    if compartments < @best.loading.compartments.size { return @best.time }
  } else if outside != @job.forecast.max {
    return @job.unit.running_time
  }

  @best.time - 0.01
}

// Loads the pallets in this order, and keeps that as the best plan if it meets the aim. It fails if
// the loading isn't approved.
pub fn Improver.offer(edit self, layout: Layout, pallets: [Pallet]) {
  @spend(work_per_approval)
  found = plan.approve(mix.loading(@job, @kinds, layout, pallets))
  if found.loading.pallet_count() >= @least_pallets()
      and found.time <= @most_time(layout.rows.size, @job.forecast.max) {
    @best = found
  }
}

// Calls `try_rooms` with each way to give every room one of the choices or leave it empty, and with
// the positions of the walls for that many rooms. Fewer rooms come first.
fn try_all<Choice: Copy>(
  edit improver: Improver,
  choices: [Choice],
  try_rooms: fn(edit Improver, [Choice?; 3], [Layout]),
) {
  job = improver.job
  empty: List<Choice?> = [none]
  options = choices.map(choice => some(choice)) + empty
  for count in 1..=job.unit.evaporators.size {
    walls = layouts(job, count)
    if walls.all(layout => layout.slots.sum() < improver.least_pallets()) { continue }

    for front in options {
      for middle in if count > 1 { options } else { empty } {
        for rear in if count > 2 { options } else { empty } {
          if improver.is_done() { return }
          try_rooms(edit improver, [front, middle, rear], walls)
        }
      }
    }
  }
}

// What another plan may do better, since the search stopped before it ruled that out. If more
// pallets are in doubt, running time may be too.
pub type Doubt = more_pallets | less_time

// The best plan that a search found. If there's no doubt, no plan is better.
pub data Improved { plan: Plan, doubt: Doubt? }

// Spends up to this much work on more pallets, and then a quarter as much on less running time. If
// it `saves_spare_work`, the second round also gets what the first didn't need.
pub fn run<Choice: Copy>(
  take improver: Improver,
  work: Int,
  saves_spare_work: Bool,
  choices: [Choice],
  try_rooms: fn(edit Improver, [Choice?; 3], [Layout]),
) -> Improved {
  improver.work_left = work
  try_all(edit improver, choices, try_rooms)
  was_cut_short = improver.is_out_of_work()

  spare_work = if saves_spare_work { max(improver.work_left, 0) } else { 0 }
  improver.aim = :less_time
  improver.work_left = spare_work + work / 4
  try_all(edit improver, choices, try_rooms)

  doubt: Doubt? = if was_cut_short
      and improver.best.loading.pallet_count() < improver.most_pallets {
    :more_pallets
  } else if improver.is_out_of_work() {
    :less_time
  } else {
    none
  }

  Improved { plan: improver.best, doubt }
}
