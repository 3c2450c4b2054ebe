// Where the walls and the pallets are. Pallets only move through `Loading.put`, which keeps the
// rules about slots and sharing. Whether the unit can cool them is for the plan module to say.
import ./balance { heat_per_watt }
import ./cooling { Load, Zone }
import ./job { Goods, Job }
import ./obstacle { Obstacle }
import ./temperature { Range }
import ./trailer { Span }

// The space between two walls. Each layer of the program has its own view of it, and they all
// number it alike, from 0 at the nose:
// - A room is one that a search is still filling. Its pallets end up in a Compartment.
// - A Compartment has real pallets in real slots, and is what the page shows.
// - A cooling.Zone is all of a Compartment that matters to the unit: its insulation, its produce
//   heat and its safe range.
// - A balance.Cell is a Zone as the solver sees it, with settings in place of the safe range.
//
// `pallets` has the position in the job's goods of each slot's pallet, row by row from the front.
// The slots past its end are empty.
pub data Compartment { span: Span, rows: Size, pallets: List<Size>, zone: Zone }

// `outer` allows every temperature that `inner` does.
spec fn covers(outer: Range, inner: Range) -> Bool {
  outer.min <= inner.min and inner.max <= outer.max
}

spec fn is_sound(compartment: Compartment, job: Job) -> Bool {
  compartment.pallets.size <= compartment.rows * job.trailer.pallets_per_row
    and every goods in compartment.pallets {
      goods < job.goods.size
        and compartment.zone.range is some(shared)
        and covers(job.goods[goods].range, shared)
    }
}

// The range is no narrower than the goods make it, so that no plan is refused over nothing.
spec fn is_lenient(compartment: Compartment, job: Job) -> Bool {
  shared = compartment.zone.range else return compartment.pallets.size == 0
  compartment.pallets.any(goods => job.goods.get(goods)?.range.min == shared.min)
    and compartment.pallets.any(goods => job.goods.get(goods)?.range.max == shared.max)
}

// The compartment is long enough for its rows, and the unit is told its true insulation and heat.
spec fn is_measured(compartment: Compartment, job: Job) -> Bool {
  span = compartment.span
  heat = compartment.pallets.sum(goods => job.goods.get(goods)?.heat.units else 0)
  span.to - span.from >= job.trailer.row_length * compartment.rows
    and compartment.zone.to_outside == job.trailer.to_outside(span)
    and compartment.zone.produce * 10 == heat * heat_per_watt
}

pub type Loading {
  pub readonly job: Frozen<Job>,
  pub readonly compartments: List<Compartment>,
  pub readonly left_behind: List<Size>,  // How many pallets, for each of the job's goods.
}
  claim 1 <= @compartments.size <= @job.unit.evaporators.size
  claim @left_behind.size == @job.goods.size

  // Every pallet is in one slot or is left behind.
  claim every goods in 0..@job.goods.size {
    @compartments.sum(each => each.pallets.count(pallet => pallet == goods)) + @left_behind[goods]
      == @job.goods[goods].pallets
  }

  // No compartment has more pallets than slots, and its range suits every one of them.
  claim every compartment in @compartments { is_sound(compartment, @job) }
  claim every compartment in @compartments { is_lenient(compartment, @job) }
  claim every compartment in @compartments { is_measured(compartment, @job) }

  // The compartments and their walls run from the nose to the doors.
  claim @compartments[0].span.from == 0.0
  claim @compartments[@compartments.size - 1].span.to == @job.trailer.length
  claim every i in 1..@compartments.size {
    @compartments[i].span.from == @compartments[i - 1].span.to + @job.trailer.wall_thickness
  }

pub proof fn only_overlapping_goods_share(loading: Loading) {
  claim every compartment in loading.compartments {
    every one in compartment.pallets {
      every other in compartment.pallets {
        loading.job.goods[one].range.min <= loading.job.goods[other].range.max
      }
    }
  }
}

// Returns an empty trailer, with this many rows in each compartment from front to rear.
pub fn Loading.new(job: Frozen<Job>, rows: [Size]) -> Loading {
  require 1 <= rows.size <= job.unit.evaporators.size
  claim identical(result.job, job)

  spans = job.trailer.spans(rows)
  compartments = List.filled_by(rows.size, index => {
    span = spans[index]
    zone = Zone { to_outside: job.trailer.to_outside(span), produce: 0, range: none }
    Compartment { span, rows: rows[index], pallets: [], zone }
  })

  Loading { job, compartments, left_behind: job.goods.map(goods => goods.pallets) }
}

// Returns the zone with more pallets, or none if no temperature would suit all of them.
pub fn with_pallets(zone: Zone, goods: Goods, count: Size) -> Zone? {
  range = if zone.range is some(shared) { try shared.overlap(goods.range) } else { goods.range }
  Zone { ..zone, range, produce: zone.produce + count * goods.pallet_heat() }
}

// The reason that's given for refusing a pallet is true.
pub spec fn is_fair(obstacle: Obstacle, loading: Loading, goods: Size, index: Size) -> Bool {
  job = loading.job
  target = loading.compartments[index]
  is_full = target.pallets.size == target.rows * job.trailer.pallets_per_row
  match obstacle {
    :no_free_slot => is_full
    :no_overlap => not is_full and any other in target.pallets {
      job.goods[other].range.overlap(job.goods[goods].range) is none
    }
    :no_setting(_) | :weather(_, _) => false
  }
}

// That one pallet was added to that compartment, and no wall or other pallet has moved.
pub spec fn has_one_more(after: Loading, before: Loading, goods: Size, index: Size) -> Bool {
  identical(after.job, before.job)
    and after.compartments.size == before.compartments.size
    and every i, was in before.compartments {
      now = after.compartments[i]
      now.span == was.span
        and now.rows == was.rows
        and now.pallets == if i == index { was.pallets + [goods] } else { was.pallets }
    }
}

// Moves a pallet that's left behind into a compartment's next free slot.
pub fn Loading.put(edit self, goods: Size, index: Size) {
  require goods < @left_behind.size and @left_behind[goods] > 0 and index < @compartments.size
  claim identical(@job, old @job)
  claim if fails { identical(self, old self) }
  claim if fails obstacle { is_fair(obstacle, old self, goods, index) }
  claim if succeeds { has_one_more(self, old self, goods, index) }

  edit compartment = @compartments[index]
  if compartment.pallets.size >= compartment.rows * @job.trailer.pallets_per_row {
    fail Obstacle.no_free_slot
  }

  compartment.zone =
    with_pallets(compartment.zone, @job.goods[goods], 1) else fail Obstacle.no_overlap
  compartment.pallets.push(goods)
  @left_behind[goods] -= 1
}

// Returns the same walls and pallets, for a job that has the same goods and trailer.
pub fn Loading.for_job(self, job: Frozen<Job>) -> Loading {
  require job.goods == @job.goods and job.trailer == @job.trailer
  require @compartments.size <= job.unit.evaporators.size
  claim identical(result.job, job) and identical(result.compartments, @compartments)

  Loading { ..self, job }
}

pub fn Loading.pallet_count(self) -> Int { @compartments.sum(each => each.pallets.size) }

pub fn Loading.load(self) -> Load {
  claim result.zones == @compartments.map(each => each.zone)
  claim result.wall == @job.trailer.through_wall()

  Load { zones: @compartments.map(each => each.zone), wall: @job.trailer.through_wall() }
}
