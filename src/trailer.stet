// The trailer's size and insulation. The ranges here are wider than any road trailer needs, so
// that they only catch a slip such as centimeters for meters.
import json { Json }
import ./balance { Conductance }

pub type Meters = Decimal(3)

pub type Length = Meters where 0.4 <= it <= 30.0
pub type Breadth = Meters where 0.4 <= it <= 5.0
pub type Thickness = Meters where 0.0 <= it <= 1.0
pub type PalletsPerRow = Int where 1 <= it <= 10

// The watts that pass through a square meter for each degree of difference.
pub type UValue = Decimal(3) where 0.01 <= it <= 50.0

// The body is the floor, the roof, the sides and the nose. The walls are the movable ones.
pub data Insulation { body: UValue, doors: UValue, walls: UValue }

pub data Trailer {
  length: Length,
  width: Breadth,
  height: Breadth,
  row_length: Length,
  pallets_per_row: PalletsPerRow,
  wall_thickness: Thickness,
  insulation: Insulation,
} where row_length <= length, "is shorter than one row of pallets"

pub Trailer is Json {
  length as "length_m"
  width as "width_m"
  height as "height_m"
  row_length as "row_length_m"
  wall_thickness as "wall_thickness_m"
  insulation as "insulation_w_m2k"
}

// Returns how many rows of pallets fit beside the walls that make this many compartments.
pub fn Trailer.rows(self, compartments: Int) -> Size {
  require 1 <= compartments <= 3
  claim result == 0 or @row_length * result + @wall_thickness * (compartments - 1) <= @length
  claim @row_length * (result + 1) + @wall_thickness * (compartments - 1) > @length

  floor = @length - @wall_thickness * (compartments - 1)
  if floor < 0.0 { 0 } else { floor.units / @row_length.units }
}

// Where a compartment begins and ends, measured from the nose.
pub data Span { from: Meters, to: Meters }

// Takes each compartment's rows, from front to rear. Each wall stands right behind a row, so the
// last compartment has any length that's left over.
pub fn Trailer.spans(self, rows: [Size]) -> List<Span> {
  require 1 <= rows.size <= 3 and rows.sum() == @rows(rows.size) and rows.all(count => count > 0)
  claim result.size == rows.size
  claim result[0].from == 0.0 and result[rows.size - 1].to == @length
  claim every i in 1..rows.size { result[i].from == result[i - 1].to + @wall_thickness }
  claim every i in 0..rows.size { result[i].to - result[i].from >= @row_length * rows[i] }
  claim every i in 0..rows.size - 1 { result[i].to - result[i].from == @row_length * rows[i] }

  List.filled_by(rows.size, index => {
    from = @row_length * rows[..index].sum() + @wall_thickness * index
    Span {
      from,
      to: if index + 1 == rows.size { @length } else { from + @row_length * rows[index] },
    }
  })
}

// Returns what passes through an area in square millimeters, rounded up to a mW per degree.
fn conductance(area: Int, insulation: UValue) -> Int {
  (area * insulation.units).ceil_div(1_000_000)
}

fn Trailer.cross_section(self) -> Int { @width.units * @height.units }

// Square millimeters times a U-value's units give nW per degree.
const nanowatts_per_milliwatt = 1_000_000

// What passes through a compartment's floor, roof and two sides, and the nose or the doors if it
// has them. It's exact, in nW per degree.
spec fn exact_to_outside(trailer: Trailer, span: Span) -> Int {
  length = span.to.units - span.from.units
  floor = length * trailer.width.units
  side = length * trailer.height.units
  end = trailer.width.units * trailer.height.units
  (2 * floor + 2 * side) * trailer.insulation.body.units
    + (if span.from == 0.0 { end * trailer.insulation.body.units } else { 0 })
    + (if span.to == trailer.length { end * trailer.insulation.doors.units } else { 0 })
}

pub fn Trailer.through_wall(self) -> Conductance {
  // It's never understated, and is less than a mW per degree over.
  spec exact = @width.units * @height.units * @insulation.walls.units
  claim exact <= result * nanowatts_per_milliwatt < exact + nanowatts_per_milliwatt

  conductance(@cross_section(), @insulation.walls)
}

pub fn Trailer.to_outside(self, span: Span) -> Conductance {
  // It's never understated. The body and the doors each add less than a mW per degree.
  spec exact = exact_to_outside(self, span)
  spec roundings = if span.to == @length { 2 } else { 1 }
  claim exact <= result * nanowatts_per_milliwatt < exact + roundings * nanowatts_per_milliwatt

  girth = (@width + @height).units * 2
  nose = if span.from == 0.0 { @cross_section() } else { 0 }
  doors = if span.to == @length { @cross_section() } else { 0 }
  conductance(girth * (span.to - span.from).units + nose, @insulation.body)
    + conductance(doors, @insulation.doors)
}

// A wall hides no surface but the strip that its own edge covers. The nose and the doors are each
// counted once, wherever it stands.
pub proof fn a_wall_hides_only_its_edge(trailer: Trailer, whole: Span, wall: Span) {
  require 0.0 <= whole.from < wall.from <= wall.to < whole.to <= trailer.length
  claim exact_to_outside(trailer, Span { from: whole.from, to: wall.from })
      + exact_to_outside(trailer, wall)
      + exact_to_outside(trailer, Span { from: wall.to, to: whole.to })
    == exact_to_outside(trailer, whole)
}
