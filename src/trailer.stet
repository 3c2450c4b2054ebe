// The trailer's size and insulation. The ranges here are wider than any road trailer needs, so
// that they only catch a slip such as centimeters for meters.
import json { Json }

pub type Meters = Decimal(3)

pub type Length = Meters where 0.4 <= it <= 30.0
pub type Breadth = Meters where 0.4 <= it <= 5.0
pub type Thickness = Meters where 0.0 <= it <= 1.0
pub type PalletsPerRow = Int where 1 <= it <= 10

// The watts that pass through a square meter for each degree of difference.
pub type UValue = Decimal(3) where 0.01 <= it <= 50.0

// The body is the floor, the roof, the sides and the nose. The walls are the movable ones.
pub data Insulation { body: UValue, doors: UValue, walls: UValue }

pub data Trailer {
  length: Length,
  width: Breadth,
  height: Breadth,
  row_length: Length,
  pallets_per_row: PalletsPerRow,
  wall_thickness: Thickness,
  insulation: Insulation,
} where row_length <= length, "is shorter than one row of pallets"

pub Trailer is Json {
  length as "length_m"
  width as "width_m"
  height as "height_m"
  row_length as "row_length_m"
  wall_thickness as "wall_thickness_m"
  insulation as "insulation_w_m2k"
}
