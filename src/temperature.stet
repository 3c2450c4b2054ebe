// Temperatures, which are in tenths of a degree throughout, and ranges of them.
import json { Json }

pub type Degrees = Decimal(1)

pub const lowest: Degrees = -80.0
pub const highest: Degrees = 80.0

pub type Celsius = Degrees where lowest <= it <= highest

// The distance between two settings of a thermostat's dial.
pub type DialStep = Degrees where 0.1 <= it <= 5.0

// A dial's setting may be almost a step below the lowest temperature that a job can give.
pub type Setting = Degrees where lowest - 5.0 < it <= highest

// Both ends are part of the range.
pub data Range { min: Celsius, max: Celsius } where min <= max, "has its min above its max"

pub Range is Json

pub fn Range.has(self, temperature: Degrees) -> Bool { @min <= temperature <= @max }

// Returns the temperatures that are in both ranges, or none if there aren't any.
pub fn Range.overlap(self, other: Range) -> Range? {
  claim (result is none) == (@max < other.min or other.max < @min)
  claim if result is some(shared) {
    every t: Degrees { shared.has(t) == (@has(t) and other.has(t)) }
  }

  low = max(@min, other.min)
  high = min(@max, other.max)
  if low <= high { Range { min: low, max: high } } else { none }
}

test "ranges that only touch overlap in one temperature" {
  milk = Range { min: 1.0, max: 4.0 }
  expect milk.overlap(Range { min: 4.0, max: 8.0 }) == Range { min: 4.0, max: 4.0 }
  expect milk.overlap(Range { min: 4.1, max: 8.0 }) is none
}
