// Finds the holes that run into each other, which is most likely a slip in an angle or a height.
import math { tau }
import ./tank { Name }
import ./wall { Hole, Wall, to_float }

// Each step keeps two thirds of a stretch of wall, so this many bring 100 m down to a micrometer.
const narrowing_steps = 46

// `first` is the opening that comes earlier in the tank's file.
pub data Overlap { first: Name, second: Name }

// `names` has each opening that's in any of the pairs.
pub type Overlaps { pub readonly pairs: List<Overlap>, names: Set<Name> }

pub fn Overlap.text(self) -> Text { "\"{@first}\" and \"{@second}\" overlap" }

pub fn Overlaps.has_opening(self, name: Name) -> Bool { @names.has(name) }

pub fn find_all(wall: Wall) -> Overlaps {
  var pairs = List<Overlap>()
  for at, second in wall.holes {
    for first in wall.holes[..at] {
      if run_together(wall, first, second) {
        pairs.push(Overlap { first: first.opening.name, second: second.opening.name })
      }
    }
  }

  names = Set.of(pairs.flat_map(pair => [pair.first, pair.second]))
  Overlaps { pairs, names }
}

// Across the stretch of wall that the holes share, their heights add up to a curve with one peak.
// This closes in on the peak, which is where they come nearest.
fn run_together(wall: Wall, first: Hole, second: Hole) -> Bool {
  if first.top <= second.bottom or second.top <= first.bottom { return false }
  around = F64(wall.circumference)
  apart = (first.center.x - second.center.x).abs()
  second_x = min(apart, around - apart)
  var left = max(-first.flat_width / 2.0, second_x - second.flat_width / 2.0)
  var right = min(first.flat_width / 2.0, second_x + second.flat_width / 2.0)
  if right <= left { return false }

  for _ in 0..narrowing_steps {
    third = (right - left) / 3.0
    reaches = [left + third, right - third].map(x => {
      half_height_at(wall, first, x) + half_height_at(wall, second, x - second_x)
    })

    if reaches.any(reach => (first.center.y - second.center.y).abs() < reach) { return true }
    if reaches[0] < reaches[1] { left += third } else { right -= third }
  }

  false
}

// `offset` is measured on the flat wall from the hole's center, and is inside the hole.
fn half_height_at(wall: Wall, hole: Hole, offset: F64) -> F64 {
  if hole.opening.shape is :rectangle(_, _) { return hole.flat_height() / 2.0 }
  rolled = F64(wall.inside_diameter) * (tau * offset / F64(wall.circumference)).sin()
  share = rolled / to_float(hole.opening.shape.width())
  hole.flat_height() / 2.0 * (1.0 - share * share).sqrt()
}
