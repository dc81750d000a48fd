// The rules that a layout has to follow. The search only proposes rings, and `approve` decides.
// Only `approve` makes a Layout. It settles where the welds go, without regard to the trim
// allowance, and `plates.shell_for` then turns it into plates to cut.
import ./wall { Circumference, Hole, Wall }

// A seam is a vertical weld, given by its x. Each plate runs from one seam to the next, and the
// last one runs across 0 degrees to the first seam.
pub data Ring { bottom: Int, top: Int, seams: List<Int> }

// The rings go from the bottom up.
pub type Layout { pub readonly wall: Wall, pub readonly rings: List<Ring> }
  claim fills_height(@wall, @rings)
  claim every ring in @rings { can_be_made(@wall, ring) }
  claim every hole in @wall.holes { lies_between(@wall, hole, 0, @wall.height) }
  claim every ring in @rings {
    every hole in @wall.holes { welds_miss(@wall, ring, hole) }
  }
  claim every at in 1..@rings.size { are_staggered(@wall, @rings[at - 1], @rings[at]) }

// The same rules, for rings that have only been proposed.
spec fn follows_rules(wall: Wall, rings: [Ring]) -> Bool {
  fills_height(wall, rings)
    and (every ring in rings { can_be_made(wall, ring) })
    and (every hole in wall.holes { lies_between(wall, hole, 0, wall.height) })
    and (every ring in rings {
      every hole in wall.holes { welds_miss(wall, ring, hole) }
    })
    and every at in 1..rings.size { are_staggered(wall, rings[at - 1], rings[at]) }
}

spec fn fills_height(wall: Wall, rings: [Ring]) -> Bool {
  rings.size > 0
    and rings[0].bottom == 0
    and rings[rings.size - 1].top == wall.height
    and every at in 1..rings.size { rings[at].bottom == rings[at - 1].top }
}

pub spec fn length_after(seams: [Int], at: Int, circumference: Int) -> Int {
  if not 0 <= at < seams.size { return 0 }
  if at + 1 < seams.size { seams[at + 1] - seams[at] } else { seams[0] + circumference - seams[at] }
}

spec fn can_be_made(wall: Wall, ring: Ring) -> Bool {
  ring.top - ring.bottom >= wall.rules.min_ring_height
    and ring.seams.size > 0
    and (every seam in ring.seams { 0 <= seam < wall.circumference })
    and every at in 0..ring.seams.size {
      length = length_after(ring.seams, at, wall.circumference)
      length >= wall.rules.min_plate_length and any stock in wall.stock {
        stock.length >= length and stock.width >= ring.top - ring.bottom
      }
    }
}

spec fn lies_between(wall: Wall, hole: Hole, bottom: Int, top: Int) -> Bool {
  hole.bottom - bottom >= wall.rules.opening_clearance
    and top - hole.top >= wall.rules.opening_clearance
}

spec fn carried(x: Int, turns: Int, circumference: Int) -> Int { x + turns * circumference }

// Whether x is outside the stretch from low to high, however many times it's carried around.
spec fn never_between(x: Int, low: Int, high: Int, circumference: Int) -> Bool {
  every turns: Int { not low < carried(x, turns, circumference) < high }
}

spec fn welds_miss(wall: Wall, ring: Ring, hole: Hole) -> Bool {
  clearance = wall.rules.opening_clearance
  if hole.bottom - ring.top >= clearance or ring.bottom - hole.top >= clearance { return true }
  lies_between(wall, hole, ring.bottom, ring.top) and every seam in ring.seams {
    never_between(seam, hole.left - clearance, hole.right + clearance, wall.circumference)
  }
}

spec fn are_staggered(wall: Wall, lower: Ring, upper: Ring) -> Bool {
  stagger = wall.rules.seam_stagger
  every below in lower.seams {
    every above in upper.seams {
      never_between(above, below - stagger, below + stagger, wall.circumference)
    }
  }
}

// The harm that the rules are there to prevent: a point of a weld that's near a point of a hole.
pub proof fn no_weld_is_near_a_hole(
  layout: Layout,
  ring: Ring,
  hole: Hole,
  x: Int,
  y: Int,
  turns: Int,
) {
  require layout.rings.has(ring), layout.wall.holes.has(hole)
  require y == ring.bottom or y == ring.top or (ring.seams.has(x) and ring.bottom <= y <= ring.top)

  spec clearance = layout.wall.rules.opening_clearance
  spec around = carried(x, turns, layout.wall.circumference)
  claim max(max(hole.left - around, around - hole.right), max(hole.bottom - y, y - hole.top))
    >= clearance
}

// A ring that a hole starts in has all of the hole, and none of its seams comes near it.
pub proof fn seam_misses_hole(
  layout: Layout,
  ring_at: Int,
  seam_at: Int,
  hole_at: Int,
  turns: Int,
) {
  require 0 <= ring_at < layout.rings.size, 0 <= seam_at < layout.rings[ring_at].seams.size
  require 0 <= hole_at < layout.wall.holes.size, turns.abs() <= 2_000_000
  require layout.rings[ring_at].bottom
    <= layout.wall.holes[hole_at].bottom
    < layout.rings[ring_at].top

  spec ring = layout.rings[ring_at]
  spec hole = layout.wall.holes[hole_at]
  spec clearance = layout.wall.rules.opening_clearance
  spec around = carried(ring.seams[seam_at], turns, layout.wall.circumference)
  claim lies_between(layout.wall, hole, ring.bottom, ring.top)
  claim around <= hole.left - clearance or hole.right + clearance <= around
}

// Returns the length of the plate that starts at each seam.
pub fn plate_lengths(seams: [Int], circumference: Circumference) -> List<Int> {
  require seams.size > 0
  claim result.sum() == circumference
  claim result.size == seams.size
  claim every at, length in result { length == length_after(seams, at, circumference) }

  var lengths = List<Int>()
  for at in 1..seams.size {
    invariant lengths.sum() == seams[at - 1] - seams[0]

    lengths.push(seams[at] - seams[at - 1])
  }

  lengths.push(seams[0] + circumference - seams[seams.size - 1])
  lengths
}

// Returns a layout if the rings follow every rule.
pub fn approve(take wall: Wall, take rings: List<Ring>) -> Layout? {
  claim (result is not none) == follows_rules(old wall, old rings)
  claim if result is some(layout) {
    identical(layout.wall, old wall) and layout.rings == old rings
  }

  if (try rings.first()).bottom != 0 or (try rings.last()).top != wall.height { return none }
  if not wall.holes.all(hole => is_inside(wall, hole, 0, wall.height)) { return none }
  for at, ring in rings {
    if not fits_stock(wall, ring) { return none }
    if not wall.holes.all(hole => is_clear_of(wall, ring, hole)) { return none }
    if at > 0 and not rests_on(wall, rings[at - 1], ring) { return none }
  }

  Layout { wall, rings }
}

fn fits_stock(wall: Wall, ring: Ring) -> Bool {
  claim result == can_be_made(wall, ring)

  height = ring.top - ring.bottom
  if height < wall.rules.min_ring_height or ring.seams.is_empty() { return false }
  if not ring.seams.all(seam => 0 <= seam < wall.circumference) { return false }
  plate_lengths(ring.seams, wall.circumference).all(length => {
    length >= wall.rules.min_plate_length
      and wall.stock.any(stock => length <= stock.length and height <= stock.width)
  })
}

pub fn is_inside(wall: Wall, hole: Hole, bottom: Int, top: Int) -> Bool {
  clearance = wall.rules.opening_clearance
  bottom + clearance <= hole.bottom and hole.top + clearance <= top
}

fn is_clear_of(wall: Wall, ring: Ring, hole: Hole) -> Bool {
  claim result == welds_miss(wall, ring, hole)

  clearance = wall.rules.opening_clearance
  if ring.top + clearance <= hole.bottom or hole.top + clearance <= ring.bottom { return true }
  is_inside(wall, hole, ring.bottom, ring.top) and ring.seams.all(seam => {
    is_outside(seam, hole.left - clearance, hole.right + clearance, wall.circumference)
  })
}

fn rests_on(wall: Wall, lower: Ring, upper: Ring) -> Bool {
  claim result == (upper.bottom == lower.top and are_staggered(wall, lower, upper))

  stagger = wall.rules.seam_stagger
  upper.bottom == lower.top and lower.seams.all(below => {
    upper.seams.all(
      above => is_outside(above, below - stagger, below + stagger, wall.circumference)
    )
  })
}

fn is_outside(x: Int, low: Int, high: Int, circumference: Circumference) -> Bool {
  claim result == never_between(x, low, high, circumference)

  // These are the fewest turns that carry x past `low`.
  turns = (low - x).floor_div(circumference) + 1
  prove low < carried(x, turns, circumference)
  x + turns * circumference >= high
}
