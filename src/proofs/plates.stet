// The lemmas behind the claims in plates.stet.
part of plates

// The plates are the first few of this ring, in order.
spec fn is_row(approved: Layout, ring_at: Int, plates: [Plate]) -> Bool {
  every at, plate in plates {
    plate.ring == ring_at + 1 and plate.number == at + 1 and is_in_place(approved, plate)
  }
}

// A row covers each place once, from the ring's first seam to the seam where the row ends.
proof fn row_covers(approved: Layout, ring_at: Int, plates: [Plate], x: Int, y: Int) {
  require 0 <= ring_at < approved.rings.size, 0 <= x < approved.wall.circumference
  require is_row(approved, ring_at, plates), plates.size <= approved.rings[ring_at].seams.size

  spec ring = approved.rings[ring_at]
  spec end = ring.seams.get(plates.size) else (ring.seams[0] + approved.wall.circumference)
  claim ring.seams[0] <= end <= ring.seams[0] + approved.wall.circumference
  claim layers_at(approved.wall, plates, x, y) == Int(
    ring.bottom <= y < ring.top
      and (ring.seams[0] <= x < end or x + approved.wall.circumference < end)
  )

  if plates.last() is some(plate) {
    earlier = plates[..plates.size - 1]
    row_covers(approved, ring_at, earlier, x, y)
  }
}

spec fn holds_corner(wall: Wall, plate: Plate, hole: Hole) -> Bool {
  covers(wall, plate, hole.left.floor_mod(wall.circumference), hole.bottom)
}

// The plate has a cutout for each hole whose bottom left corner it covers, and no others.
spec fn has_its_holes(wall: Wall, plate: Plate) -> Bool {
  (every cutout in plate.cutouts {
    is_placed(wall, plate, cutout) and is_clear_of_edges(wall, plate, cutout)
  })
    and every number in 1..=wall.holes.size {
      plate.cutouts.count(cutout => cutout.number == number)
        == Int(holds_corner(wall, plate, wall.holes[number - 1]))
    }
}

proof fn cut_where_covered(wall: Wall, plates: [Plate], number: Int) {
  require 1 <= number <= wall.holes.size, every plate in plates { has_its_holes(wall, plate) }

  spec hole = wall.holes[number - 1]
  claim times_cut(plates, number)
    == layers_at(wall, plates, hole.left.floor_mod(wall.circumference), hole.bottom)
}

// A plate that covers a hole's corner has all of the hole, with the clearance around it.
proof fn corner_decides(approved: Layout, plate: Plate, hole_at: Int) {
  require is_in_place(approved, plate), 0 <= hole_at < approved.wall.holes.size

  spec wall = approved.wall
  spec hole = wall.holes[hole_at]
  spec left = (hole.left - plate.start).floor_mod(wall.circumference)
  spec clearance = wall.rules.opening_clearance
  claim holds_corner(wall, plate, hole)
    == (left < plate.length and plate.bottom <= hole.bottom < plate.bottom + plate.height)
  claim (hole.left - left - plate.start).floor_mod(wall.circumference) == 0
  claim if holds_corner(wall, plate, hole) {
    clearance <= left
      and left + hole.right - hole.left + clearance <= plate.length
      and plate.bottom + clearance <= hole.bottom
      and hole.top + clearance <= plate.bottom + plate.height
  }

  ring = approved.rings[plate.ring - 1]
  turns = (hole.left - plate.start).floor_div(wall.circumference)
  if holds_corner(wall, plate, hole) {
    layout.seam_misses_hole(approved, plate.ring - 1, plate.number - 1, hole_at, turns)
    if plate.number < ring.seams.size {
      layout.seam_misses_hole(approved, plate.ring - 1, plate.number, hole_at, turns)
    } else {
      layout.seam_misses_hole(approved, plate.ring - 1, 0, hole_at, turns + 1)
    }
  }
}
