// The plates of a layout, as the workshop cuts them.
part proofs/plates

import ./closing { Misfit, NoRoomToTrim }
import ./cost
import ./layout { Layout, Ring }
import ./tank { RectSize }
import ./wall { Coordinate, Hole, Point, Wall }

// `number` is the opening's place in the tank's file. `origin` is where the plate's bottom left
// corner is on the wall, on the same side of 0 degrees as the hole.
pub data Cutout { number: Int, hole: Hole, origin: (Coordinate, Coordinate) }

// Rings are numbered from the bottom, and plates from 0 degrees. `start` and `bottom` place the
// plate's bottom left corner on the wall. `length` is the finished one, and `cut_length` includes
// any allowance that's trimmed off the right end.
pub data Plate {
  ring: Int,
  number: Int,
  start: Int,
  bottom: Int,
  length: Int,
  cut_length: Int,
  height: Int,
  stock: RectSize,
  cutouts: List<Cutout>,
}

// A layout with all its plates, ready to cut. The list, the cutting plan and the drawings are made
// from a Shell, and only `shell_for` makes one.
pub type Shell { pub readonly layout: Layout, pub readonly plates: List<Plate> }
  claim every plate in @plates {
    is_in_place(@layout, plate) and can_be_cut(@layout.wall, plate)
  }
  claim every ring in 1..=@layout.rings.size {
    length_of_ring(@plates, ring) == @layout.wall.circumference
  }

  // Only the closing plates are cut long, and no ring goes without its allowance or gets it twice.
  claim every plate in @plates { has_its_allowance(@layout, plate) }
  claim every ring in 1..=@layout.rings.size {
    cut_length_of_ring(@plates, ring)
      == @layout.wall.circumference + @layout.wall.rules.trim_allowance
  }

  // Put where they say they go, the plates leave no gap in the wall, and don't overlap.
  claim every x in 0..@layout.wall.circumference {
    every y in 0..@layout.wall.height { layers_at(@layout.wall, @plates, x, y) == 1 }
  }

  // Every opening is cut exactly once, in its place, and nothing else is cut.
  claim every number in 1..=@layout.wall.holes.size { times_cut(@plates, number) == 1 }
  claim every plate in @plates {
    every cutout in plate.cutouts {
      is_placed(@layout.wall, plate, cutout) and is_clear_of_edges(@layout.wall, plate, cutout)
    }
  }

// Measures a point of the hole from the plate's bottom left corner.
fn Cutout.on_plate(self, point: Point) -> Point {
  Point { x: point.x - F64(@origin.0), y: point.y - F64(@origin.1) }
}

// This allows a millionth of a millimeter for rounding. Drawings show thousandths.
spec fn is_all_but_within(point: Point, left: Int, right: Int, bottom: Int, top: Int) -> Bool {
  F64(left) - 1e-6 <= point.x <= F64(right) + 1e-6
    and F64(bottom) - 1e-6 <= point.y <= F64(top) + 1e-6
}

pub fn Cutout.center(self) -> Point { @on_plate(@hole.center) }

pub fn Cutout.outline(self) -> List<Point> {
  spec x = @origin.0
  spec y = @origin.1
  claim result.size == @hole.outline.value.size
  claim every at, point in @hole.outline.value {
    (result[at].x + F64(x) - point.x).abs() <= 1e-6
      and (result[at].y + F64(y) - point.y).abs() <= 1e-6
  }

  claim every point in result {
    is_all_but_within(point, @hole.left - x, @hole.right - x, @hole.bottom - y, @hole.top - y)
  }

  @hole.outline.value.map(point => @on_plate(point))
}

fn label(ring: Int, number: Int) -> Text { "R{ring}-P{number}" }

pub fn Plate.label(self) -> Text { label(@ring, @number) }

// How much is trimmed off at fit-up. It's 0 for all but a closing plate.
pub fn Plate.allowance(self) -> Int { @cut_length - @length }

// The smallest sheet that the plate could come from.
pub fn Plate.size(self) -> RectSize { RectSize { width: @height, length: @cut_length } }

// The plate is the part of its ring that runs from its own seam to the next.
spec fn is_in_place(approved: Layout, plate: Plate) -> Bool {
  ring = approved.rings.get(plate.ring - 1) else return false
  ring.seams.get(plate.number - 1) == plate.start
    and plate.length
      == layout.length_after(ring.seams, plate.number - 1, approved.wall.circumference)
    and plate.bottom == ring.bottom
    and plate.bottom + plate.height == ring.top
}

spec fn can_be_cut(wall: Wall, plate: Plate) -> Bool {
  wall.stock.has(plate.stock)
    and wall.rules.min_plate_length <= plate.length <= plate.cut_length <= plate.stock.length
    and wall.rules.min_ring_height <= plate.height <= plate.stock.width
}

spec fn has_its_allowance(approved: Layout, plate: Plate) -> Bool {
  ring = approved.rings.get(plate.ring - 1) else return false
  plate.cut_length == closing.length_to_cut(approved.wall, ring, plate.number - 1)
}

// Whether the plate covers the square millimeter that's above and to the right of this point.
spec fn covers(wall: Wall, plate: Plate, x: Int, y: Int) -> Bool {
  end = plate.start + plate.length
  (plate.start <= x < end or x + wall.circumference < end)
    and plate.bottom <= y < plate.bottom + plate.height
}

spec fn layers_at(wall: Wall, plates: [Plate], x: Int, y: Int) -> Int {
  plates.count(plate => covers(wall, plate, x, y))
}

spec fn length_of_ring(plates: [Plate], ring: Int) -> Int {
  plates.sum(plate => if plate.ring == ring { plate.length } else { 0 })
}

spec fn cut_length_of_ring(plates: [Plate], ring: Int) -> Int {
  plates.sum(plate => if plate.ring == ring { plate.cut_length } else { 0 })
}

spec fn times_cut(plates: [Plate], number: Int) -> Int {
  plates.sum(plate => plate.cutouts.count(cutout => cutout.number == number))
}

// The cutout is the hole of the opening with its number, and when the plate is put in its place,
// the hole is where the wall has it.
spec fn is_placed(wall: Wall, plate: Plate, cutout: Cutout) -> Bool {
  1 <= cutout.number <= wall.holes.size
    and identical(cutout.hole, wall.holes[cutout.number - 1])
    and (cutout.origin.0 - plate.start).floor_mod(wall.circumference) == 0
    and cutout.origin.1 == plate.bottom
}

spec fn is_clear_of_edges(wall: Wall, plate: Plate, cutout: Cutout) -> Bool {
  (hole, (x, y), clearance) = (cutout.hole, cutout.origin, wall.rules.opening_clearance)
  hole.left - x >= clearance
    and x + plate.length - hole.right >= clearance
    and hole.bottom - y >= clearance
    and y + plate.height - hole.top >= clearance
}

// The harm to prevent: a line to cut that comes near an edge of its plate, where there'll be a
// weld. A Shell claims what this requires, for every cutout.
pub proof fn no_cut_is_near_an_edge(wall: Wall, plate: Plate, cutout: Cutout) {
  require can_be_cut(wall, plate), is_clear_of_edges(wall, plate, cutout)

  spec clearance = wall.rules.opening_clearance
  claim every point in cutout.outline() {
    is_all_but_within(
      point,
      clearance,
      plate.length - clearance,
      clearance,
      plate.height - clearance,
    )
  }
}

// Fails, and names each closing plate that fits no stock, if there's no room for the allowance.
pub fn shell_for(approved: Layout) -> Shell {
  claim succeeds == every ring in approved.rings { closing.fits_stock(approved.wall, ring) }
  claim if succeeds { identical(result.layout, approved) }

  spec wall = approved.wall
  var plates = List<Plate>(), misfits = List<Misfit>()
  for at in 0..approved.rings.size {
    invariant misfits.is_empty()
      == every ring in approved.rings[..at] { closing.fits_stock(wall, ring) }
    invariant if misfits.is_empty() {
      every ring in 1..=approved.rings.size {
        length_of_ring(plates, ring) == if ring <= at { wall.circumference } else { 0 }
      }
    }

    invariant if misfits.is_empty() {
      every ring in 1..=approved.rings.size {
        cut_length_of_ring(plates, ring)
          == if ring <= at { wall.circumference + wall.rules.trim_allowance } else { 0 }
      }
    }

    invariant if misfits.is_empty() {
      every x in 0..wall.circumference {
        every y in 0..wall.height {
          layers_at(wall, plates, x, y) == Int(at > 0 and y < approved.rings[at - 1].top)
        }
      }
    }

    row = of_ring(approved, at) catch misfit {
      misfits.push(misfit)
      continue
    }

    plates.append(row)
  }

  if not misfits.is_empty() { fail NoRoomToTrim { misfits } }
  prove every number in 1..=wall.holes.size { times_cut(plates, number) == 1 } by {
    cut_where_covered(wall, plates, number)
  }

  Shell { layout: approved, plates }
}

// Every finished plate of a Layout fits the stock, so only the closing plate can be a Misfit.
fn of_ring(approved: Layout, ring_at: Size) -> List<Plate> {
  require ring_at < approved.rings.size
  claim succeeds == closing.fits_stock(approved.wall, approved.rings[ring_at])
  claim if succeeds {
    result.sum(plate => plate.length) == approved.wall.circumference
  }

  claim if succeeds {
    result.sum(plate => plate.cut_length)
      == approved.wall.circumference + approved.wall.rules.trim_allowance
  }

  claim if succeeds {
    result.map(plate => plate.start) == approved.rings[ring_at].seams
  }

  claim if succeeds {
    every plate in result {
      plate.ring == ring_at + 1
        and is_in_place(approved, plate)
        and can_be_cut(approved.wall, plate)
    }
  }

  claim if succeeds {
    every plate in result {
      has_its_holes(approved.wall, plate) and has_its_allowance(approved, plate)
    }
  }

  claim if succeeds {
    every x in 0..approved.wall.circumference {
      every y in 0..approved.wall.height {
        layers_at(approved.wall, result, x, y)
          == Int(approved.rings[ring_at].bottom <= y < approved.rings[ring_at].top)
      }
    }
  }

  (wall, ring) = (approved.wall, approved.rings[ring_at])
  height = ring.top - ring.bottom
  lengths = layout.plate_lengths(ring.seams, wall.circumference)
  closing_at = closing.plate_among(lengths)
  var plates = List<Plate>()
  for at, length in lengths {
    invariant is_row(approved, ring_at, plates) and plates.size == at
    invariant plates.sum(plate => plate.cut_length)
      == lengths[..at].sum() + if closing_at < at { wall.rules.trim_allowance } else { 0 }

    cut_length = if at == closing_at { length + wall.rules.trim_allowance } else { length }
    stock = cost.stock_for(wall.stock, cut_length, height)
      else fail Misfit { label: label(ring_at + 1, at + 1), length, height }
    blank = Plate {
      ring: ring_at + 1,
      number: at + 1,
      start: ring.seams[at],
      bottom: ring.bottom,
      length,
      cut_length,
      height,
      stock,
      cutouts: [],
    }

    plates.push(with_cutouts(approved, blank))
  }

  prove every x in 0..wall.circumference {
    every y in 0..wall.height {
      layers_at(wall, plates, x, y) == Int(ring.bottom <= y < ring.top)
    }
  } by {
    row_covers(approved, ring_at, plates, x, y)
  }

  plates
}

// No weld crosses a hole, so a hole is in the plate that holds its bottom left corner.
fn with_cutouts(approved: Layout, plate: Plate) -> Plate {
  proved require is_in_place(approved, plate)
  claim identical(result, Plate { ..plate, cutouts: result.cutouts })
  claim has_its_holes(approved.wall, result)

  wall = approved.wall
  var cutouts = List<Cutout>()
  for at, hole in wall.holes {
    invariant every number in 1..=wall.holes.size {
      cutouts.count(cutout => cutout.number == number)
        == Int(number <= at and holds_corner(wall, plate, wall.holes[number - 1]))
    }

    left = (hole.left - plate.start).floor_mod(wall.circumference)
    proof corner_decides(approved, plate, at)
    if left < plate.length and plate.bottom <= hole.bottom < plate.bottom + plate.height {
      cutouts.push(Cutout { number: at + 1, hole, origin: (hole.left - left, plate.bottom) })
    }
  }

  Plate { ..plate, cutouts }
}
