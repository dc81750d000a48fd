// The plates of a layout, as the workshop cuts them.
part proofs/plates

import ./cost
import ./layout { Layout, Ring }
import ./tank { Stock }
import ./wall { Hole, Point, Wall }

// `number` is the opening's place in the tank's file. `origin` is where the plate's bottom left
// corner is on the wall, on the same side of 0 degrees as the hole.
pub data Cutout { number: Int, hole: Hole, origin: (Int, Int) }

// Rings are numbered from the bottom, and plates from 0 degrees. `start` and `bottom` place the
// plate's bottom left corner on the wall.
pub data Plate {
  ring: Int,
  number: Int,
  start: Int,
  bottom: Int,
  length: Int,
  height: Int,
  stock: Stock,
  cutouts: List<Cutout>,
}

// Measures a point of the hole from the plate's bottom left corner.
fn Cutout.on_plate(self, point: Point) -> Point {
  Point { x: point.x - F64(@origin.0), y: point.y - F64(@origin.1) }
}

pub fn Cutout.center(self) -> Point { @on_plate(@hole.center) }

pub fn Cutout.outline(self) -> List<Point> { @hole.outline.value.map(point => @on_plate(point)) }

pub fn Plate.label(self) -> Text { "R{@ring}-P{@number}" }

// The plate is the part of its ring that runs from its own seam to the next.
spec fn is_in_place(approved: Layout, plate: Plate) -> Bool {
  ring = approved.rings.get(plate.ring - 1) else return false
  ring.seams.get(plate.number - 1) == plate.start
    and plate.length
      == layout.length_after(ring.seams, plate.number - 1, approved.wall.circumference)
    and plate.bottom == ring.bottom
    and plate.bottom + plate.height == ring.top
}

spec fn can_be_cut(wall: Wall, plate: Plate) -> Bool {
  wall.stock.has(plate.stock)
    and wall.rules.min_plate_length <= plate.length <= plate.stock.length
    and wall.rules.min_ring_height <= plate.height <= plate.stock.width
}

// Whether the plate covers the square millimeter that's above and to the right of this point.
spec fn covers(wall: Wall, plate: Plate, x: Int, y: Int) -> Bool {
  end = plate.start + plate.length
  (plate.start <= x < end or x + wall.circumference < end)
    and plate.bottom <= y < plate.bottom + plate.height
}

spec fn layers_at(wall: Wall, plates: [Plate], x: Int, y: Int) -> Int {
  plates.count(plate => covers(wall, plate, x, y))
}

spec fn length_of_ring(plates: [Plate], ring: Int) -> Int {
  plates.sum(plate => if plate.ring == ring { plate.length } else { 0 })
}

// The cutting list and all the drawings are made from these plates.
pub fn of_layout(approved: Layout) -> List<Plate> {
  spec wall = approved.wall
  claim every plate in result { is_in_place(approved, plate) and can_be_cut(wall, plate) }
  claim every ring in 1..=approved.rings.size { length_of_ring(result, ring) == wall.circumference }

  // Put where they say they go, the plates leave no gap in the wall, and don't overlap.
  claim every x in 0..wall.circumference {
    every y in 0..wall.height { layers_at(wall, result, x, y) == 1 }
  }

  var plates = List<Plate>()
  for at in 0..approved.rings.size {
    invariant every plate in plates { is_in_place(approved, plate) and can_be_cut(wall, plate) }
    invariant every ring in 1..=approved.rings.size {
      length_of_ring(plates, ring) == if ring <= at { wall.circumference } else { 0 }
    }

    invariant every x in 0..wall.circumference {
      every y in 0..wall.height {
        layers_at(wall, plates, x, y) == Int(at > 0 and y < approved.rings[at - 1].top)
      }
    }

    plates.append(of_ring(approved, at))
  }

  plates
}

pub fn of_ring(approved: Layout, ring_at: Size) -> List<Plate> {
  require ring_at < approved.rings.size
  claim result.sum(plate => plate.length) == approved.wall.circumference
  claim result.map(plate => plate.start) == approved.rings[ring_at].seams
  claim every plate in result {
    plate.ring == ring_at + 1 and is_in_place(approved, plate) and can_be_cut(approved.wall, plate)
  }

  claim every x in 0..approved.wall.circumference {
    every y in 0..approved.wall.height {
      layers_at(approved.wall, result, x, y)
        == Int(approved.rings[ring_at].bottom <= y < approved.rings[ring_at].top)
    }
  }

  (wall, ring) = (approved.wall, approved.rings[ring_at])
  height = ring.top - ring.bottom
  lengths = layout.plate_lengths(ring.seams, wall.circumference)
  var plates = List<Plate>()
  for at, length in lengths {
    invariant is_row(approved, ring_at, plates) and plates.size == at

    plates.push(Plate {
      ring: ring_at + 1,
      number: at + 1,
      start: ring.seams[at],
      bottom: ring.bottom,
      length,
      height,
      stock: cost.stock_for(wall.stock, length, height)
        else panic("an approved plate fits the stock"),
      cutouts: cutouts(wall, ring, ring.seams[at], length),
    })
  }

  prove every x in 0..wall.circumference {
    every y in 0..wall.height {
      layers_at(wall, plates, x, y) == Int(ring.bottom <= y < ring.top)
    }
  } by {
    row_covers(approved, ring_at, plates, x, y)
  }

  plates
}

// No weld crosses a hole, so a hole is in the plate that holds its bottom left corner.
fn cutouts(wall: Wall, ring: Ring, start: Int, length: Int) -> List<Cutout> {
  var found = List<Cutout>()
  for at, hole in wall.holes {
    left = (hole.left - start).floor_mod(wall.circumference)
    if left < length and ring.bottom <= hole.bottom < ring.top {
      found.push(Cutout { number: at + 1, hole, origin: (hole.left - left, ring.bottom) })
    }
  }

  found
}
