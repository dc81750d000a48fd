// The plates of a layout, as the workshop cuts them.
import ./cost
import ./layout { Layout, Ring }
import ./tank { Stock }
import ./wall { Hole, Point, Wall }

// `number` is the opening's place in the tank's file. `origin` is where the plate's bottom left
// corner is on the wall, on the same side of 0 degrees as the hole.
pub data Cutout { number: Int, hole: Hole, origin: (Int, Int) }

// Rings are numbered from the bottom, and plates from 0 degrees. `start` and `bottom` place the
// plate's bottom left corner on the wall.
pub data Plate {
  ring: Int,
  number: Int,
  start: Int,
  bottom: Int,
  length: Int,
  height: Int,
  stock: Stock,
  cutouts: List<Cutout>,
}

// Measures a point of the hole from the plate's bottom left corner.
fn Cutout.on_plate(self, point: Point) -> Point {
  Point { x: point.x - F64(@origin.0), y: point.y - F64(@origin.1) }
}

pub fn Cutout.center(self) -> Point { @on_plate(@hole.center) }

pub fn Cutout.outline(self) -> List<Point> { @hole.outline.value.map(point => @on_plate(point)) }

pub fn Plate.label(self) -> Text { "R{@ring}-P{@number}" }

pub fn of_layout(approved: Layout) -> List<Plate> {
  var plates = List<Plate>()
  for at in 0..approved.rings.size { plates.append(of_ring(approved, at)) }
  plates
}

pub fn of_ring(approved: Layout, ring_at: Size) -> List<Plate> {
  require ring_at < approved.rings.size
  claim result.sum(plate => plate.length) == approved.wall.circumference
  claim result.map(plate => plate.start) == approved.rings[ring_at].seams
  claim every plate in result {
    approved.wall.stock.has(plate.stock)
      and approved.wall.rules.min_plate_length <= plate.length <= plate.stock.length
      and approved.wall.rules.min_ring_height <= plate.height <= plate.stock.width
  }

  (wall, ring) = (approved.wall, approved.rings[ring_at])
  height = ring.top - ring.bottom
  lengths = layout.plate_lengths(ring.seams, wall.circumference)
  var plates = List<Plate>()
  for at, length in lengths {
    plates.push(Plate {
      ring: ring_at + 1,
      number: at + 1,
      start: ring.seams[at],
      bottom: ring.bottom,
      length,
      height,
      stock: cost.stock_for(wall.stock, length, height)
        else panic("an approved plate fits the stock"),
      cutouts: cutouts(wall, ring, ring.seams[at], length),
    })
  }

  plates
}

// No weld crosses a hole, so a hole is in the plate that holds its bottom left corner.
fn cutouts(wall: Wall, ring: Ring, start: Int, length: Int) -> List<Cutout> {
  var found = List<Cutout>()
  for at, hole in wall.holes {
    left = (hole.left - start).floor_mod(wall.circumference)
    if left < length and ring.bottom <= hole.bottom < ring.top {
      found.push(Cutout { number: at + 1, hole, origin: (hole.left - left, ring.bottom) })
    }
  }

  found
}
