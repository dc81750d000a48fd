// The lemmas behind the claims in plates.stet.
part of plates

// The plates are the first few of this ring, in order.
spec fn is_row(approved: Layout, ring_at: Int, plates: [Plate]) -> Bool {
  every at, plate in plates {
    plate.ring == ring_at + 1 and plate.number == at + 1 and is_in_place(approved, plate)
  }
}

// A row covers each place once, from the ring's first seam to the seam where the row ends.
proof fn row_covers(approved: Layout, ring_at: Int, plates: [Plate], x: Int, y: Int) {
  require 0 <= ring_at < approved.rings.size, 0 <= x < approved.wall.circumference
  require is_row(approved, ring_at, plates), plates.size <= approved.rings[ring_at].seams.size

  spec ring = approved.rings[ring_at]
  spec end = ring.seams.get(plates.size) else (ring.seams[0] + approved.wall.circumference)
  claim ring.seams[0] <= end <= ring.seams[0] + approved.wall.circumference
  claim layers_at(approved.wall, plates, x, y) == Int(
    ring.bottom <= y < ring.top
      and (ring.seams[0] <= x < end or x + approved.wall.circumference < end)
  )

  if plates.last() is some(plate) {
    earlier = plates[..plates.size - 1]
    row_covers(approved, ring_at, earlier, x, y)
    prove plate.start == ring.seams[earlier.size] and plate.start + plate.length == end
    prove plate.bottom == ring.bottom and plate.bottom + plate.height == ring.top
    prove plate.length > 0
    prove layers_at(approved.wall, plates, x, y)
      == layers_at(approved.wall, earlier, x, y) + Int(covers(approved.wall, plate, x, y))
  }
}
