import ./samples { gap, pipe, tank_with }
import ./tank { Degrees, FineLength, Shape }

test "the circumference is measured at the middle of the plate" {
  expect unroll(tank_with([])).circumference == 6293  // pi * 2003 is 6292.6.
  expect unroll(Tank { ..tank_with([]), thickness: 10 }).circumference == 6315
}

test "a hole is stretched around the tank, and not up it" {
  // A pipe half as wide as the tank takes up 60 degrees of it.
  hole = unroll(tank_with([pipe("A", 90, 800, 1000)])).holes[0]
  expect hole.center == Point { x: 1573.25, y: 800.0 }
  expect hole.flat_width.to_fixed(2) == "1048.83" and hole.flat_height() == 1000.0
  expect (hole.left, hole.right, hole.bottom, hole.top) == (1048, 2098, 300, 1300)
}

test "a hole at 0 or 360 degrees hangs over the edge of the drawing" {
  holes = unroll(tank_with([pipe("A", 0, 800, 60.3), pipe("B", 360, 800, 60.3)])).holes
  expect holes.map(hole => (hole.left, hole.right)) == [(-31, 31), (6262, 6324)]
}

test "the largest and smallest holes fit the largest and smallest tanks" {
  (angle, height) = (each<Degrees>(0, 360), each(0, 100_000))
  widest = Opening { name: "A", angle, height, shape: :oval(99_999.99, 100_000) }
  largest = unroll(Tank { ..tank_with([widest]), inside_diameter: 100_000, thickness: 100_000 })
  expect largest.holes.map(hole => (hole.right - hole.left, hole.top - hole.bottom))
    == [(314_072, 100_000)]

  speck = pipe("A", angle, height, 0.01)
  smallest = unroll(Tank { ..tank_with([speck]), inside_diameter: 1, thickness: 0.01 })
  expect smallest.holes.map(hole => (hole.right - hole.left, hole.top - hole.bottom)) == [(2, 2)]
}

test "a rectangle stays a rectangle" {
  door = Opening { name: "Door", angle: 0, height: 800, shape: :rectangle(1000, 400) }
  wall = unroll(tank_with([door]))
  expect wall.outline(door.shape).map(point => "{point.x.to_fixed(1)},{point.y}").join(" ")
    == "524.4,200 -524.4,200 -524.4,-200 524.4,-200"
}

type Across = FineLength where it < 2000

test "once it's rolled, the outline hugs the pipe" (width: Across, height: Across, angle: Degrees) {
  wall = unroll(tank_with([
    Opening { name: "A", angle, height: 1500, shape: Shape.oval(width, height) },
  ]))
  hole = wall.holes[0]
  outline = hole.outline.value.map(point => Point {
    x: point.x - hole.center.x,
    y: point.y - hole.center.y,
  })

  (half_width, half_height) = (F64(width.units) / 200.0, F64(height.units) / 200.0)
  for index, point in outline {
    expect F64(hole.left) <= hole.outline.value[index].x <= F64(hole.right)
    expect F64(hole.bottom) <= hole.outline.value[index].y <= F64(hole.top)

    // Each corner is on the pipe, and the middle of each side is within 0.02 mm of it.
    turn = tau * F64(index) / F64(outline.size)
    expect gap(point, half_width * turn.cos(), half_height * turn.sin()) < 0.000001
    next = outline[(index + 1) % outline.size]
    middle = Point { x: (point.x + next.x) / 2.0, y: (point.y + next.y) / 2.0 }
    between = turn + pi / F64(outline.size)
    expect gap(middle, half_width * between.cos(), half_height * between.sin()) <= 0.02
  }
}
