import ./samples { pipe, tank_with }
import ./tank { Degrees, FineLength, Shape }

test "the circumference is measured at the middle of the plate" {
  expect unroll(tank_with([])).circumference == 6293  // pi * 2003 is 6292.6.
  expect unroll(Tank { ..tank_with([]), thickness: 10 }).circumference == 6315
}

test "a hole is stretched around the tank, and not up it" {
  // A pipe half as wide as the tank takes up 60 degrees of it.
  hole = unroll(tank_with([pipe("A", 90, 800, 1000)])).holes[0]
  expect hole.center == Point { x: 1573.25, y: 800.0 }
  expect hole.flat_width.to_fixed(2) == "1048.83" and hole.flat_height() == 1000.0
  expect (hole.left, hole.right, hole.bottom, hole.top) == (1048, 2098, 300, 1300)
}

test "a hole at 0 or 360 degrees hangs over the edge of the drawing" {
  holes = unroll(tank_with([pipe("A", 0, 800, 60.3), pipe("B", 360, 800, 60.3)])).holes
  expect holes.map(hole => (hole.left, hole.right)) == [(-31, 31), (6262, 6324)]
}

test "the largest and smallest holes fit the largest and smallest tanks" {
  (angle, height) = (each<Degrees>(0, 360), each(0, 100_000))
  widest = Opening { name: "A", angle, height, shape: :oval(99_999.99, 100_000) }
  largest = unroll(Tank { ..tank_with([widest]), inside_diameter: 100_000, thickness: 100_000 })
  expect largest.holes.map(hole => (hole.right - hole.left, hole.top - hole.bottom))
    == [(314_072, 100_000)]

  speck = pipe("A", angle, height, 0.01)
  smallest = unroll(Tank { ..tank_with([speck]), inside_diameter: 1, thickness: 0.01 })
  expect smallest.holes.map(hole => (hole.right - hole.left, hole.top - hole.bottom)) == [(2, 2)]
}

test "a rectangle stays a rectangle" {
  door = Opening { name: "Door", angle: 0, height: 800, shape: :rectangle(1000, 400) }
  wall = unroll(tank_with([door]))
  expect wall.outline(door.shape).map(point => "{point.x.to_fixed(1)},{point.y}").join(" ")
    == "524.4,200 -524.4,200 -524.4,-200 524.4,-200"
}

type Across = FineLength where it < 2000

test "once it's rolled, the outline hugs the pipe" (width: Across, height: Across, angle: Degrees) {
  wall = unroll(tank_with([
    Opening { name: "A", angle, height: 1500, shape: Shape.oval(width, height) },
  ]))
  hole = wall.holes[0]
  outline = hole.outline.value.map(point => Point {
    x: point.x - hole.center.x,
    y: point.y - hole.center.y,
  })

  (half_width, half_height) = (F64(width.units) / 200.0, F64(height.units) / 200.0)
  for index, point in outline {
    expect F64(hole.left) <= hole.outline.value[index].x <= F64(hole.right)
    expect F64(hole.bottom) <= hole.outline.value[index].y <= F64(hole.top)

    // Each corner is on the pipe, and the middle of each side is within 0.02 mm of it.
    turn = tau * F64(index) / F64(outline.size)
    expect gap(point, half_width * turn.cos(), half_height * turn.sin()) < 0.000001
    next = outline[(index + 1) % outline.size]
    middle = Point { x: (point.x + next.x) / 2.0, y: (point.y + next.y) / 2.0 }
    between = turn + pi / F64(outline.size)
    expect gap(middle, half_width * between.cos(), half_height * between.sin()) <= 0.02
  }
}

// Rolls a point onto the sample tank's inside face, and measures from there to a spot on the pipe.
fn gap(flat: Point, side: F64, up: F64) -> F64 {
  (1000.0 * (tau * flat.x / 6293.0).sin() - side).hypot(flat.y - up)
}

test "holes that run into each other are found, even across 0 degrees" {
  overlaps_with = [
    pipe("Beside", 355, 800, 200),
    pipe("Above", 5, 999, 200),
    pipe("Within", 5, 800, 20),
  ]
  for other in overlaps_with {
    expect unroll(tank_with([pipe("A", 5, 800, 200), other])).overlaps() == [("A", other.name)]
  }

  // The last is close enough for the squares around the two holes to overlap.
  for other in [pipe("B", 353, 800, 200), pipe("C", 5, 1000, 200), pipe("D", 14, 950, 200)] {
    expect unroll(tank_with([pipe("A", 5, 800, 200), other])).overlaps().is_empty()
  }

  corner = Opening { name: "Door", angle: 14, height: 950, shape: :rectangle(200, 200) }
  expect unroll(tank_with([pipe("A", 5, 800, 200), corner])).overlaps().size == 1
}

test "a pipe that cuts half a millimeter off a door's corner overlaps it" {
  door = Opening { name: "Door", angle: 0, height: 500, shape: :rectangle(530, 410) }
  expect unroll(tank_with([door, pipe("Pipe", 25.22, 1066, 800)])).overlaps() == [("Door", "Pipe")]
}

test "from any side, a pipe overlaps a hole as soon as it reaches the outline" {
  shape = each<Shape>(:rectangle(530, 410), :oval(440, 310), :oval(900, 60), :round(60.3))
  first = Opening { name: "A", angle: 0, height: 1500, shape }
  (angle, height) =
    (each<Degrees>(27.5, 31.07, 36, 325, 332.33), 1500 + each(-520, -333, 210, 401, 650))

  // This is how far the nearest point of the outline is from the pipe's axis, after rolling.
  axis = 6293.0 * F64(angle.units) / 36_000.0
  distances = unroll(tank_with([first])).holes[0].outline.value.map(point => {
    gap(Point { x: point.x - axis, y: point.y }, 0.0, F64(height))
  })

  touching =
    Fine.units(whole((200.0 * (distances.min() else panic("an outline has points"))).round()))
  expect unroll(tank_with([first, pipe("B", angle, height, touching + 0.02)])).overlaps().size == 1

  // The true curve bulges a little between the outline's points.
  expect unroll(tank_with([first, pipe("B", angle, height, touching - 0.2)])).overlaps().is_empty()
}
