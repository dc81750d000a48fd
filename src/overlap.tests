import ./samples { gap, pipe, tank_with }
import ./tank { Degrees, Fine, Opening, Shape }
import ./wall { Point, unroll }

fn overlaps_among(take openings: List<Opening>) -> List<Overlap> {
  find_all(unroll(tank_with(openings))).pairs
}

test "holes that run into each other are found, even across 0 degrees" {
  overlaps_with = [
    pipe("Beside", 355, 800, 200),
    pipe("Above", 5, 999, 200),
    pipe("Within", 5, 800, 20),
  ]
  for other in overlaps_with {
    expect overlaps_among([pipe("A", 5, 800, 200), other])
      == [Overlap { first: "A", second: other.name }]
  }

  // The last is close enough for the squares around the two holes to overlap.
  for other in [pipe("B", 353, 800, 200), pipe("C", 5, 1000, 200), pipe("D", 14, 950, 200)] {
    expect overlaps_among([pipe("A", 5, 800, 200), other]).is_empty()
  }

  corner = Opening { name: "Door", angle: 14, height: 950, shape: :rectangle(200, 200) }
  expect overlaps_among([pipe("A", 5, 800, 200), corner]).size == 1
}

test "a pipe that cuts half a millimeter off a door's corner overlaps it" {
  door = Opening { name: "Door", angle: 0, height: 500, shape: :rectangle(530, 410) }
  expect overlaps_among([door, pipe("Pipe", 25.22, 1066, 800)])
    == [Overlap { first: "Door", second: "Pipe" }]
}

test "from any side, a pipe overlaps a hole as soon as it reaches the outline" {
  shape = each<Shape>(:rectangle(530, 410), :oval(440, 310), :oval(900, 60), :round(60.3))
  first = Opening { name: "A", angle: 0, height: 1500, shape }
  (angle, height) =
    (each<Degrees>(27.5, 31.07, 36, 325, 332.33), 1500 + each(-520, -333, 210, 401, 650))

  // This is how far the nearest point of the outline is from the pipe's axis, after rolling.
  axis = 6293.0 * F64(angle.units) / 36_000.0
  distances = unroll(tank_with([first])).holes[0].outline.value.map(point => {
    gap(Point { x: point.x - axis, y: point.y }, 0.0, F64(height))
  })

  nearest = distances.min() else panic("an outline has points")
  touching = Fine.units((200.0 * nearest).round().to_int() else panic("it's on the wall"))
  expect overlaps_among([first, pipe("B", angle, height, touching + 0.02)]).size == 1

  // The true curve bulges a little between the outline's points.
  expect overlaps_among([first, pipe("B", angle, height, touching - 0.2)]).is_empty()
}
