import random
import ./samples { pipe, tank_with }
import ./tank { Degrees, FineLength, Opening, RectSize, Rules, Tank }
import ./wall { unroll }

fn explain(tank: Tank) -> Text {
  wall = unroll(tank)
  find(wall).map(obstruction => obstruction.text(wall)).join("\n")
}

fn bystander() -> Opening { pipe("Bystander", 200, 2700, 50) }

test "a tank that has a layout has no obstructions" {
  expect explain(tank_with([bystander()])) == ""
}

test "openings at the bottom and top edges are named" {
  expect explain(tank_with([pipe("Drain", 0, 70, 50), bystander(), pipe("Vent", 0, 3500, 50)]))
    == """
      "Drain": its edge must be at least 50 mm above the wall's bottom
      "Vent": its edge must be at least 50 mm below the wall's top
      """
}

test "openings that together are taller than the stock are named" {
  expect explain(tank_with([pipe("Door", 0, 700, 800), bystander(), pipe("Hatch", 180, 1500, 800)]))
    == `"Door", "Hatch": no place for the horizontal welds, with rings of at least 300 mm and stock up to 1500 mm wide`
}

test "openings that together are longer than the stock are named, across 0 degrees" {
  row = [pipe("A", 300, 700, 1000), pipe("B", 0, 700, 1000), bystander(), pipe("C", 60, 700, 1000)]
  expect explain(tank_with(copy row[..]))
    == `"A", "B", "C": no place for the vertical seams, with plates of at least 300 mm and stock up to 3000 mm long`
}

test "the horizontal welds aren't blamed if it's the wide stock that's too short" {
  // One ring would do for the height, but only the narrow stock is as long as the row of doors.
  stock: List<RectSize> = [
    RectSize { width: 1500, length: 3000 },
    RectSize { width: 1000, length: 6000 },
  ]
  row = [pipe("A", 300, 700, 1000), pipe("B", 0, 700, 1000), pipe("C", 60, 700, 1000)]
  expect explain(Tank { ..tank_with(copy row[..], height: 1400), stock })
    == `"A", "B", "C": wherever the horizontal welds go, some ring has no place for its vertical seams, with plates of at least 300 mm and stock that's wide enough for it`
}

test "openings that force two rings' seams together are named" {
  // In each ring, five doors leave only the stretch around 0 degrees free.
  var tank = Tank { ..tank_with([]), stock: [RectSize { width: 1500, length: 7000 }] }
  tank.rules.seam_stagger = 1200
  for level in [750, 2250] {
    for angle in 1..=5 {
      tank.openings.push(pipe("{angle}@{level}", Degrees(angle * 60), level, 1000))
    }
  }

  // A low ring could go between the two rows, until the rules forbid it.
  expect explain(tank) == ""
  tank.rules.min_ring_height = 401
  [obstruction] = find(unroll(tank)) else panic("there's one obstruction")
  expect obstruction.reason == :stagger and obstruction.holes.size == 10
}

test "no opening is blamed if the stock or the rules are at fault" {
  var tank = tank_with([bystander()])
  tank.rules.seam_stagger = 1600
  expect explain(tank)
    == "even with no openings: no way found to keep the seams of neighboring rings 1600 mm apart"
  tank.rules.min_ring_height = 1501
  expect explain(tank).starts_with("even with no openings: no place for the horizontal welds")
  tank.rules.min_plate_length = 2500
  expect explain(tank).starts_with("even with no openings: no place for the vertical seams")
}

test "but one that's too near an edge is still named" {
  var tank = tank_with([bystander(), pipe("Drain", 0, 70, 50)])
  tank.rules.seam_stagger = 1600
  expect explain(tank) == """
    "Drain": its edge must be at least 50 mm above the wall's bottom
    even with no openings: no way found to keep the seams of neighboring rings 1600 mm apart
    """
}

test "an opening that's just far enough from the bottom is blamed on the top" {
  expect explain(tank_with([pipe("Door", 0, 300, 500)], height: 599))
    == `"Door": its edge must be at least 50 mm below the wall's top`
}

test "a reason gives its own rule, and the largest stock" {
  var tank = tank_with([])
  tank.stock = [RectSize { width: 1500, length: 2000 }, RectSize { width: 1000, length: 3000 }]
  tank.rules.min_ring_height = 1501
  expect explain(tank).ends_with("with rings of at least 1501 mm and stock up to 1500 mm wide")
  tank.rules.min_plate_length = 2500
  expect explain(tank).ends_with("with plates of at least 2500 mm and stock up to 3000 mm long")
}

test "each opening that's named is needed to block the layout, and the rest don't block it" {
  var rng = random.new(u64(each(0..40))), tank = tank_with([], height: 4000)
  for number in 0..12 {
    angle = Degrees(rng.below(360))
    tank.openings.push(pipe("N{number}", angle, rng.below(4000), FineLength(20 + rng.below(700))))
  }

  wall = unroll(tank)
  found = find(wall)
  for obstruction in found {
    expect search.find_layout(Wall { ..wall, holes: obstruction.holes }) is none
    for left_out in obstruction.holes {
      holes = obstruction.holes.filter(hole => hole != left_out)
      expect search.find_layout(Wall { ..wall, holes }) is not none
    }
  }

  unnamed = wall.holes.filter(hole => not found.any(obstruction => obstruction.holes.has(hole)))
  expect search.find_layout(Wall { ..wall, holes: unnamed }) is not none
}

// Tries every height for every ring, with no regard to seams.
fn has_place_for_horizontal_welds(wall: Wall) -> Bool {
  (clearance, lowest) = (wall.rules.opening_clearance, wall.rules.min_ring_height)
  var welds: List<Int> = [0]
  for top in 1..=wall.height {
    is_clear = wall.holes.all(hole => top <= hole.bottom - clearance or top >= hole.top + clearance)
    is_reached = welds.any(bottom => wall.stock.any(stock => lowest <= top - bottom <= stock.width))
    if is_clear and is_reached { welds.push(top) }
  }

  welds.has(wall.height)
}

test "the horizontal welds are only blamed if they have no place" {
  var rng = random.new(u64(each(0..300)))
  var tank = Tank { ..tank_with([], height: 24), inside_diameter: 14 }
  tank.stock =
    List.filled_by(2, _ => RectSize { width: 4 + rng.below(16), length: 4 + rng.below(24) })
  tank.rules = Rules {
    opening_clearance: 1,
    seam_stagger: rng.below(5),
    min_plate_length: 1 + rng.below(10),
    min_ring_height: 1 + rng.below(10),
  }

  for _ in 0..3 {
    angle = Degrees(rng.below(360))
    tank.openings.push(pipe("A", angle, 7 + rng.below(11), FineLength(1 + rng.below(12))))
  }

  wall = unroll(tank)
  for obstruction in find(wall) {
    has_place = has_place_for_horizontal_welds(Wall { ..wall, holes: obstruction.holes })

    // If neither kind of weld has a place, it's the seams that are named.
    if obstruction.reason is not :plate_lengths {
      expect (obstruction.reason is :ring_heights) == not has_place
    }
  }
}
