import ./planted
import ./samples { found_layout, pipe, tank_with }
import ./tank { Degrees, FineLength, Opening, RectSize, Tank }
import ./wall { unroll }

fn rings_for(tank: Tank) -> List<Ring> { found_layout(tank).rings }

test "a bare tank has whole plates, turned well apart" {
  rings = rings_for(tank_with([], height: 4500))
  expect rings.map(ring => ring.top) == [1500, 3000, 4500]
  for ring in rings {
    expect layout.plate_lengths(ring.seams, 6293).sorted() == [300, 2993, 3000]
  }

  for below in rings[0].seams {
    expect rings[1].seams.all(above => (above - below).abs() > 1000)
  }
}

test "rings of one plate can be staggered by half a turn, and no more" {
  var tank = Tank { ..tank_with([]), stock: [RectSize { width: 1500, length: 7000 }] }
  tank.rules.seam_stagger = 3146
  expect rings_for(tank).map(ring => ring.seams.size) == [1, 1]
  tank.rules.seam_stagger = 3147
  expect find_layout(unroll(tank)) is none
}

test "any stagger that equal plates allow is found" {
  var tank = Tank { ..tank_with([], height: 6000), inside_diameter: 1000 + 37 * each(0..100) }
  circumference = unroll(tank).circumference
  tank.rules.seam_stagger = circumference / circumference.ceil_div(3000) / 2
  expect rings_for(tank).map(ring => ring.seams.size)
    == List.filled(4, circumference.ceil_div(3000))
}

test "narrow stock is used if the wide stock is too short for the stagger" {
  stock: List<RectSize> = [
    RectSize { width: 1500, length: 2000 },
    RectSize { width: 1000, length: 6000 },
  ]
  var tank = Tank { ..tank_with([]), stock }
  tank.rules.seam_stagger = 1200
  expect rings_for(tank).map(ring => ring.top) == [1000, 2000, 3000]
}

test "stock that can't be staggered doesn't keep the rest from being used" {
  stock: List<RectSize> = [
    RectSize { width: 1250, length: 2500 },
    RectSize { width: 2000, length: 2000 },
  ]
  var tank = Tank { ..tank_with([], height: 4000), inside_diameter: 3400, stock }
  tank.rules.seam_stagger = 1000
  tank.rules.min_ring_height = 800
  expect find_layout(unroll(tank)) is not none
}

test "nor does it get an opening blamed" {
  stock: List<RectSize> = [
    RectSize { width: 2000, length: 2000 },
    RectSize { width: 1000, length: 3000 },
  ]
  var tank = Tank {
    ..tank_with([pipe("A", 205, 2615, 530)], height: 3082),
    inside_diameter: 3163,
    stock,
  }

  tank.rules.seam_stagger = 1000
  tank.rules.min_plate_length = 1000
  tank.rules.min_ring_height = 500
  expect find_layout(unroll(tank)) is not none
}

test "listing a shorter size of stock never loses a layout" {
  sizes: List<RectSize> = [
    RectSize { width: 1000, length: 3000 },
    RectSize { width: 1250, length: 2500 },
  ]
  height = 3100 + 300 * each(0..8)
  var tank = tank_with([pipe("A", 30, height - 500, each<FineLength>(60, 530))], height)
  tank.stock = copy sizes[..each(1, 2)]
  tank.rules.seam_stagger = each(800, 1000)
  tank.rules.min_ring_height = each(500, 800)
  if find_layout(unroll(tank)) is none { return }

  tank.stock.insert(0, RectSize { width: each(1500, 2000), length: each(1500, 2000) })
  expect find_layout(unroll(tank)) is not none
}

test "an opening that's off the wall, or on its edge, leaves no layout" {
  expect find_layout(unroll(tank_with([pipe("A", 0, each(0, 99, 2901, 5000), 100)]))) is none
}

test "a crowded tank that's known to have a layout gets one" {
  tank = planted.crowded_tank(u64(each(0..30)), stagger: each(300, 700), drillings: 80)
  expect find_layout(unroll(tank)) is not none
}

test "so does one that's full of holes, where the rings below have to make way" {
  tank = planted.crowded_tank(u64(each(0..50)), stagger: 500, drillings: 300)
  expect find_layout(unroll(tank)) is not none
}

type Size200 = Int where 1 <= it <= 200

// `find_layout` panics if it proposes rings that the proved check refuses.
test "whatever is proposed follows the rules" (
  size: (Size200, Size200),
  stock: [(Size200, Size200); 2],
  rules: (u8, u8, Size200, Size200),
  openings: List<(Degrees, Size200)>,
) {
  var tank = Tank { ..tank_with([], height: 10 * size.1), inside_diameter: 100 + 5 * size.0 }
  tank.stock =
    stock.map(((width, length)) => RectSize { width: 100 + 7 * width, length: 100 + 19 * length })
  tank.rules.opening_clearance = rules.0 / 4
  tank.rules.seam_stagger = rules.1
  tank.rules.min_plate_length = rules.2
  tank.rules.min_ring_height = rules.3
  for (angle, level) in openings {
    tank.openings.push(pipe("A", angle, tank.height * (50 + level) / 300, 21.3))
  }

  _ = find_layout(unroll(tank))
}
