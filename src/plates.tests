import ./planted
import ./samples { found_layout, one_ring, pipe, sizes, tank_with }
import ./tank { Tank }

test "the plate across 0 degrees gets the holes on both sides of it" {
  openings = [pipe("Before", 350, 500, 50), pipe("On", 0, 700, 50), pipe("After", 10, 900, 50)]
  plates = shell_for(one_ring(tank_with(openings, height: 1500), [1000, 3000, 5000])).plates
  expect plates.map(plate => "{plate.label()} {plate.length} {plate.cutouts.size}").join(", ")
    == "R1-P1 2000 0, R1-P2 2000 0, R1-P3 2293 3"
  expect plates[2].cutouts.map(cutout => cutout.center().x.to_fixed(1)).join(" ")
    == "1118.2 1293.0 1467.8"
}

test "each opening is cut once, in its place, and clear of its plate's edges" {
  tank = planted.crowded_tank(u64(each(0..20)), stagger: 300, drillings: 80)
  approved = found_layout(tank)
  var cut = List<Text>()
  for plate in shell_for(approved).plates {
    for cutout in plate.cutouts {
      opening = tank.openings[cutout.number - 1]
      cut.push(opening.name)
      turns = (F64(plate.start) + cutout.center().x) / F64(approved.wall.circumference)
        - F64(opening.angle.units) / 36_000.0
      expect (turns - turns.round()).abs() < 0.000_000_001
      expect F64(plate.bottom) + cutout.center().y == F64(opening.height)
      for point in cutout.outline() {
        expect 50.0 <= point.x <= F64(plate.length - 50)
        expect 50.0 <= point.y <= F64(plate.height - 50)
      }
    }
  }

  expect cut.sorted() == tank.openings.map(opening => "{opening.name}").sorted()
}

test "a closing plate comes from the smallest stock that holds its cut length" {
  (allowance, first) = each((7, "1993 2000 1500 x 2000"), (8, "1993 2001 1500 x 3000"))
  var tank = Tank { ..tank_with([], height: 1500), stock: sizes([(1500, 3000), (1500, 2000)]) }
  tank.rules.trim_allowance = allowance
  shell = shell_for(one_ring(tank, [0, 1993, 3993]))
  plates = shell.plates.map(plate => "{plate.length} {plate.cut_length} {plate.stock.text()}")
  expect plates.join(", ") == "{first}, 2000 2000 1500 x 2000, 2300 2300 1500 x 3000"
}
