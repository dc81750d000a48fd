import ./layout { Ring }
import ./plates
import ./samples { layout_with, sizes, tank_with }
import ./tank { Allowance, Tank }

test "the closing plate is the shortest, and on a tie the last of those" {
  expect plate_among([2520]) == 0
  expect plate_among([1499, 3000]) == 0 and plate_among([3000, 1549, 3000]) == 1
  expect plate_among([1610, 1610]) == 1 and plate_among([900, 2000, 900, 901]) == 2
}

// The lower ring is too high for the long stock, and the upper one isn't.
fn misfits_with(allowance: Allowance) -> List<Text> {
  var tank = Tank { ..tank_with([], height: 2500), stock: sizes([(1500, 2100), (1000, 2200)]) }
  tank.rules.trim_allowance = allowance
  rings: List<Ring> = [
    Ring { bottom: 0, top: 1500, seams: [0, 2100, 4193] },
    Ring { bottom: 1500, top: 2500, seams: [1000, 3100, 5200] },
  ]

  approved = layout_with(tank, rings)
  _ = plates.shell_for(approved) catch no_room {
    return no_room.misfits.map(misfit => misfit.text(approved.wall))
  }

  []
}

test "a closing plate may be as long as any stock that's wide enough for it, and no longer" {
  expect misfits_with(each(0, 7)).is_empty()
  expect misfits_with(each(8, 107)).map(line => line.first_bytes(5)).join(" ") == "R1-P2"
  expect misfits_with(108).join("\n") == """
    R1-P2: it would be cut 2201 mm long, but stock that's wide enough is up to 2100 mm long, which leaves room for an allowance of 7
    R2-P3: it would be cut 2201 mm long, but stock that's wide enough is up to 2200 mm long, which leaves room for an allowance of 107
    """
}
