import ./samples { pipe, tank_with }
import ./tank { Opening }
import ./wall { unroll }

// Whether two rings with these seams, one up to `joint` and one from there to 3,000, are approved.
fn approves(
  take lower: List<Int>,
  take upper: List<Int>,
  take openings: List<Opening> = [],
  joint: Int = 1500,
) -> Bool {
  rings: List<Ring> = [
    Ring { bottom: 0, top: joint, seams: lower },
    Ring { bottom: joint, top: 3000, seams: upper },
  ]

  approve(unroll(tank_with(openings)), rings) is not none
}

const odd_seams: List<Int> = [1000, 3000, 5000]

expect plate_lengths([100, 3100, 6000], 6293) == [3000, 2900, 393]
expect plate_lengths([77], 6293) == [6293]

test "plates have to fit the stock, and be long enough to roll" {
  expect approves([0, 3000, 5993], [1500, 3500, 5000])
  expect not approves([0, 3001, 5993], [1500, 3500, 5000])
  expect not approves([0, 3000, 5994], [1500, 3500, 5000])
  expect not approves([0, 1500, 3292], [1000, 2500, 5000])  // The plate across 0 is 3,001 long.
  expect not approves([0, 2000, 4000], odd_seams, joint: 1501)
  expect not approves(each<List<Int>>([], [2000, 0, 4000], [2000, 4000, 6293]), odd_seams)
}

test "rings have to fill the height" {
  wall = unroll(tank_with([], height: 1500))
  expect approve(wall, [Ring { bottom: 0, top: 1500, seams: odd_seams }]) is not none
  expect approve(wall, [Ring { bottom: 0, top: 1499, seams: odd_seams }]) is none
  expect approve(wall, [Ring { bottom: 1, top: 1500, seams: odd_seams }]) is none
  expect approve(wall, []) is none
}

test "seams keep apart across 0 degrees" {
  expect approves([100, 2000, 4000], [1000, 3500, 6093])
  expect not approves([100, 2000, 4000], [1000, 3500, 6094])
  expect not approves([1000, 3500, 6094], [100, 2000, 4000])
}

test "seams keep clear of a hole across 0 degrees" {
  valve = pipe("Valve", each(0, 360), 500, 99)  // Its edges are within 50 mm of 0.
  expect approves([100, 2000, 4000], odd_seams, [valve])
  expect not approves([99, 2000, 4000], odd_seams, [valve])
  expect approves([2000, 4000, 6193], odd_seams, [valve])
  expect not approves([2000, 4000, 6194], odd_seams, [valve])
}

test "horizontal welds keep clear of a hole, and so do the bottom and top edges" {
  expect approves([0, 2000, 4000], odd_seams, [pipe("A", 30, each(100, 1400, 1600, 2900), 100)])
  too_close = pipe("A", 30, each(99, 1401, 1500, 1599, 2901, 9000), 100)
  expect not approves([0, 2000, 4000], odd_seams, [too_close])
}
