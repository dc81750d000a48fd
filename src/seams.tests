import ./layout { plate_lengths }
import ./samples { pipe, tank_with }
import ./wall { unroll }

test "a bare ring has whole plates, and one that closes it" {
  track = Track(unroll(tank_with([])), 0, 1500, 3000, [])

  // A closing plate of 293 would be too short.
  expect track.placements(:whole_plates)[0] == [0, 300, 3293]
  expect Track(unroll(tank_with([])), 0, 1500, 2500, []).placements(:whole_plates)[0]
    == [0, 1293, 3793]
}

test "or else equal plates, as far as its holes allow" {
  expect Track(unroll(tank_with([])), 0, 1500, 3000, []).placements(:equal_plates)[0]
    == [0, 2097, 4195]
  track = Track(unroll(tank_with([pipe("A", 121, 500, 99)])), 0, 1500, 3000, [])
  expect track.placements(:equal_plates)[0] == [0, 2015, 4195]
}

test "slack is measured across 0 degrees, and only to the ring's own holes" {
  wall = unroll(tank_with([pipe("A", 0, 500, 99), pipe("B", 180, 2000, 99)]))
  track = Track(wall, 0, 1500, 3000, [2000])
  expect track.slack([6193]) == 0 and track.slack([6100]) == 93 and track.slack([3146]) == 846
}

type Place = Int where 0 <= it <= 11
type Plate = Int where 1 <= it <= 13

test "the fewest plates are found whenever any seams would do" (
  neighbors: [Place; 3],
  is_staggered: Bool,
  shortest: Plate,
  longest: Plate,
  style: Style,
) {
  var wall = Wall { ..unroll(tank_with([])), circumference: 12 }
  wall.rules.min_plate_length = shortest
  wall.rules.seam_stagger = if is_staggered { 2 } else { 1 }

  // Every set of seams is tried.
  var allowed = List<List<Int>>()
  for chosen in 1..4096 {
    var seams = List<Int>()
    for x in 0..12 {
      if ((chosen >> x) & 1) == 1 { seams.push(x) }
    }

    is_clear = seams.all(x => {
      neighbors.all(
        other => min((x - other).abs(), 12 - (x - other).abs()) >= wall.rules.seam_stagger
      )
    })

    if is_clear and plate_lengths(seams, 12).all(length => shortest <= length <= longest) {
      allowed.push(seams)
    }
  }

  found = Track(wall, 0, 1500, longest, neighbors.map(place => Int(place))).placements(style)
  expect found.all(seams => allowed.has(seams))
  expect found.map(seams => seams.size).min() == allowed.map(seams => seams.size).min()
}
