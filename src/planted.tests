// Makes crowded tanks that are known to have a layout. It draws the welds first, at random, and
// then drills wherever they leave room. It shares no code with the search.
import random
import ./layout { Ring }
import ./samples { pipe }
import ./tank { Fine, RectSize, Rules, Tank }
import ./wall { Wall, unroll }

fn between(edit rng: random.Rng, low: Int, high: Int) -> Int { low + rng.below(high - low + 1) }

fn distance(a: Int, b: Int, circumference: Int) -> Int {
  ahead = (a - b).floor_mod(circumference)
  min(ahead, circumference - ahead)
}

fn random_seams(edit rng: random.Rng, wall: Wall, below: [Int]) -> List<Int>? {
  start = rng.below(wall.circumference)
  var seams = List<Int>(), done = 0
  while done < wall.circumference {
    seam = (start + done) % wall.circumference
    if below.any(other => distance(seam, other, wall.circumference) < wall.rules.seam_stagger) {
      return none
    }

    seams.push(seam)
    length = min(between(edit rng, 1500, 3000), wall.circumference - done)
    if length < wall.rules.min_plate_length { return none }
    done += length
  }

  seams.sorted()
}

// Tries `drillings` times to add an opening.
pub fn crowded_tank(seed: u64, stagger: Int, drillings: Int) -> Tank {
  var rng = random.new(seed)
  var tank = Tank {
    inside_diameter: between(edit rng, 1200, 4000),
    thickness: 3,
    height: 1,
    stock: [RectSize { width: 1500, length: 3000 }, RectSize { width: 1250, length: 2500 }],
    rules: Rules { seam_stagger: stagger },
    openings: [],
  }

  bare = unroll(tank)
  ring_count = between(edit rng, 2, 6)
  var rings = List<Ring>()
  while rings.size < ring_count {
    // Some rings can't be built on, so now and then it starts again.
    if rng.below(5000) == 0 { rings.clear() }
    below: List<Int> = rings.last()?.seams else []
    seams = random_seams(edit rng, bare, below) else continue
    bottom = rings.last()?.top else 0
    rings.push(Ring { bottom, top: bottom + between(edit rng, 1000, 1500), seams })
  }

  tank.height = rings[ring_count - 1].top
  for number in 0..drillings {
    angle = Fine.units(rng.below(36_000))
    opening =
      pipe("N{number}", angle, rng.below(tank.height), Fine.units(between(edit rng, 2000, 60_000)))
    if layout.approve(unroll(Tank { ..tank, openings: [opening] }), rings) is not none {
      tank.openings.push(opening)
    }
  }

  tank
}
