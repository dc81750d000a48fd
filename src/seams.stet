// Places the seams of one ring.
import ./spans { Span, Spans }
import ./wall { Circumference, Wall }

// How many evenly spaced turns of a ring are tried, besides those that its obstacles suggest.
const even_turns = 24

// Whole stock plates and one short one need the fewest cuts, but equal plates can leave more room
// to stagger the next ring. Either way, a seam moves if an obstacle is where it would go.
pub type Style = whole_plates | equal_plates

// One ring's way around the tank. `blocked` is where no seam may be. It's repeated from one turn
// before 0 degrees to three turns after, so that a walk around the ring never has to wrap.
pub type Track { circumference: Circumference, shortest: Int, longest: Int, blocked: Spans }

// The track of the ring from `bottom` to `top`, beside rings that have the seams in `neighbors`.
pub fn Track.new(wall: Wall, bottom: Int, top: Int, longest: Int, neighbors: [Int]) -> Track {
  (clearance, stagger) = (wall.rules.opening_clearance, wall.rules.seam_stagger)
  var obstacles = neighbors.map(seam => Span { low: seam - stagger + 1, high: seam + stagger - 1 })
  for hole in wall.holes {
    if bottom < hole.top and hole.bottom < top {
      obstacles.push(Span { low: hole.left - clearance + 1, high: hole.right + clearance - 1 })
    }
  }

  var repeats = List<Span>()
  for obstacle in obstacles {
    for turn in -2..=2 {
      low = obstacle.low.floor_mod(wall.circumference) + turn * wall.circumference
      repeats.push(Span { low, high: low + obstacle.high - obstacle.low })
    }
  }

  Track {
    circumference: wall.circumference,
    shortest: wall.rules.min_plate_length,
    longest,
    blocked: Spans.of(repeats),
  }
}

// Returns ways to place the seams, each in ascending order. If there's any way, one with the fewest
// plates is among them: a ring can be turned back until one of its seams meets an obstacle, and
// each such place is tried as a start.
pub fn Track.placements(self, style: Style) -> List<List<Int>> {
  free = Spans.between(0, @circumference - 1).without(@blocked)
  var starts = Set<Int>()
  for run in free.runs { starts.extend([run.low, (run.low + run.high) / 2, run.high]) }
  for turn in 0..even_turns {
    start = @circumference * turn / even_turns
    if free.has(start) { starts.add(start) }
  }

  Set.of(starts.filter_map(start => @walk_around(start, style))).keys()
}

// Returns the placement that has the most slack, of those with the fewest plates.
pub fn Track.roomiest(self, style: Style) -> List<Int>? {
  @placements(style).min_by(seams => (seams.size, -@slack(seams)))
}

// Returns the fewest seams that go around from one at `start`.
fn Track.walk_around(self, start: Int, style: Style) -> List<Int>? {
  end = start + @circumference

  // reach[n] is where a seam can be after n plates, and no fewer.
  var reach: List<Spans> = [Spans.between(start, start)], seen = Spans.of([])
  loop {
    next = reach[reach.size - 1].advanced(@shortest, @longest)
      .within(start, end)
      .without(@blocked)
      .without(seen)
    if next.is_empty() { return none }
    if next.has(end) { break }
    seen = seen.union(next)
    reach.push(next)
  }

  var seams = List<Int>(), seam = end
  for count, places in reverse reach {
    wanted = match style {
      :whole_plates => seam - @longest
      :equal_plates => start + @circumference * count / reach.size
    }

    seam = places.within(seam - @longest, seam - @shortest).nearest(wanted)
      else panic("each place was reached from one before it")
    seams.push(seam % @circumference)
  }

  seams.sorted()
}

// Returns how far these seams could slip either way before one of them met an obstacle.
pub fn Track.slack(self, seams: [Int]) -> Int {
  var slack: Int = @circumference
  for seam in seams {
    for run in @blocked.within(seam - slack, seam + slack).runs {
      slack = min(slack, max(run.low - seam, seam - run.high) - 1)
    }
  }

  slack
}
