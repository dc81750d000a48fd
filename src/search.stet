// Searches for a layout, a ring at a time from the bottom. Trying every turn of every ring would
// take too long, so it carries only a few promising stacks from one ring to the next.
import ./cost { Cost }
import ./layout { Layout, Ring }
import ./seams { Style, Track }
import ./stacking { Stacking, Step }
import ./tank { Allowance, Rules }
import ./wall { Wall }

// The stacks that are carried on end at several heights, and are turned in several ways, so that
// one obstacle further up doesn't stop them all.
const heights_kept = 6
const stacks_per_height = 24
const turns_per_ring = 8
const forced_turns = 16

// The lower part of a layout. `slack` is the least room that a seam has beyond what's required.
data Stack {
  style: Style,
  rings: List<Ring> = [],
  cost: Cost = Cost {},
  slack: Int = Int.max_value(),
}

fn Stack.top(self) -> Int { @rings.last()?.top else 0 }

fn Stack.top_seams(self) -> List<Int> { @rings.last()?.seams else [] }

fn Stack.rank(self) -> (Cost, Int) { (@cost, -@slack) }

pub fn find_layout(wall: Wall) -> Layout? {
  claim if result is some(found) { identical(found.wall, wall) }

  if not wall.holes.all(hole => layout.is_inside(wall, hole, 0, wall.height)) { return none }

  // The search isn't shown the trim allowance, so that it can't come to depend on it.
  rings = try propose_rings(Wall { ..wall, rules: Rules { ..wall.rules, trim_allowance: 0 } })
  layout.approve(wall, rings) else panic("the search proposed rings that break a rule")
}

// The trim allowance moves no weld, and has no say in whether a layout is found.
// `wall.cutting_leaves_the_wall_alone` says why this has the form that it does.
pub fn allowance_leaves_the_rings_alone(wall: Wall, trim_allowance: Allowance) -> ProofOnly<Bool> {
  claim result

  rules = Rules { ..wall.rules, trim_allowance }
  (before, after) = (find_layout(wall), find_layout(Wall { ..wall, rules }))
  proof_only(after?.rings == before?.rings)
}

// The heights are worked out before the seams are staggered, so they may count on stock that turns
// out to be too short for that. Then the search starts again without the shortest.
fn propose_rings(take wall: Wall) -> List<Ring>? {
  loop {
    heights = Stacking(wall)
    if heights.steps_from(0).is_empty() { return none }
    stacks = Style.all.filter_map(style => best_stack(wall, heights, style))
    if stacks.min_by(stack => stack.rank()) is some(best) { return best.rings }

    shortest = wall.stock.map(stock => stock.length).min() else panic("rings are made from stock")
    wall.stock.retain(stock => stock.length > shortest)
  }
}

fn best_stack(wall: Wall, heights: Stacking, style: Style) -> Stack? {
  var stacks: List<Stack> = [Stack { style }]
  while not stacks.is_empty() {
    stacks = add_a_ring(wall, heights, stacks)
    finished = stacks.filter(stack => stack.top() == wall.height)
    if finished.min_by(stack => stack.rank()) is some(best) { return best }
  }

  none
}

// Returns the most promising stacks that are one ring taller than these.
fn add_a_ring(wall: Wall, heights: Stacking, stacks: [Stack]) -> List<Stack> {
  var moves = List<(Int, Step)>()
  for at, stack in stacks {
    for step in heights.steps_from(stack.top()) { moves.push((at, step)) }
  }

  moves.sort_by(((at, step)) => (stacks[at].cost.plus(step.outlook), -stacks[at].slack))

  var by_top = Map<Int, List<Stack>>(), forced = Set<(Int, Step)>()
  for (at, step) in moves {
    has_room = if by_top.get(step.top) is some(kept) {
      kept.size < stacks_per_height
    } else {
      by_top.size < heights_kept
    }

    if not has_room { continue }
    var grown = stacks[at].with_ring(wall, step)

    // Forcing turns the rings below, so it needn't be tried on each way that they're turned now.
    if grown.is_empty() and not forced.has((stacks[at].top(), step)) {
      forced.add((stacks[at].top(), step))
      grown = stacks[at].with_forced_ring(wall, step)
    }

    for taller in take grown {
      edit kept = by_top.get_or_insert(step.top, [])
      if not kept.any(other => other.rings.last() == taller.rings.last()) { kept.push(taller) }
    }
  }

  by_top.values().join([])
}

// Returns the best few ways to put this ring on the stack.
fn Stack.with_ring(self, wall: Wall, step: Step) -> List<Stack> {
  track = Track(wall, @top(), step.top, step.longest, @top_seams())
  best_few(track.placements(@style)
    .map(seams => @plus(wall, track, Ring { bottom: @top(), top: step.top, seams })))
}

// Like `with_ring`, but the new ring chooses its seams first, and those below make way. A crowded
// ring may have so few places for its seams that the ring below is unlikely to miss them by luck.
fn Stack.with_forced_ring(self, wall: Wall, step: Step) -> List<Stack> {
  placements = Track(wall, @top(), step.top, step.longest, []).placements(@style)
  best_few(placements.sorted_by(seams => seams.size).first_items(forced_turns).filter_map(seams => {
    rings =
      try make_way(wall, @style, copy @rings + [Ring { bottom: @top(), top: step.top, seams }])
    var stack = Stack { style: @style }
    for ring in rings {
      stack = stack.plus(wall, track_of(wall, ring, stack.top_seams()), ring)
    }

    stack
  }))
}

// Turns the rings below the top one, from the top down, until one suits both of its neighbors.
fn make_way(wall: Wall, style: Style, take rings: List<Ring>) -> List<Ring>? {
  for at in reverse 0..rings.size - 1 {
    below: List<Int> = if at > 0 { rings[at - 1].seams } else { [] }
    above = rings[at + 1].seams
    if track_of(wall, rings[at], above + below).roomiest(style) is some(seams) {
      rings[at].seams = seams
      break
    }

    rings[at].seams = try track_of(wall, rings[at], above).roomiest(style)
  }

  rings
}

fn track_of(wall: Wall, ring: Ring, neighbors: [Int]) -> Track {
  wide_enough = wall.stock.filter(stock => stock.width >= ring.top - ring.bottom)
  longest = wide_enough.map(stock => stock.length).max() else panic("rings fit the stock")
  Track(wall, ring.bottom, ring.top, longest, neighbors)
}

fn Stack.plus(take self, wall: Wall, track: Track, ring: Ring) -> Stack {
  lengths = layout.plate_lengths(ring.seams, wall.circumference)
  Stack {
    style: @style,
    rings: @rings + [ring],
    cost: @cost.plus(cost.of_ring(wall.stock, lengths, ring.top - ring.bottom)),
    slack: min(@slack, track.slack(ring.seams)),
  }
}

fn best_few(take stacks: List<Stack>) -> List<Stack> {
  stacks.sort_by(stack => stack.rank())
  stacks.truncate(turns_per_ring)
  stacks
}
