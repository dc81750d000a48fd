// Searches for a layout, a ring at a time from the bottom. Trying every turn of every ring would
// take too long, so it carries only a few promising stacks from one ring to the next.
import ./cost { Cost }
import ./layout { Layout, Ring }
import ./seams { Track }
import ./stacking { Stacking, Step }
import ./wall { Wall }

// The stacks that are carried on end at several heights, and are turned in several ways, so that
// one obstacle further up doesn't stop them all.
const heights_kept = 6
const stacks_per_height = 24
const turns_per_ring = 8

// The lower part of a layout. `slack` is the least room that a seam has beyond what's required.
data Stack { rings: List<Ring> = [], cost: Cost = Cost {}, slack: Int = Int.max_value() }

fn Stack.top(self) -> Int { @rings.last()?.top else 0 }

fn Stack.rank(self) -> (Cost, Int) { (@cost, -@slack) }

pub fn find_layout(wall: Wall) -> Layout? {
  claim if result is some(found) { identical(found.wall, wall) }

  if not wall.holes.all(hole => layout.is_inside(wall, hole, 0, wall.height)) { return none }
  heights = Stacking(wall)
  var stacks: List<Stack> = [Stack {}]
  while not stacks.is_empty() {
    stacks = add_a_ring(wall, heights, stacks)
    finished = stacks.filter(stack => stack.top() == wall.height)
    if finished.min_by(stack => stack.rank()) is some(best) {
      return layout.approve(wall, best.rings)
        else panic("the search proposed rings that break a rule")
    }
  }

  none
}

// Returns the most promising stacks that are one ring taller than these.
fn add_a_ring(wall: Wall, heights: Stacking, stacks: [Stack]) -> List<Stack> {
  var moves = List<(Int, Step)>()
  for at, stack in stacks {
    for step in heights.steps_from(stack.top()) { moves.push((at, step)) }
  }

  moves.sort_by(((at, step)) => (stacks[at].cost.plus(step.outlook), -stacks[at].slack))

  var by_top = Map<Int, List<Stack>>()
  for (at, step) in moves {
    has_room = if by_top.get(step.top) is some(kept) {
      kept.size < stacks_per_height
    } else {
      by_top.size < heights_kept
    }

    if not has_room { continue }
    for taller in take stacks[at].with_ring(wall, step) {
      edit kept = by_top.get_or_insert(step.top, [])
      if not kept.any(other => other.rings.last() == taller.rings.last()) { kept.push(taller) }
    }
  }

  by_top.values().join([])
}

// Returns the best few ways to put this ring on the stack.
fn Stack.with_ring(self, wall: Wall, step: Step) -> List<Stack> {
  bottom = @top()
  below: List<Int> = @rings.last()?.seams else []
  track = Track(wall, bottom, step.top, step.longest, below)
  var taller = track.placements().map(seams => {
    lengths = layout.plate_lengths(seams, wall.circumference)
    Stack {
      rings: @rings + [Ring { bottom, top: step.top, seams }],
      cost: @cost.plus(cost.of_ring(wall.stock, lengths, step.top - bottom)),
      slack: min(@slack, track.slack(seams)),
    }
  })

  taller.sort_by(stack => stack.rank())
  taller.truncate(turns_per_ring)
  taller
}
