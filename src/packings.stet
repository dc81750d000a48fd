// Works out every tightest way to arrange each group of a few plates on one sheet.
import ./block { Block, Placed }
import ./sheet { Direction, Rect }
import ./tank { Kerf, RectSize }

// A set of plates, with a bit for each.
pub type Group = Size

// One of a group's packings, by its place in that group's list.
data Part { group: Group, at: Size }

// A packing is a single plate, or two packings with a cut between them.
data Packing { size: RectSize, halves: (Direction, Part, Part)? = none }

// Each group's packings get longer and narrower, so none of them fits inside another.
pub type Packings { kerf: Kerf, by_group: List<List<Packing>> }

// Leaves out any packing that's wider or longer than `largest`.
pub fn Packings.new(plates: [RectSize], kerf: Kerf, largest: RectSize) -> Packings {
  var packings = Packings { kerf, by_group: List.filled(1 << plates.size, List<Packing>()) }
  for at, size in plates { packings.by_group[1 << at].push(Packing { size }) }
  for group in 1..packings.by_group.size {
    // This counts down through the subsets, as far as those that are each other's other halves.
    var first = (group - 1) & group
    while first > group - first {
      for direction in Direction.all { packings.join(first, group - first, direction, largest) }
      first = (first - 1) & group
    }
  }

  packings
}

// Adds the ways to put two groups side by side. It starts with the packings that are thinnest
// beside the cut. After that, only making the one that reaches further thicker can gain anything.
fn Packings.join(edit self, first: Group, second: Group, direction: Direction, largest: RectSize) {
  var at = 0, other_at = 0, step = 1
  if direction is :along {
    (at, other_at, step) = (@by_group[first].size - 1, @by_group[second].size - 1, -1)
  }

  loop {
    a = @by_group[first].get(at)?.size else return
    b = @by_group[second].get(other_at)?.size else return
    (width, length, is_first_further) = match direction {
      :across => (max(a.width, b.width), a.length + @kerf + b.length, a.width > b.width)
      :along => (a.width + @kerf + b.width, max(a.length, b.length), a.length > b.length)
    }

    if width <= largest.width and length <= largest.length {
      halves = (direction, Part { group: first, at }, Part { group: second, at: other_at })
      add_if_tight(edit @by_group[first + second], Packing {
        size: RectSize { width, length },
        halves,
      })
    }

    if is_first_further { at += step } else { other_at += step }
  }
}

fn add_if_tight(edit packings: List<Packing>, packing: Packing) {
  if has_one_within(packings, packing.size) { return }
  packings.retain(other => not other.size.holds(packing.size))
  packings.insert(
    packings.partition_point(other => other.size.length < packing.size.length),
    packing,
  )
}

fn has_one_within(packings: [Packing], size: RectSize) -> Bool {
  short_enough = packings.partition_point(packing => packing.size.length <= size.length)
  short_enough > 0 and packings[short_enough - 1].size.width <= size.width
}

pub fn Packings.fits(self, group: Group, sheet: RectSize) -> Bool {
  has_one_within(@by_group[group], sheet)
}

// Returns each of the group's packings that fits the sheet.
pub fn Packings.blocks(self, group: Group, sheet: RectSize) -> List<Block> {
  var blocks = List<Block>()
  for at, packing in @by_group[group] {
    if sheet.holds(packing.size) { blocks.push(@block(Part { group, at })) }
  }

  blocks
}

fn Packings.block(self, part: Part) -> Block {
  packing = @by_group[part.group][part.at]
  if packing.halves is some((direction, first, second)) {
    return Block.row([@block(first), @block(second)], direction, @kerf)
  }

  Block.of([
    Placed { plate: Int(u64(part.group).trailing_zeros()), rect: Rect.of_size(packing.size) },
  ])
}
