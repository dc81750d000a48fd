// Plates that are arranged to come from one sheet, and the cuts that part them.
import ./sheet { Direction, Rect, Sheet, Source, is_worth_keeping }
import ./tank { Kerf, RectSize, Rules }

pub data Placed { plate: Size, rect: Rect }

// Plates that straight cuts can part. `bounds` is the rectangle around them, and starts at 0, 0.
pub type Block { bounds: Rect, plates: List<Placed> }

// A cut that leaves `near` strips in the near part. If that's all of them, it frees only spare
// steel. `spare_area` is that of the piece to keep that comes off with this cut or the next, or 0.
data Division { direction: Direction, near: Size, frees_only_spare: Bool, spare_area: Int }

fn shifted(rect: Rect, x: Int, y: Int) -> Rect {
  Rect { left: rect.left + x, bottom: rect.bottom + y, right: rect.right + x, top: rect.top + y }
}

pub fn Block.of(plates: [Placed]) -> Block {
  var around = plates[0].rect
  for Placed { rect, .. } in plates {
    around = Rect {
      left: min(around.left, rect.left),
      bottom: min(around.bottom, rect.bottom),
      right: max(around.right, rect.right),
      top: max(around.top, rect.top),
    }
  }

  (x, y) = (-around.left, -around.bottom)
  Block {
    bounds: shifted(around, x, y),
    plates: plates.map(placed => Placed { ..placed, rect: shifted(placed.rect, x, y) }),
  }
}

// Lines blocks up, with room for a cut in this direction between each and the next.
pub fn Block.row(blocks: [Block], direction: Direction, kerf: Kerf) -> Block {
  var plates = List<Placed>(), start = 0
  for block in blocks {
    (x, y) = if direction is :across { (start, 0) } else { (0, start) }
    plates.append(block.plates.map(placed => Placed { ..placed, rect: shifted(placed.rect, x, y) }))
    start += block.bounds.end(direction) + kerf
  }

  Block.of(plates)
}

// Returns the strips that cuts in this direction could part the block into. The one that reaches
// furthest comes first, so that in a row they leave their spare steel together, in one corner.
fn Block.strips(self, direction: Direction, kerf: Kerf) -> List<Block> {
  plates = @plates.sorted_by(placed => placed.rect.start(direction))
  var strips = List<Block>(), first = 0, end = 0
  for at, placed in plates {
    if at > 0 and placed.rect.start(direction) >= end + kerf {
      strips.push(Block.of(plates[first..at]))
      first = at
    }

    end = max(end, placed.rect.end(direction))
  }

  strips.push(Block.of(plates[first..]))
  strips.sorted_by(strip => -strip.bounds.end(direction.other()))
}

// Returns the cuts in this direction that could come next, in a piece that holds the block.
fn Block.divisions(
  self,
  piece: RectSize,
  direction: Direction,
  kerf: Kerf,
  rules: Rules,
) -> List<Division> {
  strips = @strips(direction, kerf)
  var divisions = List<Division>(), at = -kerf
  for near in 1..=strips.size {
    at += kerf + strips[near - 1].bounds.end(direction)
    if at >= Rect.of_size(piece).end(direction) { break }
    reach = if strips.get(near) is some(next) {
      next.bounds.end(direction.other()) + kerf
    } else {
      0
    }

    (x, y) = if direction is :across { (at + kerf, reach) } else { (reach, at + kerf) }
    (width, length) = (piece.width - y, piece.length - x)
    spare_area = if is_worth_keeping(width, length, rules) { width * length } else { 0 }
    divisions.push(Division { direction, near, frees_only_spare: near == strips.size, spare_area })
  }

  divisions
}

// Cuts the block's plates from a sheet that it fits, and always makes for the largest spare piece.
pub fn Block.cut_from(self, source: Source, size: RectSize, kerf: Kerf, rules: Rules) -> Sheet {
  var sheet = Sheet(source, size, kerf), waiting: List<(Size, Block)> = [(0, self)]
  while waiting.pop() is some((piece_at, block)) {
    piece = sheet.pieces[piece_at].rect
    if block.plates.size == 1 and block.bounds.size() == piece.size() {
      sheet.mark(piece_at, block.plates[0].plate)
      continue
    }

    // Scrap is cut off last, since it may yet be part of a piece that's worth keeping.
    choices = Direction.all.flat_map(way => block.divisions(piece.size(), way, kerf, rules))
    Division { direction, near, .. } = choices.min_by(
      choice => (-choice.spare_area, choice.frees_only_spare)
    ) else panic("straight cuts can part a block")

    strips = block.strips(direction, kerf)
    near_block = Block.row(strips[..near], direction, kerf)
    sheet.cut(piece_at, direction, piece.start(direction) + near_block.bounds.end(direction))
    if near < strips.size {
      waiting.push((sheet.pieces.size - 1, Block.row(strips[near..], direction, kerf)))
    }

    waiting.push((piece_at, near_block))
  }

  sheet
}
