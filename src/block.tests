import random

const usual_size = RectSize { width: 1500, length: 3000 }

fn single(plate: Size, width: Int, length: Int) -> Block {
  Block.of([Placed { plate, rect: Rect.of_size(RectSize { width, length }) }])
}

fn kept_from(block: Block, size: RectSize, kerf: Kerf) -> Text {
  kept = block.cut_from(:stock, size, kerf, Rules {}).kept(Rules {})
  kept.map(rect => rect.size().text()).sorted().join(", ")
}

test "one plate leaves the largest piece that it can" {
  expect kept_from(single(0, 1000, 1000), usual_size, 2) == "1500 x 1998, 498 x 1000"
  expect kept_from(single(0, 300, 2500), usual_size, 2) == "1198 x 3000, 300 x 498"
  expect single(0, 1500, 3000).cut_from(:stock, usual_size, 2, Rules {}).cuts.is_empty()
}

test "a strip that's too narrow to keep isn't cut off a piece that's kept" {
  expect kept_from(single(0, 1250, 2650), usual_size, 0) == "1500 x 350"
}

test "low plates are put side by side, to leave one piece above them" {
  plates = [single(0, 900, 750), single(1, 1500, 750), single(2, 900, 750), single(3, 1500, 750)]
  expect kept_from(Block.row(plates, :across, 0), usual_size, 0) == "600 x 1500"
}

test "the ends of several rows are left as one piece" {
  rows = List.filled_by(3, at => single(at, 498, 2000))
  expect kept_from(Block.row(rows, :along, 3), usual_size, 3) == "1500 x 997"
}

fn random_block(edit rng: random.Rng, sizes: [RectSize], first: Size, kerf: Kerf) -> Block {
  if sizes.size == 1 { return single(first, sizes[0].width, sizes[0].length) }
  middle = 1 + rng.below(sizes.size - 1)
  near = random_block(edit rng, sizes[..middle], first, kerf)
  far = random_block(edit rng, sizes[middle..], first + middle, kerf)
  Block.row([near, far], Direction.all[rng.below(2)], kerf)
}

// Sizes are near the kerf's, so that cuts often line up, or only just miss.
test "any block's plates come out at full size, even from a sheet with nothing to spare" {
  var rng = random.new(u64(each(0..500)))
  kerf = rng.below(4)
  sizes = List.filled_by(1 + rng.below(14), _ => {
    RectSize { width: 1 + rng.below(6), length: 1 + rng.below(6) }
  })

  block = random_block(edit rng, sizes, 0, kerf)
  size = RectSize {
    width: block.bounds.top + rng.below(3),
    length: block.bounds.right + rng.below(3),
  }

  sheet = block.cut_from(:stock, size, kerf, Rules { min_ring_height: 2, min_plate_length: 2 })
  expect sheet.plates() == List.filled_by(sizes.size, at => at)
  for piece in sheet.pieces {
    if piece.plate is some(plate) { expect piece.rect.size() == sizes[plate] }
  }
}
