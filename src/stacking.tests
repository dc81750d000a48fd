import ./samples { pipe, tank_with }
import ./tank { RectSize, Tank }
import ./wall { unroll }

// Follows the cheapest steps, and returns the top of each ring.
fn cheapest_tops(wall: Wall) -> List<Int> {
  stacking = Stacking(wall)
  var tops = List<Int>()
  while stacking.steps_from(tops.last() else 0).min_by(step => step.outlook) is some(step) {
    tops.push(step.top)
  }

  tops
}

test "rings are as wide as the stock, unless the last would be too low" {
  expect cheapest_tops(unroll(tank_with([], height: 4000))) == [1500, 3000, 4000]
  expect cheapest_tops(unroll(tank_with([], height: 3100))) == [1500, 2800, 3100]
  expect cheapest_tops(unroll(tank_with([], height: 299))) == []
}

test "a horizontal weld moves out of a hole's way" {
  expect cheapest_tops(unroll(tank_with([pipe("A", 0, 1500, 100)], height: 2800))) == [1400, 2800]
  expect cheapest_tops(unroll(tank_with([pipe("A", 0, 1500, 1401)]))) == []
}

test "widths are mixed to waste the least steel" {
  stock: List<RectSize> = [
    RectSize { width: 1500, length: 3000 },
    RectSize { width: 1000, length: 3000 },
  ]
  tops = cheapest_tops(unroll(Tank { ..tank_with([], height: 2500), stock }))
  expect tops == [1500, 2500] or tops == [1000, 2500]
}

type Few = Int where 1 <= it <= 12
type Level = Int where 1 <= it <= 40

test "it finds the fewest rings that trying every height does" (
  height: Level,
  widths: [Few; 2],
  lowest: Few,
  levels: [Level; 3],
) {
  var tank = tank_with(levels.map(level => pipe("A", 0, level, 2)), height)
  tank.stock = widths.map(width => RectSize { width, length: 3000 })
  tank.rules.min_ring_height = lowest
  tank.rules.opening_clearance = 1

  var fewest = Map<Int, Int>()
  for top in 0..=height {
    if levels.any(level => (level - top).abs() < 2) { continue }
    if top == 0 { fewest[0] = 0 }
    counts = fewest.filter_map((bottom, count) => {
      if top - bottom >= lowest and widths.any(width => top - bottom <= width) {
        count
      } else {
        none
      }
    })

    if counts.min() is some(count) { fewest[top] = count + 1 }
  }

  expect cheapest_tops(unroll(tank)).size == (fewest.get(height) else 0)
}
