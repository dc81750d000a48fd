// What makes one layout better than another.
import ./tank { RectSize }

// Costs are compared field by field, in this order. Welding is the dearest work, so it comes first.
pub data Cost {
  rings: Int = 0,
  plates: Int = 0,
  steel: Int = 0,      // The area of the stock plates, in square millimeters.
  shortened: Int = 0,  // How many plates are shorter than their stock, and so need a cut.
}

pub Cost is Ordered

pub fn Cost.plus(self, other: Cost) -> Cost {
  Cost {
    rings: @rings + other.rings,
    plates: @plates + other.plates,
    steel: @steel + other.steel,
    shortened: @shortened + other.shortened,
  }
}

// Returns the smallest size of stock that a plate can be cut from.
pub fn stock_for(sizes: [RectSize], length: Int, height: Int) -> RectSize? {
  claim (result is none) == every size in sizes { size.length < length or size.width < height }
  claim if result is some(chosen) {
    sizes.has(chosen) and chosen.length >= length and chosen.width >= height
  }

  claim if result is some(chosen) {
    every size in sizes {
      if size.length >= length and size.width >= height {
        chosen.width * chosen.length <= size.width * size.length
      }
    }
  }

  sizes
    .filter(size => size.length >= length and size.width >= height)
    .min_by(size => size.width * size.length)
}

pub fn of_ring(sizes: [RectSize], lengths: [Int], height: Int) -> Cost {
  var cost = Cost { rings: 1, plates: lengths.size }
  for length in lengths {
    stock =
      stock_for(sizes, length, height) else panic("rings are only proposed if they fit the stock")
    cost.steel += stock.width * stock.length
    if length < stock.length { cost.shortened += 1 }
  }

  cost
}

test "a short closing plate comes from a smaller size" {
  sizes = [RectSize { width: 1500, length: 3000 }, RectSize { width: 1000, length: 2000 }]
  expect of_ring(sizes, [3000, 900], 1000)
    == Cost { rings: 1, plates: 2, steel: 6_500_000, shortened: 1 }
  expect of_ring(sizes, [3000, 900], 1001).steel == 9_000_000
  expect Cost { rings: 2, plates: 9 } < Cost { rings: 3, plates: 6 }
}

test "rings count for most, then plates, then steel, then cuts" {
  expect Cost { rings: 1, plates: 9, steel: 9, shortened: 9 } < Cost { rings: 2 }
  expect Cost { plates: 1, steel: 9, shortened: 9 } < Cost { plates: 2 }
  expect Cost { steel: 1, shortened: 9 } < Cost { steel: 2 }
  expect Cost { shortened: 1 } < Cost { shortened: 2 }
}

test "every part of a cost adds up" {
  lower = Cost { rings: 1, plates: 2, steel: 3, shortened: 4 }
  expect lower.plus(Cost { rings: 10, plates: 20, steel: 30, shortened: 40 })
    == Cost { rings: 11, plates: 22, steel: 33, shortened: 44 }
}
