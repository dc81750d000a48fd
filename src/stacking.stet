// Works out where the horizontal welds can go. Each ring is judged alone here, so seams are kept
// from holes but not yet from each other.
import ./cost { Cost }
import ./layout { plate_lengths }
import ./seams { Track }
import ./spans { Span, Spans }
import ./wall { Wall }

// A ring that can go on next, with plates up to `longest`. `outlook` estimates the cost of that
// ring and all those above it.
pub data Step { top: Int, longest: Int, outlook: Cost }

// The steps from each height that a ring can start at. Every step leads on to the top of the wall.
pub type Stacking { steps: Map<Int, List<Step>> }

// The heights that a horizontal weld may have, in zones with holes between them. All rings from one
// zone to another have the same holes, so their plates are only worked out once.
type Zones { heights: Spans, known_plates: Map<(Int, Int, Int), List<Int>?> = Map() }

// Returns the heights, from the bottom edge to the top one, that are clear of every hole.
pub fn weld_heights(wall: Wall) -> Spans {
  clearance = wall.rules.opening_clearance
  blocked = wall.holes.map(hole => Span {
    low: hole.bottom - clearance + 1,
    high: hole.top + clearance - 1,
  })

  Spans.between(0, wall.height).without(Spans.of(blocked))
}

// Whether the horizontal welds have a place, even if it leaves none for the vertical seams.
pub fn can_fill_height(wall: Wall) -> Bool {
  widest = wall.stock.map(stock => stock.width).max() else panic("a tank has stock")
  var unreached = weld_heights(wall), reached = unreached.within(0, 0)
  while not reached.is_empty() {
    if reached.has(wall.height) { return true }
    unreached = unreached.without(reached)
    reached = reached.advanced(wall.rules.min_ring_height, widest).intersection(unreached)
  }

  false
}

pub fn Stacking.new(wall: Wall) -> Stacking {
  var zones = Zones { heights: weld_heights(wall) }
  layers = zones.layers(wall)

  // Find the heights that are reached from the bottom, and what each ring from them costs alone.
  var steps = Map<Int, List<Step>>(), waiting: List<Int> = [0]
  if not layers.any(layer => layer.has(0)) { return Stacking { steps: Map.of_pairs([(0, [])]) } }
  while waiting.pop() is some(bottom) {
    if steps.has(bottom) { continue }
    steps[bottom] = zones.rings_from(wall, layers, bottom)
    for step in steps[bottom] { waiting.push(step.top) }
  }

  // Then, from the top down, add the cheapest way to finish.
  var to_finish = Map<Int, Cost>()
  for bottom in reverse steps.keys().sorted() {
    for edit step in steps[bottom] { step.outlook = step.outlook.plus(to_finish[step.top]) }
    to_finish[bottom] = steps[bottom].map(step => step.outlook).min() else Cost {}
  }

  Stacking { steps }
}

// There are no steps from 0 if the rings can't be stacked at all.
pub fn Stacking.steps_from(self, height: Int) -> [Step] { @steps[height] }

// Returns, for each n, the heights from which the top is n rings away, and no fewer.
fn Zones.layers(edit self, wall: Wall) -> List<Spans> {
  var layers = List<Spans>(), seen = Spans.of([])
  var layer = @heights.within(wall.height, wall.height)
  while not layer.is_empty() {
    var below = List<Span>()
    for tops in layer.runs {
      for stock in wall.stock {
        if stock.width < wall.rules.min_ring_height { continue }
        for bottoms in @heights.within(
          tops.low - stock.width,
          tops.high - wall.rules.min_ring_height,
        ).runs {
          if @plates(wall, bottoms.low, tops.high, stock.length) is not none { below.push(bottoms) }
        }
      }
    }

    seen = seen.union(layer)
    layers.push(layer)
    layer = Spans.of(below).without(seen)
  }

  layers
}

// Returns the tallest ring of each stock size that ends in each run of each layer.
fn Zones.rings_from(edit self, wall: Wall, layers: [Spans], bottom: Int) -> List<Step> {
  var steps = List<Step>()
  for stock in wall.stock {
    for layer in layers {
      for tops in layer.within(bottom + wall.rules.min_ring_height, bottom + stock.width).runs {
        lengths = @plates(wall, bottom, tops.high, stock.length) else continue
        outlook = cost.of_ring(wall.stock, lengths, tops.high - bottom)
        steps.push_unique(Step { top: tops.high, longest: stock.length, outlook })
      }
    }
  }

  steps
}

// Returns the lengths of the fewest plates that make this ring, if any do.
fn Zones.plates(edit self, wall: Wall, bottom: Int, top: Int, longest: Int) -> List<Int>? {
  key = (@zone_of(bottom), @zone_of(top), longest)
  @known_plates.get_or_insert_by(key, () => {
    placements = Track(wall, bottom, top, longest, []).placements(:whole_plates)
    plate_lengths(try placements.min_by(seams => seams.size), wall.circumference)
  })
}

fn Zones.zone_of(self, height: Int) -> Int {
  @heights.find(height) else panic("rings only start and end where a weld may be")
}
