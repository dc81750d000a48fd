// A slow model of the cutting rules, for tiny sizes. It shares no code with the planners.
import ./tank { RectSize }

// Remembers, for some plates and a width and a length, whether they can be cut from such a piece.
pub type Cutter { kerf: Int, known: Map<(List<RectSize>, Int, Int), Bool> }

pub fn Cutter.new(kerf: Int) -> Cutter { Cutter { kerf, known: Map() } }

pub fn Cutter.can_cut(edit self, plates: [RectSize], width: Int, length: Int) -> Bool {
  if plates.any(plate => plate.width > width or plate.length > length) { return false }
  if plates.size <= 1 { return true }
  key = (plates.list(), width, length)
  if @known.get(key) is some(answer) { return answer }
  answer = @has_first_cut(plates, width, length)
  @known[key] = answer
  answer
}

// Tries a cut at every millimeter, with every way to share the plates between its two sides.
fn Cutter.has_first_cut(edit self, plates: [RectSize], width: Int, length: Int) -> Bool {
  for choice in 1..(1 << plates.size) - 1 {
    var near = List<RectSize>(), far = List<RectSize>()
    for at, plate in plates {
      if ((choice >> at) & 1) == 1 { near.push(plate) } else { far.push(plate) }
    }

    for x in 1..length {
      if @can_cut(near, width, x) and @can_cut(far, width, length - x - @kerf) { return true }
    }

    for y in 1..width {
      if @can_cut(near, y, length) and @can_cut(far, width - y - @kerf, length) { return true }
    }
  }

  false
}

// A sheet that's been taken, with the plates that it has so far.
data Taken { size: RectSize, is_new: Bool, plates: List<RectSize> }

// Returns the least new area, offcut area and count of sheets, in that order. It tries each plate
// on every sheet that's been taken, on every size of stock, and on every offcut that's left.
pub fn least_cost(
  plates: [RectSize],
  stock: [RectSize],
  offcuts: [RectSize],
  kerf: Int,
) -> (Int, Int, Int) {
  var cutter = Cutter(kerf)
  cutter.least_cost([], plates, stock, offcuts) else panic("every plate fits the stock")
}

fn Cutter.least_cost(
  edit self,
  taken: [Taken],
  plates: [RectSize],
  stock: [RectSize],
  offcuts: [RectSize],
) -> (Int, Int, Int)? {
  if not taken.all(sheet => @can_cut(sheet.plates, sheet.size.width, sheet.size.length)) {
    return none
  }

  [plate, ..] = plates else {
    all_area = taken.sum(sheet => sheet.size.width * sheet.size.length)
    new_area = taken.sum(sheet => Int(sheet.is_new) * sheet.size.width * sheet.size.length)
    return (new_area, all_area - new_area, taken.size)
  }

  var costs = List<(Int, Int, Int)?>()
  for at in 0..taken.size {
    var fuller = taken.list()
    fuller[at].plates.push(plate)
    costs.push(@least_cost(fuller, plates[1..], stock, offcuts))
  }

  for size in stock {
    more = taken + [Taken { size, is_new: true, plates: [plate] }]
    costs.push(@least_cost(more, plates[1..], stock, offcuts))
  }

  for at, size in offcuts {
    more = taken + [Taken { size, is_new: false, plates: [plate] }]
    costs.push(@least_cost(more, plates[1..], stock, offcuts[..at] + offcuts[at + 1..]))
  }

  costs.filter_map(cost => cost).min()
}
