// A slow model of the cutting rules, for tiny sizes. It shares no code with the planners.
import ./tank { Stock }

// Remembers, for some plates and a width and a length, whether they can be cut from such a piece.
pub type Cutter { kerf: Int, known: Map<(List<Stock>, Int, Int), Bool> }

pub fn Cutter.new(kerf: Int) -> Cutter { Cutter { kerf, known: Map() } }

pub fn Cutter.can_cut(edit self, plates: [Stock], width: Int, length: Int) -> Bool {
  if plates.any(plate => plate.width > width or plate.length > length) { return false }
  if plates.size <= 1 { return true }
  key = (plates.list(), width, length)
  if @known.get(key) is some(answer) { return answer }
  answer = @has_first_cut(plates, width, length)
  @known[key] = answer
  answer
}

// Tries a cut at every millimeter, with every way to share the plates between its two sides.
fn Cutter.has_first_cut(edit self, plates: [Stock], width: Int, length: Int) -> Bool {
  for choice in 1..(1 << plates.size) - 1 {
    var near = List<Stock>(), far = List<Stock>()
    for at, plate in plates {
      if ((choice >> at) & 1) == 1 { near.push(plate) } else { far.push(plate) }
    }

    for x in 1..length {
      if @can_cut(near, width, x) and @can_cut(far, width, length - x - @kerf) { return true }
    }

    for y in 1..width {
      if @can_cut(near, y, length) and @can_cut(far, width - y - @kerf, length) { return true }
    }
  }

  false
}
