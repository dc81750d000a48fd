// Each ring has a closing plate, which is cut long, fitted last and trimmed.
import ./layout { Ring }
import ./wall { Wall }

// A closing plate that fits no stock once the allowance is added. `length` is the finished one.
pub data Misfit { label: Text, length: Int, height: Int }

// The allowance may not move a seam, so a layout with any misfit can't be built.
pub data NoRoomToTrim { misfits: List<Misfit> }

// No plate of the ring is shorter than this one, and those after it are longer.
pub spec fn closes(wall: Wall, ring: Ring, at: Int) -> Bool {
  length = layout.length_after(ring.seams, at, wall.circumference)
  every other in 0..ring.seams.size {
    other_length = layout.length_after(ring.seams, other, wall.circumference)
    if other <= at { length <= other_length } else { length < other_length }
  }
}

pub spec fn length_to_cut(wall: Wall, ring: Ring, at: Int) -> Int {
  layout.length_after(ring.seams, at, wall.circumference)
    + if closes(wall, ring, at) { wall.rules.trim_allowance } else { 0 }
}

pub spec fn fits_stock(wall: Wall, ring: Ring) -> Bool {
  every at in 0..ring.seams.size {
    any stock in wall.stock {
      stock.length >= length_to_cut(wall, ring, at) and stock.width >= ring.top - ring.bottom
    }
  }
}

// Returns the place of a ring's closing plate, which is the last of its shortest.
pub fn plate_among(lengths: [Int]) -> Int {
  require lengths.size > 0
  claim 0 <= result < lengths.size
  claim every at, length in lengths {
    if at <= result { lengths[result] <= length } else { lengths[result] < length }
  }

  var found = 0
  for at, length in lengths {
    if length <= lengths[found] { found = at }
  }

  found
}

fn Misfit.text(self, wall: Wall) -> Text {
  longest = wall.stock.filter(stock => stock.width >= @height).map(stock => stock.length).max()
    else panic("an approved plate fits the stock")
  cut_length = @length + wall.rules.trim_allowance
  "{@label}: it would be cut {cut_length} mm long, but stock that's wide enough is up to {longest} mm long, which leaves room for an allowance of {longest - @length}"
}

pub fn NoRoomToTrim.text(self, wall: Wall) -> Text {
  lines = @misfits.map(misfit => "\n  {misfit.text(wall)}")
  "the trim_allowance of {wall.rules.trim_allowance} mm doesn't fit the stock{lines.join("")}"
}
