// Explains why no layout was found, by searching again with some of the openings left out.
import ./layout
import ./search
import ./stacking
import ./wall { Hole, Wall }

pub type Reason =
  | bottom_edge
  | top_edge
  | ring_heights
  | plate_lengths
  | heights_and_lengths  // Each kind of weld has a place, but not together.
  | stagger

// Openings that leave no layout together, though one is found if any of them is left out. There are
// none if the stock and the rules are at fault by themselves.
pub data Obstruction { holes: List<Hole>, reason: Reason }

// Unless the stock and the rules are at fault, a layout is found without the openings named here.
pub fn find(wall: Wall) -> List<Obstruction> {
  // A search that fails is always explained.
  claim if search.find_layout(wall) is none { result.size > 0 }

  // No opening is blamed for nothing: it's too near an edge, or its group needs it to block the
  // search.
  claim every obstruction in result {
    holes = obstruction.holes
    if obstruction.reason is :bottom_edge | :top_edge {
      holes.size == 1 and not layout.is_inside(wall, holes[0], 0, wall.height)
    } else {
      is_stuck(wall, holes) and every at in 0..holes.size { not is_stuck(wall, holes.without(at)) }
    }
  }

  var found = List<Obstruction>(), rest = List<Hole>()
  for at, hole in wall.holes {
    invariant found.size > 0 or identical(rest, wall.holes[..at])

    if layout.is_inside(wall, hole, 0, wall.height) {
      rest.push(hole)
    } else {
      is_low = hole.bottom < wall.rules.opening_clearance
      found.push(Obstruction {
        holes: [hole],
        reason: if is_low { :bottom_edge } else { :top_edge },
      })
    }
  }

  while is_stuck(wall, rest) {
    invariant found.size > 0 or identical(rest, wall.holes)

    holes = if is_stuck(wall, []) { [] } else { narrow_down(wall, copy rest) }
    found.push(Obstruction { holes, reason: reason_for(with_only(wall, holes)) })
    if holes.is_empty() { break }
    rest.retain(hole => not holes.has(hole))
  }

  found
}

fn is_stuck(wall: Wall, holes: [Hole]) -> Bool {
  search.find_layout(with_only(wall, holes)) is none
}

fn with_only(wall: Wall, holes: [Hole]) -> Wall { Wall { ..wall, holes: copy holes } }

// Drops holes for as long as the search stays stuck: many at a time, and in the end one at a time.
fn narrow_down(wall: Wall, take holes: List<Hole>) -> List<Hole> {
  proved require is_stuck(wall, holes)
  claim is_stuck(wall, result)
  claim every at in 0..result.size { not is_stuck(wall, result.without(at)) }

  var batch = holes.size.ceil_div(2)
  loop {
    invariant is_stuck(wall, holes) and (batch >= 1 or holes.size == 0)

    size_before = holes.size
    var at = 0
    while at < holes.size {
      invariant is_stuck(wall, holes) and holes.size <= size_before and at >= 0
      invariant if batch == 1 and holes.size == size_before {
        every tried in 0..min(at, holes.size) { not is_stuck(wall, holes.without(tried)) }
      }

      var others = copy holes
      others.remove_range(at, min(at + batch, holes.size))
      if is_stuck(wall, others) { holes = others } else { at += batch }
    }

    if batch <= 1 and holes.size == size_before { return holes }
    batch = batch.ceil_div(2)
  }
}

// Lifts one rule after another, to see which of them the search is stuck on.
fn reason_for(take wall: Wall) -> Reason {
  claim result is not :bottom_edge | :top_edge

  wall.rules.seam_stagger = 0
  if search.find_layout(wall) is not none { return :stagger }

  can_fill_height = stacking.can_fill_height(wall)
  wall.rules.min_ring_height = 1
  for edit stock in wall.stock { stock.width = wall.height }
  if search.find_layout(wall) is none { return :plate_lengths }
  if can_fill_height { :heights_and_lengths } else { :ring_heights }
}

pub fn Obstruction.text(self, wall: Wall) -> Text {
  who = if @holes.is_empty() {
    "even with no openings"
  } else {
    @holes.map(hole => "\"{hole.opening.name}\"").join(", ")
  }

  rules = wall.rules
  widest = wall.stock.map(stock => stock.width).max() else panic("a tank has stock")
  longest = wall.stock.map(stock => stock.length).max() else panic("a tank has stock")
  why = match @reason {
    :bottom_edge => "its edge must be at least {rules.opening_clearance} mm above the wall's bottom"
    :top_edge => "its edge must be at least {rules.opening_clearance} mm below the wall's top"
    :ring_heights => "no place for the horizontal welds, with rings of at least {rules.min_ring_height} mm and stock up to {widest} mm wide"
    :plate_lengths => "no place for the vertical seams, with plates of at least {rules.min_plate_length} mm and stock up to {longest} mm long"
    :heights_and_lengths => "wherever the horizontal welds go, some ring has no place for its vertical seams, with plates of at least {rules.min_plate_length} mm and stock that's wide enough for it"
    :stagger => "no way found to keep the seams of neighboring rings {rules.seam_stagger} mm apart"
  }

  "{who}: {why}"
}
