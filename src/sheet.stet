// One sheet of steel, with the cuts that divide it. Places are in millimeters from the sheet's
// bottom left corner, and x runs along its length.
import ./tank { Distance, Kerf, Length, RectSize, Rules }

// A cut across the sheet is at some x, and a cut along it is at some y.
pub type Direction = across | along

pub data Rect { left: Distance, bottom: Distance, right: Distance, top: Distance }
  where left < right and bottom < top

// `at` is the edge of the part that's to the left or below, and the kerf is beyond it.
pub data Cut { piece: Rect, direction: Direction, at: Distance }
  where piece.start(direction) < at < piece.end(direction)

// `plate` is a place in the list of plates, or none if the piece is spare.
pub data Piece { rect: Rect, plate: Size? = none }

// An offcut is known by its place on the rack.
pub type Source = stock | offcut(Size)

// `pieces` is all that's left once the cuts have been made, in their order.
pub type Sheet {
  pub readonly source: Source,
  pub readonly size: RectSize,
  pub readonly kerf: Kerf,
  pub readonly cuts: List<Cut>,
  pub readonly pieces: List<Piece>,
}
  // The piece that a cut divides is there by its turn, and the cuts end with these pieces.
  claim every at, cut in @cuts { is_loose(@size, @kerf, @cuts[..at], cut.piece) }
  claim every piece in @pieces { is_loose(@size, @kerf, @cuts, piece.rect) }

  // The harm to prevent: a piece that hangs over the sheet's edge, or counts on another's steel.
  claim every piece in @pieces {
    piece.rect.right <= @size.length and piece.rect.top <= @size.width
  }
  claim every at, piece in @pieces {
    every other in 0..at { are_apart(piece.rect, @pieces[other].rect, @kerf) }
  }

// The piece is the whole sheet or a part that one of the cuts made, and no cut has touched it.
spec fn is_loose(size: RectSize, kerf: Int, cuts: [Cut], piece: Rect) -> Bool {
  (has_edges(piece, 0, 0, size.length, size.width) or any cut in cuts { makes(cut, kerf, piece) })
    and every cut in cuts { not runs_through(cut, kerf, piece) }
}

spec fn has_edges(rect: Rect, left: Int, bottom: Int, right: Int, top: Int) -> Bool {
  rect.left == left and rect.bottom == bottom and rect.right == right and rect.top == top
}

spec fn makes(cut: Cut, kerf: Int, part: Rect) -> Bool {
  whole = cut.piece
  match cut.direction {
    :across => has_edges(part, whole.left, whole.bottom, cut.at, whole.top)
      or has_edges(part, cut.at + kerf, whole.bottom, whole.right, whole.top)
    :along => has_edges(part, whole.left, whole.bottom, whole.right, cut.at)
      or has_edges(part, whole.left, cut.at + kerf, whole.right, whole.top)
  }
}

// This counts the kerf's whole width, even where it hangs over the edge of the piece that's cut.
spec fn runs_through(cut: Cut, kerf: Int, rect: Rect) -> Bool {
  whole = cut.piece
  match cut.direction {
    :across => overlaps(rect, cut.at, whole.bottom, cut.at + kerf, whole.top)
    :along => overlaps(rect, whole.left, cut.at, whole.right, cut.at + kerf)
  }
}

spec fn overlaps(rect: Rect, left: Int, bottom: Int, right: Int, top: Int) -> Bool {
  rect.left < right and left < rect.right and rect.bottom < top and bottom < rect.top
}

spec fn are_apart(a: Rect, b: Rect, kerf: Int) -> Bool {
  not overlaps(a, b.left - kerf, b.bottom - kerf, b.right + kerf, b.top + kerf)
}

pub fn Direction.other(self) -> Direction {
  match self {
    :across => :along
    :along => :across
  }
}

pub fn Rect.of_size(size: RectSize) -> Rect {
  Rect { left: 0, bottom: 0, right: size.length, top: size.width }
}

pub fn Rect.size(self) -> RectSize { RectSize { width: @top - @bottom, length: @right - @left } }

// Returns a rectangle of this size in the bottom left corner.
pub fn Rect.corner(self, size: RectSize) -> Rect {
  Rect { ..self, right: @left + size.length, top: @bottom + size.width }
}

// These two are the edges that a cut in this direction would lie between.
pub fn Rect.start(self, direction: Direction) -> Distance {
  match direction {
    :across => @left
    :along => @bottom
  }
}

pub fn Rect.end(self, direction: Direction) -> Distance {
  match direction {
    :across => @right
    :along => @top
  }
}

// How far the cut is from its piece's left or bottom edge.
pub fn Cut.distance(self) -> Length { @at - @piece.start(@direction) }

pub fn Cut.near_part(self) -> Rect {
  match @direction {
    :across => Rect { ..@piece, right: @at }
    :along => Rect { ..@piece, top: @at }
  }
}

// There's none if the kerf eats all the rest.
pub fn Cut.far_part(self, kerf: Kerf) -> Rect? {
  if @at + kerf >= @piece.end(@direction) { return none }
  match @direction {
    :across => Rect { ..@piece, left: @at + kerf }
    :along => Rect { ..@piece, bottom: @at + kerf }
  }
}

pub fn Sheet.new(source: Source, size: RectSize, kerf: Kerf) -> Sheet {
  Sheet { source, size, kerf, cuts: [], pieces: [Piece { rect: Rect.of_size(size) }] }
}

// Cuts a piece in two. The near part takes its place in the list, and any far part goes at the end.
pub fn Sheet.cut(edit self, piece_at: Size, direction: Direction, at: Distance) {
  cut = Cut { piece: @pieces[piece_at].rect, direction, at }
  @cuts.push(cut)
  @pieces[piece_at] = Piece { rect: cut.near_part() }
  if cut.far_part(@kerf) is some(rect) { @pieces.push(Piece { rect }) }
}

pub fn Sheet.mark(edit self, piece_at: Size, plate: Size) { @pieces[piece_at].plate = plate }

pub fn Sheet.plates(self) -> List<Size> { @pieces.filter_map(piece => piece.plate).sorted() }

// Whether a plate could still be cut from a spare piece of this size.
pub fn is_worth_keeping(width: Int, length: Int, rules: Rules) -> Bool {
  width >= rules.min_ring_height and length >= rules.min_plate_length
}

pub fn Sheet.kept(self, rules: Rules) -> List<Rect> {
  spare = @pieces.filter(piece => piece.plate is none).map(piece => piece.rect)
  spare.filter(rect => is_worth_keeping(rect.size().width, rect.size().length, rules))
}
