// Plans any number of plates quickly, by filling one sheet at a time, the largest plates first.
import ./block { Block, Placed }
import ./plan { Job }
import ./sheet { Cut, Direction, Rect, Sheet, Source, is_worth_keeping }
import ./tank { RectSize }

// Of the sizes of sheet that hold the next plate, only the smallest few are tried.
const sizes_tried = 16

data Filling { source: Source, size: RectSize, plates: List<Placed> }

pub fn sheets_for(job: Job) -> List<Sheet> {
  var waiting = List.filled_by(job.plates.size, at => Size(at))
  waiting.sort_by(at => -job.plates[at].size().area())
  var rack = smallest_first(job.usable_offcuts())
  stock = smallest_first(job.stock.map(size => (Source.stock, size)))

  var sheets = List<Sheet>()
  while not waiting.is_empty() {
    chosen = best_filling(job, rack, waiting)
      else best_filling(job, stock, waiting)
      else panic("every plate fits the stock")
    done = Set.of(chosen.plates.map(placed => placed.plate))
    waiting.retain(plate => not done.has(plate))
    rack.retain(((source, _)) => source != chosen.source)
    sheets.push(cut_up(job, chosen))
  }

  while move_lone_plates(job, edit sheets) {}
  sheets
}

fn smallest_first(take sheets: List<(Source, RectSize)>) -> List<(Source, RectSize)> {
  sheets.sort_by(((_, size)) => (size.area(), size.width))
  sheets
}

fn cut_up(job: Job, filling: Filling) -> Sheet {
  Block.of(filling.plates).cut_from(filling.source, filling.size, job.cutting.kerf, job.rules)
}

// Chooses a sheet for the first plate that's waiting: the one that does the work of the most stock,
// for its size. That plate's own stock is among those tried, so sharing never takes more steel.
fn best_filling(job: Job, sheets: [(Source, RectSize)], waiting: [Size]) -> Filling? {
  var choices = sheets.filter(((_, size)) => size.holds(job.plates[waiting[0]].size()))
  choices.dedup_by(((_, size)) => size)
  fillings = choices.first_items(sizes_tried).flat_map(((source, size)) => {
    Direction.all.map(first_cut => Filling {
      source,
      size,
      plates: fill(job, size, first_cut, waiting),
    })
  })

  fillings.min_by(filling => {
    F64(filling.size.area())
      / F64(filling.plates.sum(placed => job.plates[placed.plate].stock.area()))
  })
}

// Puts each plate that still fits in the corner of the smallest spare piece that holds it.
fn fill(job: Job, size: RectSize, first_cut: Direction, waiting: [Size]) -> List<Placed> {
  var plates = List<Placed>(), spare: List<Rect> = [Rect.of_size(size)]
  for plate in waiting {
    if spare.is_empty() { break }
    at = smallest_holding(spare, job.plates[plate].size()) else continue
    var piece = spare.swap_remove(at)
    rect = piece.corner(job.plates[plate].size())
    plates.push(Placed { plate, rect })
    for direction in [first_cut, first_cut.other()] {
      if rect.end(direction) == piece.end(direction) { continue }
      cut = Cut { piece, direction, at: rect.end(direction) }
      piece = cut.near_part()
      rest = cut.far_part(job.cutting.kerf) else continue
      if is_worth_keeping(rest.size().width, rest.size().length, job.rules) { spare.push(rest) }
    }
  }

  plates
}

fn smallest_holding(pieces: [Rect], size: RectSize) -> Int? {
  at = try pieces.find_min_by(piece => (not piece.size().holds(size), piece.size().area()))
  if pieces[at].size().holds(size) { at } else { none }
}

// Moves each plate that has a new sheet to itself into a piece that's kept from another, if it
// fits. Returns whether any moved, since a sheet that's cut afresh may leave room for more.
fn move_lone_plates(job: Job, edit sheets: List<Sheet>) -> Bool {
  count_before = sheets.size
  var kept = sheets.map(sheet => sheet.kept(job.rules))
  for at in reverse 0..count_before {
    if sheets[at].source is not :stock { continue }
    [plate] = sheets[at].plates() else continue
    size = job.plates[plate].size()
    own_pieces = replace(edit kept[at], [])
    home = kept.find_where(pieces => pieces.any(piece => piece.size().holds(size))) else {
      kept[at] = own_pieces
      continue
    }

    piece = kept[home][smallest_holding(kept[home], size) else panic("one of them holds it")]
    var plates =
      sheets[home].pieces.filter_map(other => Placed { plate: try other.plate, rect: other.rect })
    plates.push(Placed { plate, rect: piece.corner(size) })
    sheets[home] =
      cut_up(job, Filling { source: sheets[home].source, size: sheets[home].size, plates })
    kept[home] = sheets[home].kept(job.rules)
    _ = sheets.swap_remove(at)
    _ = kept.swap_remove(at)
  }

  sheets.size < count_before
}
