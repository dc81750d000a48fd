// The drawing that one sheet of steel is cut from. It's on A4, unless it needs more room.
import markup
import ./paper { Area, Page, fine, number }
import ./plan { Job, Plan, sheet_label }
import ./sheet { Cut, Direction, Rect, Sheet }
import ./tank { RectSize }
import ./view { View }
import ./wall { Wall }

const room = (200, 80)

// A sheet is drawn larger, up to about A0, if its plates would be too small to hold their labels.
const largest_room = (1000, 700)
const plate_room = (10, 10)

// Dimensions are in lanes, below the sheet and to its right.
const lane_height = 7.0
const lane_width = 14.0

pub fn svg(wall: Wall, planned: Plan, sheet_at: Size) -> Text {
  (job, sheet) = (planned.job, planned.sheets[sheet_at])
  scale = scale_for(job, sheet)
  with_holes =
    sheet.plates().map(at => job.plates[at]).filter(plate => not plate.cutouts.is_empty())
  kind = if sheet.source is :stock { "New stock" } else { "Offcut" }
  var page = Page(297.0, 210.0, "{sheet_label(sheet_at)} · {wall.name}", [
    "{kind}, {size_text(sheet.size)}, {fine(wall.thickness)} thick. Millimeters, scale 1:{scale}.",
    if not sheet.cuts.is_empty() {
      "Make the cuts (red) in order. Measure each from the left or bottom edge of the piece that it divides, and let the kerf of {sheet.kerf} fall beyond the line."
    } else if with_holes.is_empty() {
      "The plate is the whole sheet, so there's nothing to cut."
    } else {
      "The plate is the whole sheet, but its holes still have to be cut."
    },
    "The finish runs from left to right, and plates are given as length × height. Green pieces go back on the rack, and white ones are scrap.",
  ])

  page.warn_of(
    "These plates have holes, shown on each plate's own drawing",
    with_holes.map(plate => plate.label()),
  )

  view = View(
    (sheet.size.length, sheet.size.width),
    scale,
    left: paper.margin + 8.0,
    top: max(44.0, page.header_bottom + 3.0),
  )
  face = view.face

  (below, beside) = (lanes(sheet, :across, 12 * scale), lanes(sheet, :along, 4 * scale))
  table_top = face.bottom() + 12.0 + lane_height * F64(below.size)
  page.grow_to(face.right() + 6.0 + lane_width * F64(beside.size), table_top)

  page.add(view.cut_group(pieces_and_cuts(job, sheet), fill: "none"))
  draw_dimensions(edit page, view, below, beside)
  number_cuts(edit page, view, sheet.cuts)
  names = piece_names(job, sheet)
  for rect, name in names {
    page.label(view.area(rect.left, rect.right, rect.bottom, rect.top), name)
  }

  if not sheet.cuts.is_empty() { page.table(table_top, cut_table(sheet, names)) }
  page.svg()
}

fn size_text(size: RectSize) -> Text { "{size.width} wide, {size.length} long" }

fn scale_for(job: Job, sheet: Sheet) -> Int {
  size = (Int(sheet.size.length), Int(sheet.size.width))
  shortest_side = sheet.plates()
      .map(at => min(job.plates[at].cut_length, job.plates[at].height))
      .min()
    else panic("every sheet has a plate")
  legible = paper.scale_to_fit((shortest_side, shortest_side), plate_room)
  legible.clamp(paper.scale_to_fit(size, largest_room), paper.scale_to_fit(size, room))
}

fn ends_of(cut: Cut) -> ((Int, Int), (Int, Int)) {
  match cut.direction {
    :across => ((cut.at, cut.piece.bottom), (cut.at, cut.piece.top))
    :along => ((cut.piece.left, cut.at), (cut.piece.right, cut.at))
  }
}

// The plates, the kept pieces, the cuts and the sheet's edge, in true millimeters.
fn pieces_and_cuts(job: Job, sheet: Sheet) -> List<Html> {
  var shapes = List<Html>()
  for piece in sheet.pieces {
    (rect, label) = (piece.rect, job.plates[piece.plate else continue].label())
    shapes.push(
      "<rect id='{label}' x='{rect.left}' y='{rect.bottom}' width='{rect.size().length}' height='{rect.size().width}' style='fill: #e3e9ef; stroke: none'/>\n"
    )
  }

  for at, rect in sheet.kept(job.rules) {
    shapes.push(
      "<rect data-kept='{at + 1}' x='{rect.left}' y='{rect.bottom}' width='{rect.size().length}' height='{rect.size().width}' style='fill: #d5eccf; stroke: none'/>\n"
    )
  }

  for at, cut in sheet.cuts {
    ((x1, y1), (x2, y2)) = ends_of(cut)
    shapes.push(
      "<line data-cut='{at + 1}' x1='{x1}' y1='{y1}' x2='{x2}' y2='{y2}' style='stroke: #c2410c; stroke-width: inherit'/>\n"
    )
  }

  shapes.push("<rect width=\"{sheet.size.length}\" height=\"{sheet.size.width}\"/>\n")
  shapes
}

// Returns the stretches to dimension: one from its piece's edge to each cut in this direction, and
// last the whole sheet. Those in a lane don't overlap, and nor do labels of this size.
fn lanes(sheet: Sheet, direction: Direction, label_size: Int) -> List<List<(Int, Int)>> {
  cuts = sheet.cuts.filter(cut => cut.direction == direction)
  stretches = Set.of(cuts.map(cut => (Int(cut.piece.start(direction)), Int(cut.at)))).keys()
  var found = List<List<(Int, Int)>>()
  for (start, end) in stretches.sorted() {
    free = found.find_where(lane => {
      (last_start, last_end) = lane[lane.size - 1]
      last_end <= start and (start + end) - (last_start + last_end) >= 2 * label_size
    })

    if free is some(at) { found[at].push((start, end)) } else { found.push([(start, end)]) }
  }

  found.push([(0, Rect.of_size(sheet.size).end(direction))])
  found
}

fn draw_dimensions(
  edit page: Page,
  view: View,
  below: [List<(Int, Int)>],
  beside: [List<(Int, Int)>],
) {
  face = view.face
  for at, lane in below {
    y = face.bottom() + 9.0 + lane_height * F64(at)
    for (start, end) in lane {
      page.dimension_across(view.x(start), view.x(end), y, "{end - start}")
    }
  }

  for at, lane in beside {
    x = face.right() + 6.0 + lane_width * F64(at)
    for (start, end) in lane {
      page.dimension_up(x, view.y(end), view.y(start), "{end - start}")
    }
  }
}

// A number keeps clear of the places where cuts meet, so that it's plain which one it's on.
fn number_cuts(edit page: Page, view: View, cuts: [Cut]) {
  lines = cuts.map(cut => {
    ((x1, y1), (x2, y2)) = ends_of(cut)
    (view.point_at(x1, y1), view.point_at(x2, y2))
  })

  for (from, to) in lines {
    for end in [from, to] { page.reserve(Area.around(end, 0.0, 0.0)) }
  }

  for at, (from, to) in lines { page.balloon_on_line(from, to, at + 1) }
}

// Returns what to call each plate and each kept piece.
fn piece_names(job: Job, sheet: Sheet) -> Map<Rect, Text> {
  var names = Map<Rect, Text>()
  for piece in sheet.pieces {
    plate = job.plates[piece.plate else continue]
    names[piece.rect] = "{plate.label()} · {plate.cut_length} × {plate.height}"
  }

  for rect in sheet.kept(job.rules) { names[rect] = "Keep {size_text(rect.size())}" }
  names
}

fn cut_table(sheet: Sheet, take names: Map<Rect, Text>) -> List<List<Text>> {
  for at, cut in sheet.cuts { names[cut.piece] = "Goes to cut {at + 1}" }
  var rows: List<List<Text>> = [["No.", "Piece", "Cut at", "Before the line", "Beyond the line"]]
  for at, cut in sheet.cuts {
    edge = if cut.direction is :across { "left" } else { "bottom" }
    rows.push([
      "{at + 1}",
      size_text(cut.piece.size()),
      "{cut.distance()} from the {edge}",
      names.get(cut.near_part()) else "Scrap",
      if cut.far_part(sheet.kerf) is some(rect) { names.get(rect) else "Scrap" } else { "Nothing" },
    ])
  }

  rows
}
