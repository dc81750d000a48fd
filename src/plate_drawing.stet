// The drawing that one plate is cut from, on A4.
import markup
import ./overlap { Overlaps }
import ./paper { Area, Page, fine, number }
import ./plan { LabeledSheet }
import ./plates { Cutout, Plate }
import ./view { View }
import ./wall { Wall }

const room = (235, 100)

// A plate has a `sheet` only if there's a cutting plan.
pub fn svg(wall: Wall, plate: Plate, overlaps: Overlaps, sheet: LabeledSheet? = none) -> Text {
  size = (plate.cut_length, plate.height)
  scale = paper.scale_to_fit(size, room)
  var page = Page(297.0, 210.0, "{plate.label()} · {wall.name}", notes(wall, plate, sheet, scale))
  warn_of_overlaps(edit page, plate, overlaps)

  view = View(size, scale, left: paper.margin + 8.0, top: max(48.0, page.header_bottom + 8.0))
  draw_plate(edit page, view, plate)
  lengths_bottom = draw_lengths(edit page, view, plate)
  page.dimension_up(view.face.right() + 6.0, view.face.top, view.face.bottom(), "{plate.height}")
  if not plate.cutouts.is_empty() {
    mark_holes(edit page, view, plate)
    page.table(lengths_bottom + 10.0, hole_table(plate))
  }

  page.svg()
}

fn notes(wall: Wall, plate: Plate, sheet: LabeledSheet?, scale: Int) -> List<Text> {
  (source, size) = match sheet {
    some(planned) => ("sheet {planned.label},", planned.size)
    none => ("stock", plate.stock)
  }

  var lines: List<Text> = [
    "Cut {plate.cut_length} × {plate.height} × {fine(wall.thickness)} from {source} {size.width} wide and {size.length} long. Millimeters, scale 1:{scale}.",
    "This is the OUTSIDE face. Roll it along its length to an inside diameter of {wall.inside_diameter}. The holes are already stretched for rolling.",
    "The bottom edge goes {plate.bottom} up the wall, and the left edge {plate.start} around it, at {number(wall.angle_at(plate.start))}°.",
  ]

  if plate.allowance() > 0 {
    lines.push(
      "This plate closes its ring, and has {plate.allowance()} extra at its right end. Fit it last, and trim it along the dashed line at fit-up."
    )
  }

  lines
}

fn warn_of_overlaps(edit page: Page, plate: Plate, overlaps: Overlaps) {
  names = plate.cutouts.map(cutout => cutout.hole.opening.name)
  page.warn_of(
    "WARNING! Each of these openings overlaps another",
    names.filter(name => overlaps.has_opening(name)).map(name => "“{name}”"),
  )
}

fn draw_plate(edit page: Page, view: View, plate: Plate) {
  page.add(view.cut_group(edge_and_holes(plate), fill: "#fff"))
  page.text(view.face.center().x, view.face.top - 2.0, "▲ TOP", "middle note")
}

// The lines to cut, in true millimeters. On the page they're scaled down by `View.cut_group`.
fn edge_and_holes(plate: Plate) -> List<Html> {
  var shapes: List<Html> = [
    "<rect width=\"{plate.cut_length}\" height=\"{plate.height}\" style=\"fill: #e3e9ef\"/>\n",
  ]
  for cutout in plate.cutouts {
    points = cutout.outline().map(point => "{number(point.x, 3)},{number(point.y, 3)}")
    shapes.push("<polygon data-opening='{cutout.number}' points='{points.join(" ")}'/>\n")
  }

  shapes
}

// Dimensions the plate's length, or both lengths if it's to be trimmed. Returns the y of the lowest
// dimension line.
fn draw_lengths(edit page: Page, view: View, plate: Plate) -> F64 {
  face = view.face
  (finished_x, finished_y) = (view.x(plate.length), face.bottom() + 9.0)
  if plate.allowance() == 0 {
    page.dimension_across(face.left, finished_x, finished_y, "{plate.length}")
    return finished_y
  }

  // The dashed line runs on down to the finished length's dimension, so that it shows even if it's
  // too near the plate's edge to be told from it. It's outside the group `cut`, or a machine would
  // cut it.
  page.line(finished_x, face.top, finished_x, finished_y, "dashed")
  page.reserve(Area { ..face, left: finished_x, width: 0.0 })
  page.dimension_across(face.left, finished_x, finished_y, "{plate.length}")
  page.text(face.right() + 3.0, finished_y + 1.0, "after trimming")

  cut_y = finished_y + 7.0
  page.text(face.right() + 3.0, cut_y + 1.0, "as cut")
  page.dimension_across(face.left, face.right(), cut_y, "{plate.cut_length}")
  cut_y
}

fn mark_holes(edit page: Page, view: View, plate: Plate) {
  areas = plate.cutouts.map(cutout => {
    view.area_around(cutout.center(), cutout.hole.flat_width, cutout.hole.flat_height())
  })

  page.reserve_around(view.face)
  for area in areas {
    page.reserve(area)
    page.line(area.left - 1.5, area.center().y, area.right() + 1.5, area.center().y, "faint")
    page.line(area.center().x, area.top - 1.5, area.center().x, area.bottom() + 1.5, "faint")
  }

  for at, area in areas { page.balloon(area, plate.cutouts[at].number) }
}

fn hole_table(plate: Plate) -> List<List<Text>> {
  var rows: List<List<Text>> = [
    [
      "No.",
      "Opening",
      "Center from left",
      "Center from bottom",
      "Cut flat, wide × high",
      "After rolling",
    ],
  ]
  for cutout in plate.cutouts {
    hole = cutout.hole
    rows.push([
      "{cutout.number}",
      hole.opening.name,
      number(cutout.center().x),
      number(cutout.center().y),
      "{number(hole.flat_width)} × {number(hole.flat_height())}",
      paper.shape_text(hole.opening.shape),
    ])
  }

  rows
}
