// The drawing of the whole wall, unrolled, on A3.
import markup
import ./cutting_list
import ./layout { Layout }
import ./paper { Area, Page, fine, number }
import ./plates { Plate, Shell }
import ./view { View }
import ./wall { Point, Wall }

// The page's size, and how much of it the wall may take.
table Orientation | width: F64 | height: F64 | room: (Int, Int) {
  landscape       | 420.0      | 297.0       | (350, 175)
  portrait        | 297.0      | 420.0       | (230, 290)
}

pub fn svg(shell: Shell) -> Text {
  wall = shell.layout.wall
  orientation: Orientation = if 4 * wall.height > 3 * wall.circumference {
    :portrait
  } else {
    :landscape
  }

  size: (Int, Int) = (wall.circumference, wall.height)
  scale = paper.scale_to_fit(size, orientation.room)
  var page = Page(orientation.width, orientation.height, "Unrolled wall · {wall.name}", [
    "Inside diameter {wall.inside_diameter}, height {wall.height}, thickness {fine(wall.thickness)}, {cutting_list.counts(shell)}. Millimeters, scale 1:{scale}.",
    "This is the OUTSIDE face. Angles run counterclockwise seen from above. The left and right edges meet when the wall is rolled.",
    "Welds (red) keep {wall.rules.opening_clearance} from the openings (yellow), and seams keep {wall.rules.seam_stagger} from those of the next ring.",
  ])

  view = View(size, scale, left: paper.margin + 15.0, top: 52.0)
  draw_steel(edit page, view, wall, shell.plates)
  draw_holes(edit page, view, wall)
  draw_welds(edit page, view, shell.layout)
  draw_scales(edit page, view, shell.layout)
  label_plates(edit page, view, wall, shell.plates)
  label_holes(edit page, view, wall)
  if not wall.holes.is_empty() {
    page.table(view.face.bottom() + 20.0, opening_table(shell.plates))
  }

  page.svg()
}

// The plate that runs across 0 degrees is drawn in two pieces.
fn pieces(view: View, wall: Wall, plate: Plate) -> List<Area> {
  (end, top) = (plate.start + plate.length, plate.bottom + plate.height)
  var areas: List<Area> = [view.area(plate.start, min(end, wall.circumference), plate.bottom, top)]
  if end > wall.circumference {
    areas.push(view.area(0, end - wall.circumference, plate.bottom, top))
  }

  areas
}

fn draw_steel(edit page: Page, view: View, wall: Wall, all_plates: [Plate]) {
  for plate in all_plates {
    class = if (plate.ring + plate.number) % 2 == 0 { "steel" } else { "other-steel" }
    for area in pieces(view, wall, plate) { page.add(area.rectangle(class)) }
  }
}

// Whatever hangs over one edge is drawn again at the other.
fn draw_holes(edit page: Page, view: View, wall: Wall) {
  var zones = List<Html>(), outlines = List<Html>()
  clearance = wall.rules.opening_clearance
  for hole in wall.holes {
    for shift in [-wall.circumference, 0, wall.circumference] {
      (left, right) = (hole.left - clearance + shift, hole.right + clearance + shift)
      if right <= 0 or left >= wall.circumference { continue }
      zones.push(
        view.area(left, right, hole.bottom - clearance, hole.top + clearance).rectangle("clearance")
      )
      page.reserve(view.area(hole.left + shift, hole.right + shift, hole.bottom, hole.top))
      points = hole.outline.value.map(point => {
        spot = view.point(Point { ..point, x: point.x + F64(shift) })
        "{number(spot.x)},{number(spot.y)}"
      })

      outlines.push("<polygon points='{points.join(" ")}' class='hole'/>\n")
    }
  }

  page.add("<clipPath id='wall'>{view.face.rectangle("")}</clipPath>")
  page.add("<g clip-path='url(#wall)'>{zones}\n{outlines}</g>")
}

fn draw_welds(edit page: Page, view: View, approved: Layout) {
  face = view.face
  for x in [face.left, face.right()] { page.line(x, face.top, x, face.bottom(), "dashed") }
  page.line(face.left, face.bottom(), face.right(), face.bottom(), "weld")
  for ring in approved.rings {
    top = view.y(ring.top)
    page.line(face.left, top, face.right(), top, "weld")
    page.reserve(Area { ..face, top, height: 0.0 })
    for seam in ring.seams {
      x = view.x(seam)
      page.line(x, top, x, view.y(ring.bottom), "weld")
      if seam == 0 {
        page.line(face.right(), top, face.right(), view.y(ring.bottom), "weld")
      }

      page.reserve(view.area(seam, seam, ring.bottom, ring.top))
    }
  }
}

// Angles go along the top, the heights of welds on the left, and those of rings on the right.
fn draw_scales(edit page: Page, view: View, approved: Layout) {
  face = view.face
  step = if face.width >= 120.0 { 30 } else { 180 }
  for angle in 0..=360 by step {
    x = face.left + face.width * F64(angle) / 360.0
    page.line(x, face.top - 3.0, x, face.top - 1.0)
    page.text(x, face.top - 4.5, "{angle}°", "middle")
  }

  page.text(face.left - 2.0, face.bottom() + 1.0, "0", "end")
  for ring in approved.rings {
    top = view.y(ring.top)
    page.text(face.left - 2.0, top + 1.0, "{ring.top}", "end")
    page.dimension_up(face.right() + 6.0, top, view.y(ring.bottom), "{ring.top - ring.bottom}")
  }

  page.dimension_across(
    face.left,
    face.right(),
    face.bottom() + 9.0,
    "{approved.wall.circumference}",
  )
}

fn label_holes(edit page: Page, view: View, wall: Wall) {
  page.reserve_around(view.face)
  for at, hole in wall.holes {
    page.balloon(view.area(hole.left, hole.right, hole.bottom, hole.top), at + 1)
  }
}

fn label_plates(edit page: Page, view: View, wall: Wall, all_plates: [Plate]) {
  for plate in all_plates {
    label = "{plate.label()} · {plate.length}"
    areas = pieces(view, wall, plate)
    for area in areas {
      // A sliver is left to the label on the plate's other piece.
      if area.width >= 5.0 or areas.all(other => other.width <= area.width) {
        page.label(area, label)
      }
    }
  }
}

fn opening_table(all_plates: [Plate]) -> List<List<Text>> {
  var placed = all_plates.flat_map(plate => plate.cutouts.map(cutout => (cutout, plate.label())))
  placed.sort_by(((cutout, _)) => cutout.number)
  var rows: List<List<Text>> = [["No.", "Opening", "Angle", "Height", "Size", "Plate"]]
  for (cutout, label) in placed {
    opening = cutout.hole.opening
    rows.push([
      "{cutout.number}",
      opening.name,
      "{fine(opening.angle)}°",
      "{opening.height}",
      paper.shape_text(opening.shape),
      label,
    ])
  }

  rows
}
