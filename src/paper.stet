// What all the drawings share: the paper, its lettering and its dimension lines. Lengths here are
// millimeters on paper, and y runs down.
import markup
import unicode
import ./tank { Fine, Shape }
import ./wall { Point }

const style: Html = embed "paper.html"

// These rules are apart from the others because only a page that has a warning gets them, next to
// its frame. In paper.html they would be written into every drawing.
const warning_style: Html = embed "warning.html"

pub const margin = 15.0
const row_height = 5.0
const line_height = 4.5
const balloon_radius = 2.4

pub data Area { left: F64, top: F64, width: F64, height: F64 }

// `header_bottom` is where the notes and any warning end, and `taken` is where lettering mustn't
// go. A page grows to fit its title, its warning and its table.
pub type Page {
  width: F64,
  height: F64,
  title: Text,
  pub readonly header_bottom: F64,
  parts: List<Html> = [],
  taken: List<Area> = [],
}

pub fn number(value: F64, places: Int = 2) -> Text {
  digits = value.to_fixed(places).without_trailing_zeros()
  if digits == "-0" { "0" } else { digits }
}

pub fn fine(value: Fine) -> Text { value.text().without_trailing_zeros() }

pub fn shape_text(shape: Shape) -> Text {
  match shape {
    :round(diameter) => "Ø {fine(diameter)}"
    :oval(width, height) => "oval {fine(width)} × {fine(height)}"
    :rectangle(width, height) => "rectangle {fine(width)} × {fine(height)}"
  }
}

// Returns N for a scale of 1:N at which something of this size fits in the room.
pub fn scale_to_fit(size: (Int, Int), room: (Int, Int)) -> Int {
  least = max(size.0.ceil_div(room.0), size.1.ceil_div(room.1))
  if least <= 5 { least } else { least.round_up(5) }
}

pub fn Area.around(center: Point, width: F64, height: F64) -> Area {
  Area { left: center.x - width / 2.0, top: center.y - height / 2.0, width, height }
}

pub fn Area.right(self) -> F64 { @left + @width }

pub fn Area.bottom(self) -> F64 { @top + @height }

pub fn Area.center(self) -> Point { Point { x: @left + @width / 2.0, y: @top + @height / 2.0 } }

pub fn Area.rectangle(self, class: Str) -> Html {
  "<rect x='{number(@left)}' y='{number(@top)}' width='{number(@width)}' height='{number(@height)}' class='{class}'/>"
}

fn Area.overlaps(self, other: Area) -> Bool {
  @left < other.right()
    and other.left < @right()
    and @top < other.bottom()
    and other.top < @bottom()
}

pub fn Page.new(width: F64, height: F64, title: Str, notes: [Text]) -> Page {
  title_width = 3.8 * F64(unicode.display_width(title))
  header_bottom = 21.5 + line_height * F64(notes.size)
  var page = Page { width: max(width, title_width + 2.0 * margin), height, title, header_bottom }
  page.text(margin, 18.0, title, "title")
  for at, note in notes {
    page.text(margin, 25.0 + line_height * F64(at), note, "note")
  }

  page
}

pub fn Page.grow_to(edit self, width: F64, height: F64) {
  @width = max(@width, width)
  @height = max(@height, height)
}

fn warning_width(line: Str) -> F64 { 2.6 * F64(unicode.display_width(line)) + 4.0 }

// Adds a framed warning below the notes, if there's anything to name. The names follow the words,
// on as many lines as they need, and none is split.
pub fn Page.warn_of(edit self, words: Str, names: [Text]) {
  if names.is_empty() { return }
  var lines: List<Text> = ["{words}:"]
  for at, name in names {
    item = if at + 1 < names.size { "{name}," } else { name }
    longer = "{lines[lines.size - 1]} {item}"
    if warning_width(longer) <= @width - 2.0 * margin {
      lines[lines.size - 1] = longer
    } else {
      lines.push(item)
    }
  }

  height = line_height * F64(lines.size) + 1.5
  for line in lines { @grow_to(warning_width(line) + 2.0 * margin, @height) }
  frame = Area { left: margin, top: @header_bottom + 1.5, width: @width - 2.0 * margin, height }
  @add("{warning_style}{frame.rectangle("warning-frame")}")
  for at, line in lines {
    @text(margin + 2.0, frame.top + 4.2 + line_height * F64(at), line, "warning")
  }

  @header_bottom = frame.bottom()
}

pub fn Page.add(edit self, take part: Html) { @parts.push("{part}\n") }

pub fn Page.text(edit self, x: F64, y: F64, words: Str, class: Str = "") {
  @add("<text x='{number(x)}' y='{number(y)}' class='{class}'>{words}</text>")
}

pub fn Page.line(edit self, x1: F64, y1: F64, x2: F64, y2: F64, class: Str = "") {
  @add(
    "<line x1='{number(x1)}' y1='{number(y1)}' x2='{number(x2)}' y2='{number(y2)}' class='{class}'/>"
  )
}

// Draws a dimension line from `left` to `right`, with its label above it.
pub fn Page.dimension_across(edit self, left: F64, right: F64, y: F64, label: Str) {
  @line(left, y, right, y)
  for x in [left, right] { @line(x, y - 2.0, x, y + 2.0) }
  @text((left + right) / 2.0, y - 1.2, label, "middle")
}

// Draws a dimension line from `top` to `bottom`, with its label to the right.
pub fn Page.dimension_up(edit self, x: F64, top: F64, bottom: F64, label: Str) {
  @line(x, top, x, bottom)
  for y in [top, bottom] { @line(x - 2.0, y, x + 2.0, y) }
  @text(x + 1.5, (top + bottom) / 2.0 + 1.0, label)
}

pub fn Page.reserve(edit self, area: Area) { @taken.push(area) }

// Keeps lettering from straying out of this area, onto the scales and dimensions around it.
pub fn Page.reserve_around(edit self, area: Area) {
  band = 30.0
  for top in [area.top - band, area.bottom()] {
    @reserve(Area { left: area.left - band, top, width: area.width + 2.0 * band, height: band })
  }

  for left in [area.left - band, area.right()] { @reserve(Area { ..area, left, width: band }) }
}

// Reserves the first of these areas that's free. If none is, lettering has to overlap in the first.
fn Page.reserve_one_of(edit self, choices: [Area]) -> Area {
  chosen =
    choices.first_where(area => not @taken.any(other => other.overlaps(area))) else choices[0]
  @reserve(chosen)
  chosen
}

// Points at a hole with its opening's number, from a free spot nearby.
pub fn Page.balloon(edit self, hole: Area, label: Int) {
  center = hole.center()
  directions: List<(F64, F64)> = [
    (1.0, -1.0),
    (-1.0, -1.0),
    (1.0, 1.0),
    (-1.0, 1.0),
    (0.0, -1.0),
    (1.0, 0.0),
    (-1.0, 0.0),
    (0.0, 1.0),
  ]

  var choices = List<Area>()
  for distance in [3.5, 8.0, 13.0] {
    for (across, down) in directions {
      x = center.x + across * (hole.width / 2.0 + distance)
      y = center.y + down * (hole.height / 2.0 + distance)
      choices.push(Area.around(Point { x, y }, 2.0 * balloon_radius, 2.0 * balloon_radius))
    }
  }

  // Beside a wide hole at the wall's edge there may be no paper, but there always is above it.
  choices.retain(area => 0.0 <= area.left and area.right() <= @width)
  spot = @reserve_one_of(choices).center()
  @line(center.x, center.y, spot.x, spot.y)
  @balloon_at(spot, label)
}

// Puts a number on a line, as near its middle as there's room.
pub fn Page.balloon_on_line(edit self, from: Point, to: Point, label: Int) {
  choices = [0.5, 0.35, 0.65, 0.2, 0.8].map(share => {
    spot = Point { x: from.x + share * (to.x - from.x), y: from.y + share * (to.y - from.y) }
    Area.around(spot, 2.0 * balloon_radius, 2.0 * balloon_radius)
  })

  spot = @reserve_one_of(choices).center()
  @balloon_at(spot, label)
}

fn Page.balloon_at(edit self, spot: Point, label: Int) {
  @add(
    "<circle cx='{number(spot.x)}' cy='{number(spot.y)}' r='{number(balloon_radius)}' class='balloon'/>"
  )
  @text(spot.x, spot.y + 0.95, "{label}", "number")
}

// Writes in an area, as near its middle as there's room. In a narrow area the words stand on end,
// and they shrink if that isn't enough.
pub fn Page.label(edit self, area: Area, words: Str) {
  (length, height) = (1.7 * F64(unicode.display_width(words)) + 2.0, 4.0)
  lying = min(1.0, min(area.width / length, area.height / height))
  standing = min(1.0, min(area.height / length, area.width / height))
  (size, turn) = if lying >= standing { (lying, 0) } else { (standing, -90) }
  (across, down) = if turn == 0 {
    (length * size, height * size)
  } else {
    (height * size, length * size)
  }

  var choices = List<Area>()
  for sideways in [0.0, -0.25, 0.25, -0.5, 0.5] {
    for upward in [0.0, 0.2, -0.2, 0.45, -0.45] {
      x = area.center().x + sideways * (area.width - across)
      y = area.center().y - upward * (area.height - down)
      choices.push(Area.around(Point { x, y }, across, down))
    }
  }

  spot = @reserve_one_of(choices).center()
  placing = "translate({number(spot.x)} {number(spot.y)}) rotate({turn}) scale({number(size)})"
  @add("<text y='1' transform='{placing}' class='middle'>{words}</text>")
}

// Draws a table whose first row is its heading. Its columns are as wide as their longest cells.
pub fn Page.table(edit self, top: F64, rows: [List<Text>]) {
  var x = margin
  for column in 0..rows[0].size {
    var widest = 0
    for at, row in rows {
      @text(x, top + row_height * F64(at), row[column], if at == 0 { "heading" } else { "" })
      widest = max(widest, unicode.display_width(row[column]))
    }

    x += 1.9 * F64(widest) + 6.0
  }

  @line(margin, top + 1.5, x - 6.0, top + 1.5)
  @grow_to(x - 6.0 + margin, top + row_height * F64(rows.size - 1) + margin)
}

pub fn Page.svg(self) -> Text {
  (width, height) = (number(@width), number(@height))
  drawing: Html = """
    <svg xmlns="http://www.w3.org/2000/svg" width="{width}mm" height="{height}mm" viewBox="0 0 {width} {height}">
    <title>{@title}</title>
    {style}<rect width="{width}" height="{height}" class="paper"/>
    {@parts}</svg>

    """
  drawing.xml()
}
