// Places steel on the page, to scale. Places on the steel are in true millimeters from its bottom
// left corner, and y runs up.
import markup
import ./paper { Area, number }
import ./wall { Point }

// `face` is the part of the page that the steel covers, at a scale of 1:`scale`.
pub type View { pub readonly face: Area, scale: F64 }

// `size` is the steel's, across and then up. `left` and `top` are on the page.
pub fn View.new(size: (Int, Int), scale: Int, left: F64, top: F64) -> View {
  (width, height) = (F64(size.0) / F64(scale), F64(size.1) / F64(scale))
  View { face: Area { left, top, width, height }, scale: F64(scale) }
}

pub fn View.point(self, place: Point) -> Point {
  Point { x: @face.left + place.x / @scale, y: @face.bottom() - place.y / @scale }
}

pub fn View.point_at(self, x: Int, y: Int) -> Point { @point(Point { x: F64(x), y: F64(y) }) }

pub fn View.x(self, x: Int) -> F64 { @point_at(x, 0).x }

pub fn View.y(self, y: Int) -> F64 { @point_at(0, y).y }

pub fn View.area(self, left: Int, right: Int, bottom: Int, top: Int) -> Area {
  (width, height) = (F64(right - left) / @scale, F64(top - bottom) / @scale)
  Area { left: @x(left), top: @y(top), width, height }
}

pub fn View.area_around(self, center: Point, width: F64, height: F64) -> Area {
  Area.around(@point(center), width / @scale, height / @scale)
}

// Returns the group `cut`. Its shapes are written in true millimeters, and its transform scales
// them to the page and flips y. So a cutting program gets true size only without the transform.
pub fn View.cut_group(self, shapes: [Html], fill: Str) -> Html {
  shrink = number(1.0 / @scale, 8)
  transform = "translate({number(@face.left)} {number(@face.bottom())}) scale({shrink} -{shrink})"
  """
    <g id="cut" class="cut" transform="{transform}" stroke-width="{number(0.35 * @scale)}" fill="{fill}">
    {shapes}</g>
    """
}
