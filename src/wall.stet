// The tank's wall, laid flat with its outside face up. x runs to the right from 0 degrees, and y
// runs up from the bottom edge. Both are in millimeters.
import math { pi, tau }
import ./tank { Allowance, Fine, FineLength, Length, Name, Opening, RectSize, Rules, Shape, Tank }

// How far a hole's outline may stray from the true curve between two of its points.
const outline_tolerance = 0.02

pub data Point { x: F64, y: F64 }

// The largest tank is 628 m around, and a hole hangs over its edge by less than a quarter of that.
pub type Coordinate = Int where -1_000_000 <= it <= 1_000_000

// An opening as it's cut in the flat wall. `outline` is the polygon to cut, counterclockwise, and
// the four bounds are the rectangle around it, rounded outward to whole millimeters. For a hole
// across 0 degrees, `left` is below 0 or `right` is past the circumference.
pub type Hole {
  pub readonly opening: Opening,
  pub readonly center: Point,
  pub readonly flat_width: F64,
  pub readonly outline: Frozen<List<Point>>,
  pub readonly left: Coordinate,
  pub readonly right: Coordinate,
  pub readonly bottom: Coordinate,
  pub readonly top: Coordinate,
} where left < right and bottom < top
  // Welds are kept from the rectangle, so it has to hold all that's cut.
  claim every point in @outline.value { is_within(point, @left, @right, @bottom, @top) }

spec fn is_within(point: Point, left: Int, right: Int, bottom: Int, top: Int) -> Bool {
  F64(left) <= point.x <= F64(right) and F64(bottom) <= point.y <= F64(top)
}

pub type Circumference = Int where it >= 1

pub data Wall {
  name: Name,
  thickness: FineLength,
  inside_diameter: Length,
  circumference: Circumference,
  height: Length,
  stock: List<RectSize>,
  rules: Rules,
  holes: List<Hole>,
}

pub fn to_float(number: Fine) -> F64 { F64(number.units) / 100.0 }

fn whole(number: F64) -> Int { number.to_int() else panic("a tank's lengths are limited") }

pub fn unroll(tank: Tank) -> Wall {
  // The wall is judged by the drafter's own stock and rules, and has a hole for every opening.
  claim result.height == tank.height and result.stock == tank.stock and result.rules == tank.rules
  claim result.thickness == tank.thickness
  claim result.holes.map(hole => hole.opening) == tank.openings

  // Rolling stretches a plate's outside and squeezes its inside. Its middle keeps its length.
  middle_diameter = F64(tank.inside_diameter) + to_float(tank.thickness)
  wall = Wall {
    name: tank.name,
    thickness: tank.thickness,
    inside_diameter: tank.inside_diameter,
    circumference: whole((pi * middle_diameter).round()),
    height: tank.height,
    stock: tank.stock,
    rules: tank.rules,
    holes: [],
  }

  Wall { ..wall, holes: tank.openings.map(opening => wall.hole_for(opening)) }
}

// The search and its refusals see only the wall, so `cutting` can't affect them.
//
// This, the next function and `search.allowance_leaves_the_rings_alone` are only there to be
// proved. Each makes two calls, and claims that the results agree if both calls return. As a
// `proof fn`, either of those about the allowance would need its calls never to panic, and `unroll`
// does panic on some tanks that `tank.read` refuses.
pub fn cutting_leaves_the_wall_alone(tank: Tank) -> ProofOnly<Bool> {
  claim result

  (before, after) = (unroll(tank), unroll(Tank { ..tank, cutting: none }))
  proof_only(identical(after, before))
}

// The trim allowance moves no hole, and changes nothing else about the wall.
pub fn allowance_leaves_the_wall_alone(tank: Tank, trim_allowance: Allowance) -> ProofOnly<Bool> {
  claim result

  rules = Rules { ..tank.rules, trim_allowance }
  (before, after) = (unroll(tank), unroll(Tank { ..tank, rules }))
  proof_only(identical(after, Wall { ..before, rules }))
}

// Returns how far from a hole's center to cut, so that the rolled edge is `offset` to the side of
// the pipe's axis. A square cut ends up pointing at the tank's axis, so the hole is tightest on the
// inside face, and that's the face that has to fit.
fn Wall.stretch(self, offset: F64) -> F64 {
  angle = (2.0 * offset / F64(@inside_diameter)).asin()
  F64(@circumference) * angle / tau
}

fn Wall.hole_for(self, opening: Opening) -> Hole {
  center = Point { x: F64(@circumference * opening.angle.units) / 36_000.0, y: F64(opening.height) }
  outline =
    @outline(opening.shape).map(point => Point { x: center.x + point.x, y: center.y + point.y })
  (left, right) = extent(outline.map(point => point.x))
  (bottom, top) = extent(outline.map(point => point.y))
  flat_width = 2.0 * @stretch(to_float(opening.shape.width()) / 2.0)
  Hole { opening, center, flat_width, outline: Frozen.of(outline), left, right, bottom, top }
}

// Returns the nearest whole numbers that have all these between them.
fn extent(numbers: [F64]) -> (Coordinate, Coordinate) {
  claim every number in numbers { F64(result.0) <= number <= F64(result.1) }

  var low: Coordinate = whole(numbers[0].floor()), high: Coordinate = whole(numbers[0].ceil())
  for number in numbers {
    low = min(low, whole(number.floor()))
    high = max(high, whole(number.ceil()))
  }

  (low, high)
}

pub fn Wall.angle_at(self, x: Int) -> F64 { 360.0 * F64(x) / F64(@circumference) }

pub fn Hole.flat_height(self) -> F64 { to_float(@opening.shape.height()) }

// Returns the polygon to cut for a hole, counterclockwise and measured from the hole's center.
fn Wall.outline(self, shape: Shape) -> List<Point> {
  (half_width, half_height) = (to_float(shape.width()) / 2.0, to_float(shape.height()) / 2.0)
  if shape is :rectangle(_, _) {
    corners: List<(F64, F64)> = [(1.0, 1.0), (-1.0, 1.0), (-1.0, -1.0), (1.0, -1.0)]
    return corners.map(((x, y)) => Point { x: x * @stretch(half_width), y: y * half_height })
  }

  count = @point_count(half_width, half_height)
  List.filled_by(count, index => {
    turn = tau * F64(index) / F64(count)
    Point { x: @stretch(half_width * turn.cos()), y: half_height * turn.sin() }
  })
}

// Returns how many points keep an ellipse's outline within the tolerance. It's a multiple of four,
// so that the outline reaches the hole's full width and height.
fn Wall.point_count(self, half_width: F64, half_height: F64) -> Int {
  // A chord strays from a curve by at most step^2 / 8 times the curve's second derivative.
  share = 2.0 * half_width / F64(@inside_diameter)
  sideways = F64(@circumference) / tau * share / (1.0 - share * share).sqrt()
  step = (8.0 * outline_tolerance / sideways.hypot(half_height)).sqrt()
  whole((tau / step).ceil()).round_up(4)
}
