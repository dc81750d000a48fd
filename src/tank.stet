// The tank as the drafter describes it. Lengths are in millimeters.
import json { Json }

// No tank comes near 100 m, so a larger number is a slip of the keyboard or of the unit.
pub type Length = Int where 1 <= it <= 100_000
pub type Distance = Int where 0 <= it <= 100_000

// The width that a cut eats.
pub type Kerf = Int where 0 <= it <= 50

// The extra length on a ring's closing plate, which makes up for welds that shrink.
pub type Allowance = Int where 0 <= it <= 200

// Pipe sizes, thicknesses and angles have fractions, such as 60.3 or 22.5.
pub type Fine = Decimal(2)
pub type FineLength = Fine where 0 < it <= 100_000
pub type Degrees = Fine where 0 <= it <= 360

// Names are printed and drawn, so they hold nothing that a terminal or an XML reader would trip on.
pub type Name = Text where is_printable(it), "must be printable text that isn't blank"

// The size of any rectangle of steel, such as stock, a plate or a spare piece. Its length goes
// around the tank.
pub data RectSize { width: Length, length: Length }

pub RectSize is Json

// One piece on the rack. If it has no thickness, it counts as the tank's.
pub data Offcut { width: Length, length: Length, thickness: FineLength? = none }

pub Offcut is Json { null_is_none = false }

pub data Rules {
  opening_clearance: Distance = 50,  // From any weld to the edge of a hole.
  seam_stagger: Distance = 300,      // From a seam to the seams of the rings above and below.
  min_plate_length: Length = 300,
  min_ring_height: Length = 300,
  trim_allowance: Allowance = 0,
}

// Asks for a plan that cuts several plates from a sheet.
pub data Cutting { kerf: Kerf = 0, offcuts: List<Offcut> = [] }

// An opening's outline, seen along its pipe. The pipe is level and points at the tank's axis.
pub type Shape =
  | round(diameter: FineLength)
  | oval(width: FineLength, height: FineLength)
  | rectangle(width: FineLength, height: FineLength)

// The angle and the height are those of the opening's center.
pub data Opening { name: Name, angle: Degrees, height: Distance, shape: Shape }

pub data Tank {
  name: Name = "Tank",
  inside_diameter: Length,
  thickness: FineLength,
  height: Length,
  stock: List<RectSize>,
  rules: Rules = Rules {},
  openings: List<Opening>,
  cutting: Cutting? = none,
}

pub Tank is Json { null_is_none = false }

pub data InvalidTank { message: Text }

fn is_printable(text: Str) -> Bool {
  not text.is_blank()
    and text.chars.all(char => not char.is_unsafe_to_print() and Int(char) is not 0xFFFE | 0xFFFF)
}

pub fn RectSize.text(self) -> Text { "{@width} x {@length}" }

pub fn RectSize.area(self) -> Int { @width * @length }

pub fn RectSize.holds(self, other: RectSize) -> Bool {
  other.width <= @width and other.length <= @length
}

pub fn Offcut.size(self) -> RectSize { RectSize { width: @width, length: @length } }

pub fn Shape.width(self) -> FineLength {
  match self {
    :round(width) | :oval(width, _) | :rectangle(width, _) => width
  }
}

pub fn Shape.height(self) -> FineLength {
  match self {
    :round(height) | :oval(_, height) | :rectangle(_, height) => height
  }
}

// Reads a tank from JSON. Unknown fields are refused, so that a misspelled rule can't quietly fall
// back to its default.
pub fn read(source: [u8]) -> Tank {
  tank = json.decode_strict<Tank>(source) catch e { fail InvalidTank { message: "{e}" } }
  if tank.stock.is_empty() { fail InvalidTank { message: "the stock has no plate sizes" } }

  var names = Set<Text>()
  for opening in tank.openings {
    if names.has(opening.name) {
      fail InvalidTank { message: "two openings are named \"{opening.name}\"" }
    }

    names.add(opening.name)
    if opening.shape.width().units >= tank.inside_diameter * 100 {
      fail InvalidTank { message: "\"{opening.name}\" must be narrower than the tank" }
    }
  }

  tank
}
