// Writes tanks' files, for the tests that run the whole command. It doesn't use the program's own
// types, so a test can leave a field out, or give it a value that has to be refused.

// By default it's a bare tank whose wall is 4499 around. Each size of stock is a width and a
// length. `rules`, each opening and `cutting` are JSON, and a field that's none is left out.
pub data TankFile {
  name: Text? = "Vat",
  inside_diameter: Int = 1430,
  thickness: F64 = 2.0,
  height: Int = 1500,
  stock: List<(Int, Int)> = [(1500, 3000)],
  rules: Text? = none,
  openings: List<Text> = [],
  cutting: Text? = none,
}

pub fn TankFile.json(self) -> Text {
  stock = @stock.map(((width, length)) => "\{\"width\": {width}, \"length\": {length}}")
  fields: List<(Text, Text?)> = [
    ("name", @name.map(name => "\"{name}\"")),
    ("inside_diameter", "{@inside_diameter}"),
    ("thickness", "{@thickness}"),
    ("height", "{@height}"),
    ("stock", "[{stock.join(", ")}]"),
    ("rules", @rules),
    ("openings", "[{@openings.join(", ")}]"),
    ("cutting", @cutting),
  ]

  "\{{fields.filter_map(((name, value)) => "\"{name}\": {try value}").join(", ")}}"
}

// It has two rings, each with plates of 1148 and 2000.
pub const small_tank = TankFile {
  inside_diameter: 1000,
  height: 1800,
  stock: [(1000, 2000)],
  openings: [`{"name": "Valve", "angle": 0, "height": 1000, "shape": {"round": 100}}`],
}

// The second offcut has room for both short plates.
pub const small_tank_with_rack = TankFile {
  ..small_tank,
  cutting: `{"kerf": 2, "offcuts": [{"width": 100, "length": 200}, {"width": 900, "length": 2700}]}`,
}

// The probe is 1 mm above the door.
pub const near_miss = TankFile {
  openings: [
    `{"name": "Door", "angle": 0, "height": 500, "shape": {"rectangle": [530, 410]}}`,
    `{"name": "Probe", "angle": 0, "height": 736, "shape": {"round": 60}}`,
  ],
  cutting: `{}`,
}

// With its clearance, it's 1 mm too tall for the small tank's stock.
pub const huge_valve = `{"name": "Valve", "angle": 0, "height": 1000, "shape": {"round": 901}}`
