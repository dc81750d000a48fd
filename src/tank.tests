const source = """
  \{"inside_diameter": 2000, "thickness": 2.5, "height": 3000,
   "stock": [\{"width": 1500, "length": 3000}],
   "openings": [
     \{"name": "Valve", "angle": 22.5, "height": 200, "shape": \{"round": 60.3}},
     \{"name": "Door", "angle": 0, "height": 600, "shape": \{"oval": [440, 310]}}]}
  """

// Returns why the tank is refused after one edit to its file.
fn refusal(before: Str, after: Str) -> Text {
  _ = read(source.replace(before, after)) catch e { return e.message }
  "accepted"
}

test "reads a tank, with the usual rules if it gives none" {
  tank = read(source)
  expect tank.thickness == 2.5 and tank.stock == [RectSize { width: 1500, length: 3000 }]
  expect tank.rules.opening_clearance == 50 and tank.rules.seam_stagger == 300
  expect tank.openings[0]
    == Opening { name: "Valve", angle: 22.5, height: 200, shape: :round(60.3) }
  expect tank.openings[1].shape.width() == 440 and tank.openings[1].shape.height() == 310
}

test "says what is wrong with a tank" {
  expect refusal("Door", "Valve") == `two openings are named "Valve"`
  expect refusal("440", "2000") == `"Door" must be narrower than the tank`
  expect refusal("440", "1999.99") == "accepted"
  expect refusal(`{"width": 1500, "length": 3000}`, "") == "the stock has no plate sizes"
  expect refusal("22.5", "360.5").contains("openings[0].angle")
  expect refusal("2000", "0").contains("inside_diameter")
  expect refusal("Door", each(" ", `a\u001b`, `a\nb`, `\uffff`)).contains("openings[1].name")
  expect refusal(`"stock"`, `"rules": {"stagger": 500}, "stock"`).contains("stagger")
}

fn with_allowance(value: Str) -> Text {
  source.replace(`"stock"`, "\"rules\": \{\"trim_allowance\": {value}}, \"stock\"")
}

test "the trim allowance is a whole number from 0 to 200, and 0 if it's left out" {
  expect read(source).rules.trim_allowance == 0
  allowance = each(0, 1, 200)
  expect read(with_allowance("{allowance}")).rules.trim_allowance == allowance
  expect refusal(source, with_allowance(each("-1", "201", "1.5", `"20"`, "true", "null")))
    .contains("rules.trim_allowance")
}

fn with_cutting(value: Str) -> Text { source.replace(`"stock"`, "\"cutting\": {value}, \"stock\"") }

test "cutting may be left out, and so may its kerf and its offcuts" {
  expect read(source).cutting is none
  expect read(with_cutting(`{}`)).cutting == Cutting { kerf: 0, offcuts: [] }
  expect read(with_cutting(`{"kerf": 50, "offcuts": [{"width": 1000, "length": 1700}]}`)).cutting
    == Cutting { kerf: 50, offcuts: [Offcut { width: 1000, length: 1700 }] }
}

test "a bad value or an unknown field in cutting is refused, with its place" {
  (value, place) = each(
    (`{"kerf": 51}`, "cutting.kerf"),
    (`{"kerf": -1}`, "cutting.kerf"),
    (`{"kerf": 1.5}`, "cutting.kerf"),
    (`{"blade": 2}`, `"cutting": line 2: the name at column 14`),
    (`{"offcuts": null}`, "cutting.offcuts"),
    (`{"offcuts": [{"width": 0, "length": 9}]}`, "offcuts[0].width"),
    (`{"offcuts": [{"width": 9}]}`, "length"),
    (
      `{"offcuts": [{"width": 9, "length": 9, "count": 2}]}`,
      `"cutting.offcuts[0]": line 2: the name at column 52`,
    ),
    ("null", "cutting"),
  )
  expect refusal(source, with_cutting(value)).contains(place)
}

fn with_offcut(thickness: Str) -> Text {
  with_cutting(`{"offcuts": [{"width": 9, "length": 8, "thickness": ?}]}`.replace("?", thickness))
}

test "an offcut may have a thickness, with the same limits as the tank's" {
  (text, thickness) = each<(Str, FineLength)>(("0.01", 0.01), ("4.0", 4), ("100000", 100_000))
  expect read(with_offcut(text)).cutting
    == Cutting { offcuts: [Offcut { width: 9, length: 8, thickness }] }
}

test "an offcut's bad thickness is refused, with its place" {
  bad = each("0", "-2", "100000.01", "2.001", `"two"`, "true", "null")
  expect refusal(source, with_offcut(bad)).contains("cutting.offcuts[0].thickness")
}

test "stock has no thickness" {
  expect refusal(`"length": 3000`, `"length": 3000, "thickness": 2.5`).contains("stock[0]")
}

test "a damaged file is read or refused, without a panic" (position: u16, new_byte: u8?) {
  var damaged = copy source.bytes
  index = Int(position) % damaged.size
  if new_byte is some(byte) { damaged[index] = byte } else { damaged.truncate(index) }
  _ = read(damaged) catch e {
    expect not e.message.is_empty()
    return
  }
}
