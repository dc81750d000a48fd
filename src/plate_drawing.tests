import ./layout { Layout }
import ./plates
import ./samples { one_ring, tank_with }
import ./tank { Allowance, Opening }

fn drawings_of(approved: Layout) -> List<Text> {
  overlaps = overlap.find_all(approved.wall)
  plates.shell_for(approved).plates.map(plate => svg(approved.wall, plate, overlaps))
}

// Draws the plate that runs from 5,000 across 0 degrees to 1,000.
fn drawing_with(opening: Opening) -> Text {
  drawings_of(one_ring(tank_with([opening], height: 1500), [1000, 3000, 5000]))[2]
}

test "a plate and its stretched hole are drawn in true millimeters" {
  drawing =
    drawing_with(Opening { name: "Door", angle: 0, height: 600, shape: :rectangle(1000, 400) })
  expect drawing.contains(`<rect width="2293" height="1500"`)
  expect drawing.contains("1817.417,800 768.583,800 768.583,400 1817.417,400")
  expect drawing.contains(">1048.83 × 400<") and drawing.contains(">rectangle 1000 × 400<")
  expect drawing.contains("R1-P3") and drawing.contains("5000 around it, at 286.03°")
}

test "a name can't add markup" {
  drawing = drawing_with(Opening { name: "<b>è & 2", angle: 0, height: 600, shape: :round(50) })
  expect drawing.contains("&lt;b&gt;è &amp; 2")
}

test "the plate's own size is the one to cut, and it's drawn upright between its dimensions" {
  drawing = drawing_with(Opening { name: "Tap", angle: 0, height: 600, shape: :round(50) })
  expect drawing.contains(">Cut 2293 × 1500 × 3 from stock 1500 wide and 3000 long.")
  expect drawing.contains("scale 1:15.")
  expect drawing.contains(`transform="translate(23 148) scale(0.06666667 -0.06666667)"`)
  expect drawing.contains("y1='48' x2='181.87' y2='148'")
}

// Draws a ring whose second plate, of 2,000, is its closing plate.
fn drawings_with_allowance(allowance: Allowance) -> List<Text> {
  door = Opening { name: "Door", angle: 180, height: 600, shape: :rectangle(400, 400) }
  var tank = tank_with([door], height: 1500)
  tank.rules.trim_allowance = allowance
  drawings_of(one_ring(tank, [0, 2100, 4100]))
}

fn cut_group(drawing: Str) -> Text {
  from_group = drawing.cut_text(`<g id="cut"`).1 else panic("it has the group")
  from_group.cut_text("</g>").0
}

test "a closing plate is drawn as cut, with both lengths and a line to trim along" {
  expect drawings_with_allowance(40)[1].contains(
    each(
      ">Cut 2040 × 1500 × 3 from stock",
      "has 40 extra at its right end. Fit it last, and trim it along the dashed line at fit-up.<",
      "<line x1='156.33' y1='48' x2='156.33' y2='157' class='dashed'/>",
      "<line x1='23' y1='157' x2='156.33' y2='157' class=''/>",
      ">2000<",
      "<line x1='23' y1='164' x2='159' y2='164' class=''/>",
      ">2040<",
    )
  )
}

test "the allowance only lengthens what the machine cuts, and leaves the other plates alone" {
  (plain, long) = (drawings_with_allowance(0), drawings_with_allowance(40))
  expect cut_group(long[1]) == cut_group(plain[1]).replace(`width="2000"`, `width="2040"`)
  expect long[0] == plain[0] and long[2] == plain[2]
  expect not plain[1].contains(each("trim", "'dashed'"))
}
