import ./samples { found_layout, one_ring, pipe, tank_with }
import ./tank { Opening }

// The scale is 1:20, and the wall's left edge is 30 mm into the page.
fn drawing_with(opening: Opening, take seams: List<Int> = [1000, 3000, 5000]) -> Text {
  svg(plates.shell_for(one_ring(tank_with([opening], height: 1500), seams)))
}

test "each seam is drawn in its place" {
  drawing = drawing_with(pipe("Valve", 90, 600, 100))
  expect drawing.count("class='weld'") == 5
  expect drawing.contains("x1='{each(80, 180, 280)}' y1='52'")
}

test "a hole is drawn at its own height, which is measured from the bottom" {
  // The wall's bottom edge is 127 mm down the page, and this door is from 200 to 600 above it.
  door = Opening { name: "Door", angle: 120, height: 400, shape: :rectangle(1000, 400) }
  expect drawing_with(door).contains("points='161.1,97 108.66,97 108.66,117 161.1,117'")
}

test "a plate and a hole across 0 degrees show at both edges" {
  drawing = drawing_with(pipe("Valve", each(0, 1, 359, 360), 600, 100))
  expect drawing.count("class='hole'") == 2 and drawing.count("R1-P3 · 2293") == 2
  expect drawing.count("R1-P1 · 2000") == 1
  expect drawing_with(pipe("Valve", 90, 600, 100)).count("class='hole'") == 1
}

test "a tall tank is drawn on an upright page" {
  shell = plates.shell_for(found_layout(tank_with([], height: 9000)))
  expect svg(shell).contains(`width="297mm" height="420mm"`)
  expect drawing_with(pipe("Valve", 90, 600, 100)).contains(`width="420mm" height="297mm"`)
}

test "the number of a wide opening at the wall's left or right edge stays on the paper" {
  door = Opening { name: "Door", angle: each(0, 360), height: 600, shape: :rectangle(1970, 400) }
  drawing = drawing_with(door, seams: [1460, 3000, 4833])
  (_, some(balloon)) = drawing.cut_text("<circle cx='") else panic("the door has a number")
  x = balloon.cut('\'').0.to_float() else panic("it's a number")
  expect 2.4 <= x <= 417.6
}
