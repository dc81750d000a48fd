import ./best_plan
import ./samples { job_for, sizes, tank_with }
import ./wall { unroll }

fn drawing_of(plates: [(Int, Int)], offcuts: [(Int, Int)] = []) -> Text {
  var job = job_for(sizes(plates), sizes([(1500, 3000)]), sizes(offcuts), kerf: 2)
  (job.rules.min_ring_height, job.rules.min_plate_length) = (300, 300)
  planned = plan.approve(job, best_plan.sheets_for(job)) else panic("it's valid")
  svg(unroll(tank_with([])), planned, 0)
}

test "plates, kept pieces and cuts are drawn in true millimeters" {
  drawing = drawing_of([(1000, 900)])
  expect drawing.contains(
    each(
      `<rect width="3000" height="1500"/>`,
      "id='R1-P1' x='0' y='0' width='900' height='1000'",
      "x='902' y='0' width='2098' height='1500'",
      "x='0' y='1002' width='900' height='498'",
      "data-cut='1' x1='900' y1='0' x2='900' y2='1500'",
      "data-cut='2' x1='0' y1='1000' x2='900' y2='1000'",
      `transform="translate(23 119) scale(0.05 -0.05)"`,
    )
  )
}

test "the sheet, its pieces and its cuts are named, with their sizes" {
  expect drawing_of([(1000, 900)]).contains(
    each(
      ">S1 · Tank<",
      ">New stock, 1500 wide, 3000 long, 3 thick. Millimeters, scale 1:20.<",
      ">R1-P1 · 900 × 1000<",
      ">Keep 1500 wide, 2098 long<",
      ">900 from the left<",
      ">1000 from the bottom<",
      ">Goes to cut 2<",
    )
  )
}

test "an offcut says so, and a cut may leave scrap or nothing" {
  expect drawing_of([(1000, 900)], [(1001, 1000)])
    .contains(each(">Offcut, 1001 wide, 1000 long,", ">Scrap<", ">Nothing<"))
}

test "a sheet that's used whole has no cuts" {
  drawing = drawing_of([(1500, 3000)])
  expect drawing.contains("nothing to cut") and not drawing.contains(each("data-cut", "Cut at"))
}

test "small plates on a large sheet get a larger drawing" {
  expect drawing_of([(300, 400)], [(4000, 12_000)]).contains("scale 1:30.")
}
