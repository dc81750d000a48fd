// The summary that's printed: a line for each plate, any cutting plan's sheets, the stock to
// fetch, and any warnings.
import unicode
import ./plan { Plan, sheet_label }
import ./plates { Shell }
import ./tank { Fine, RectSize }
import ./wall { Overlap, Wall, overlap_text }

const cut_length_column = 2

pub fn text(shell: Shell, planned: Plan?, overlaps: [Overlap]) -> Text {
  wall = shell.layout.wall
  (heading, sources, totals) = match planned {
    none => (
      "Stock",
      shell.plates.map(plate => plate.stock.text()),
      stock_line(shell.plates.map(plate => plate.stock)),
    )
    some(chosen) =>
      ("Sheet", chosen.sheet_of_each_plate().map(((label, _)) => label), plan_summary(wall, chosen))
  }

  var rows: List<List<Text>> = [
    ["Plate", "Length", "Cut length", "Height", "Bottom", "Left seam", heading, "Openings"],
  ]
  for at, plate in shell.plates {
    rows.push([
      plate.label(),
      "{plate.length}",
      "{plate.cut_length}",
      "{plate.height}",
      "{plate.bottom}",
      "{plate.start}",
      sources[at],
      plate.cutouts.map(cutout => "{cutout.hole.opening.name}").join(", "),
    ])
  }

  var alignments: List<unicode.Align> = [:left, :right, :right, :right, :right, :right]
  if wall.rules.trim_allowance == 0 {
    for edit row in rows { _ = row.remove(cut_length_column) }
    _ = alignments.remove(cut_length_column)
  }

  listing = unicode.format_table(rows, alignments)
  """
    {wall.name}: {wall.circumference} mm around, {wall.height} mm high, {counts(shell)}

    {listing.trim_end()}

    {totals}
    {warnings(overlaps)}
    """
}

fn warnings(overlaps: [Overlap]) -> Text {
  if overlaps.is_empty() { return "" }
  "\n" + overlaps.map(pair => "Warning: {overlap_text(pair)}\n").join("")
}

pub fn counts(shell: Shell) -> Text {
  (plate_count, ring_count) = (shell.plates.size, shell.layout.rings.size)
  "{plate_count.with_noun("plate", "plates")} in {ring_count.with_noun("ring", "rings")}"
}

fn stock_line(sizes: [RectSize]) -> Text {
  if sizes.is_empty() { return "Stock: none" }
  var needed = Map<RectSize, Int>()
  for size in sizes { needed.increment(size) }
  "Stock: {needed.map((stock, count) => "{count} of {stock.text()}").join(", ")}"
}

fn plan_summary(wall: Wall, planned: Plan) -> Text {
  sheets = planned.sheets
  var rows: List<List<Text>> = [["Sheet", "From", "Size", "Plates"]]
  for at, sheet in sheets {
    rows.push([
      sheet_label(at),
      if sheet.source is :stock { "stock" } else { "offcut" },
      sheet.size.text(),
      sheet.plates().map(plate => planned.job.plates[plate].label()).join(", "),
    ])
  }

  """
    {unicode.format_table(rows, []).trim_end()}

    {stock_line(sheets.filter(sheet => sheet.source is :stock).map(sheet => sheet.size))}
    Steel: {area_text(plan.new_area(sheets))} new, {area_text(plan.offcut_area(sheets))} of offcuts, {area_text(wall.circumference * wall.height)} in the wall
    """
}

fn area_text(square_millimeters: Int) -> Text {
  "{Fine.units((square_millimeters + 5000) / 10_000).text()} m2"
}

test "areas have two decimals, and halves are rounded up" {
  expect [0, 4999, 5000, 1_005_000, 3_125_000, 9_995_000].map(area_text).join(", ")
    == "0.00 m2, 0.00 m2, 0.01 m2, 1.01 m2, 3.13 m2, 10.00 m2"
}
