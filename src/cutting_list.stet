// The summary that's printed: a line for each plate, any cutting plan's sheets, the stock to
// fetch, and any warnings.
import unicode
import ./overlap { Overlaps }
import ./plan { Plan, sheet_label }
import ./plates { Plate, Shell }
import ./tank { Fine, RectSize }
import ./wall { Wall }

data Column { heading: Text, align: unicode.Align, cells: List<Text> }

pub fn text(shell: Shell, planned: Plan?, overlaps: Overlaps) -> Text {
  wall = shell.layout.wall
  totals = match planned {
    none => stock_line(shell.plates.map(plate => plate.stock))
    some(chosen) => plan_summary(wall, chosen)
  }

  """
    {wall.name}: {wall.circumference} mm around, {wall.height} mm high, {counts(shell)}

    {table_of(plate_columns(shell, planned))}

    {totals}
    {warnings(overlaps)}
    """
}

fn plate_columns(shell: Shell, planned: Plan?) -> List<Column> {
  plates = shell.plates
  var columns = List<Column>()
  columns.push(words("Plate", plates.map(plate => plate.label())))
  columns.push(numbers("Length", plates.map(plate => plate.length)))
  if shell.layout.wall.rules.trim_allowance > 0 {
    columns.push(numbers("Cut length", plates.map(plate => plate.cut_length)))
  }

  columns.push(numbers("Height", plates.map(plate => plate.height)))
  columns.push(numbers("Bottom", plates.map(plate => plate.bottom)))
  columns.push(numbers("Left seam", plates.map(plate => plate.start)))
  columns.push(match planned {
    none => words("Stock", plates.map(plate => plate.stock.text()))
    some(chosen) => words("Sheet", chosen.sheet_of_each_plate().map(sheet => sheet.label))
  })

  columns.push(words("Openings", plates.map(opening_names)))
  columns
}

fn opening_names(plate: Plate) -> Text {
  plate.cutouts.map(cutout => "{cutout.hole.opening.name}").join(", ")
}

fn words(heading: Str, take cells: List<Text>) -> Column { Column { heading, align: :left, cells } }

fn numbers(heading: Str, values: [Int]) -> Column {
  Column { heading, align: :right, cells: values.map(value => "{value}") }
}

fn table_of(take columns: List<Column>) -> Text {
  alignments = columns.map(column => column.align)
  var rows = List.filled(1 + columns[0].cells.size, List<Text>())
  for column in take columns {
    rows[0].push(column.heading)
    for at, cell in take column.cells { rows[1 + at].push(cell) }
  }

  unicode.format_table(rows, alignments).trim_end()
}

fn warnings(overlaps: Overlaps) -> Text {
  if overlaps.pairs.is_empty() { return "" }
  "\n" + overlaps.pairs.map(pair => "Warning: {pair.text()}\n").join("")
}

pub fn counts(shell: Shell) -> Text {
  (plate_count, ring_count) = (shell.plates.size, shell.layout.rings.size)
  "{plate_count.with_noun("plate", "plates")} in {ring_count.with_noun("ring", "rings")}"
}

fn stock_line(sizes: [RectSize]) -> Text {
  if sizes.is_empty() { return "Stock: none" }
  var needed = Map<RectSize, Int>()
  for size in sizes { needed.increment(size) }
  "Stock: {needed.map((stock, count) => "{count} of {stock.text()}").join(", ")}"
}

fn plan_summary(wall: Wall, planned: Plan) -> Text {
  sheets = planned.sheets
  var rows: List<List<Text>> = [["Sheet", "From", "Size", "Plates"]]
  for at, sheet in sheets {
    rows.push([
      sheet_label(at),
      if sheet.source is :stock { "stock" } else { "offcut" },
      sheet.size.text(),
      sheet.plates().map(plate => planned.job.plates[plate].label()).join(", "),
    ])
  }

  """
    {unicode.format_table(rows, []).trim_end()}

    {stock_line(sheets.filter(sheet => sheet.source is :stock).map(sheet => sheet.size))}
    Steel: {area_text(plan.new_area(sheets))} new, {area_text(plan.offcut_area(sheets))} of offcuts, {area_text(wall.circumference * wall.height)} in the wall
    """
}

fn area_text(square_millimeters: Int) -> Text {
  "{Fine.units((square_millimeters + 5000) / 10_000).text()} m2"
}

test "areas have two decimals, and halves are rounded up" {
  expect [0, 4999, 5000, 1_005_000, 3_125_000, 9_995_000].map(area_text).join(", ")
    == "0.00 m2, 0.00 m2, 0.01 m2, 1.01 m2, 3.13 m2, 10.00 m2"
}
