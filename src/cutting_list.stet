// The summary that's printed: a line for each plate, and the stock to fetch.
import unicode
import ./layout { Layout }
import ./plates { Plate }
import ./tank { Stock }

pub fn text(approved: Layout) -> Text {
  wall = approved.wall
  all_plates = plates.of_layout(approved)
  var rows: List<List<Text>> = [
    ["Plate", "Length", "Height", "Bottom", "Left seam", "Stock", "Openings"],
  ]
  for plate in all_plates {
    rows.push([
      plate.label(),
      "{plate.length}",
      "{plate.height}",
      "{plate.bottom}",
      "{plate.start}",
      plate.stock.text(),
      plate.cutouts.map(cutout => "{cutout.hole.opening.name}").join(", "),
    ])
  }

  listing = unicode.format_table(rows, [:left, :right, :right, :right, :right])
  """
    {wall.name}: {wall.circumference} mm around, {wall.height} mm high, {counts(approved)}

    {listing.trim_end()}

    Stock: {stock_needed(all_plates)}

    """
}

pub fn counts(approved: Layout) -> Text {
  plate_count = approved.rings.sum(ring => ring.seams.size)
  "{plate_count.with_noun("plate", "plates")} in {approved.rings.size.with_noun("ring", "rings")}"
}

fn stock_needed(all_plates: [Plate]) -> Text {
  var needed = Map<Stock, Int>()
  for plate in all_plates { needed.increment(plate.stock) }
  needed.map((stock, count) => "{count} of {stock.text()}").join(", ")
}
