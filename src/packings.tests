import ./samples { random_job, sizes }
import ./slow_plan { Cutter }
import ./tank { Rules }

test "plates that only fit as a pinwheel can't be parted by straight cuts" {
  plates = sizes([(2, 3), (3, 2), (2, 3), (3, 2), (1, 1)])
  packings = Packings(plates, 0, RectSize { width: 9, length: 9 })
  expect not packings.fits(0b11111, RectSize { width: 5, length: 5 })
  expect packings.fits(0b11111, RectSize { width: 5, length: 6 })
}

test "a group fits a sheet exactly when trying every cut finds a way" {
  job = random_job(each(0..60), plate_count: each(2, 4, 6))
  (plates, kerf) = (job.plates.map(plate => plate.size()), job.cutting.kerf)
  packings = Packings(plates, kerf, RectSize { width: 12, length: 14 })
  everything = (1 << plates.size) - 1
  var cutter = Cutter(kerf)
  for width in 1..=12 {
    for length in 1..=14 {
      sheet = RectSize { width, length }
      blocks = packings.blocks(everything, sheet)
      expect packings.fits(everything, sheet) == cutter.can_cut(plates, width, length)
      expect packings.fits(everything, sheet) == (blocks.size > 0)
      for block in blocks {
        pieces = block.cut_from(:stock, sheet, kerf, Rules {}).pieces
        cut = pieces.filter(piece => piece.plate is not none).sorted_by(piece => piece.plate else 0)
        expect cut.map(piece => piece.rect.size()) == plates
      }
    }
  }
}
