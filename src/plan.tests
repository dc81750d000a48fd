import ./samples { job_for, sizes }
import ./sheet { Source }
import ./tank { Kerf }

// Two plates of 1000 x 900, which take 1000 x 2000 each without a plan.
fn sample_job() -> Job {
  plates = sizes([(1000, 900), (1000, 900)])
  offcuts = sizes([(1000, 1000), (20, 30), (1000, 2000)])
  job_for(plates, sizes([(1000, 2000), (1000, 2001)]), offcuts, kerf: 2)
}

// A sheet that's 1000 wide, with these plates cut off its left end.
fn sheet_of(
  source: Source,
  length: Int,
  plates: [Size],
  kerf: Kerf = 2,
  plate_length: Int = 900,
) -> Sheet {
  var sheet = Sheet(source, RectSize { width: 1000, length }, kerf)
  for at, plate in plates {
    sheet.cut(at, :across, sheet.pieces[at].rect.left + plate_length)
    sheet.mark(at, plate)
  }

  sheet
}

fn is_approved(sheets: [Sheet]) -> Bool { approve(sample_job(), copy sheets) is not none }

test "every plate is cut exactly once" {
  expect is_approved([sheet_of(:stock, 2000, [1, 0])])
  expect not is_approved([sheet_of(:stock, 2000, [0])])
  expect not is_approved([sheet_of(:stock, 2000, [0, 0])])
  expect not is_approved([sheet_of(:stock, 2000, [0, 1]), sheet_of(:stock, 2000, [each(1, 2)])])
}

test "a plate is cut at its own size, with the job's kerf" {
  expect not is_approved([sheet_of(:stock, 2000, [0, 1], plate_length: each(899, 901))])
  expect not is_approved([sheet_of(:stock, 2000, [0, 1], kerf: 1)])
}

test "a closing plate is cut with its allowance" {
  var job = sample_job()
  job.plates[0].cut_length = 920
  plate_length = each(900, 919, 920, 921)
  sheets: List<Sheet> = [
    sheet_of(:stock, 2000, [0], plate_length: plate_length),
    sheet_of(:stock, 2000, [1]),
  ]
  expect (approve(job, sheets) is not none) == (plate_length == 920)
}

test "a sheet is in stock or on the rack, and no offcut is used twice" {
  expect is_approved([sheet_of(:offcut(0), 1000, [0]), sheet_of(:offcut(2), 2000, [1])])
  expect not is_approved([sheet_of(:offcut(0), 1000, [0]), sheet_of(:offcut(0), 1000, [1])])
  expect not is_approved([sheet_of(:offcut(each(0, 3)), 2000, [0, 1])])
  expect not is_approved([sheet_of(:stock, 1999, [0, 1])])
}

test "an offcut is only used if it has exactly the tank's thickness" {
  var job = sample_job()
  thickness = each<FineLength>(2.99, 3, 3.01)
  job.cutting.offcuts[2].thickness = thickness
  expect (approve(job, [sheet_of(:offcut(2), 2000, [0, 1])]) is not none) == (thickness == 3)
}

test "a plan takes no more new steel than the plates do without one" {
  expect is_approved([sheet_of(:stock, 2000, [0]), sheet_of(:stock, 2000, [1])])
  expect not is_approved([sheet_of(:stock, 2000, [0]), sheet_of(:stock, 2001, [1])])
}

test "the leftovers are the unused offcuts, however small, and then the kept pieces" {
  sheets = [sheet_of(:stock, 2001, [0]), sheet_of(:offcut(0), 1000, [1])]
  plan = approve(sample_job(), copy sheets[..]) else panic("it's valid")
  expect plan.leftovers().map(piece => piece.size())
    == sizes([(20, 30), (1000, 2000), (1000, 1099)])
}
