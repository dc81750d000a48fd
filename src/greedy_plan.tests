import ./samples { job_for, random_job, sizes }

fn summary(job: Job) -> Text {
  sheets_for(job).map(sheet => "{sheet.source} {sheet.size.text()} {sheet.plates()}").join("; ")
}

test "a larger sheet is taken if it does the work of more stock" {
  plates = sizes([(1250, 962), (1250, 962), (1250, 962)])
  expect summary(job_for(plates, sizes([(1250, 2500), (1500, 3000)])))
    == "stock 1500 x 3000 [0, 1, 2]"
}

test "the smallest offcut that will do is taken before any stock" {
  offcuts = sizes([(1000, 3000), (2000, 1000), (1000, 2100)])
  expect summary(job_for(sizes([(1000, 2000)]), sizes([(1000, 2000)]), offcuts))
    == "offcut(2) 1000 x 2100 [0]"
}

test "a plate gives up its own sheet for what a smaller plate leaves of a later one" {
  job = job_for(sizes([(1000, 2000), (1400, 500)]), sizes([(1000, 2000), (1500, 3000)]))
  expect summary(job) == "stock 1500 x 3000 [0, 1]"
}

test "every plan is approved, and no plate has a new sheet to itself that it could do without" {
  job = random_job(each(0..200), plate_count: each(3, 13, 40))
  sheets = sheets_for(job)
  expect plan.approve(job, sheets) is not none
  for at, sheet in sheets {
    if sheet.source is not :stock or sheet.plates().size > 1 { continue }
    plate = job.plates[sheet.plates()[0]]
    for number, offcut in job.cutting.offcuts {
      if offcut.width >= plate.height and offcut.length >= plate.cut_length {
        expect sheets.any(other => other.source == :offcut(number))
      }
    }

    for rect in (sheets[..at] + sheets[at + 1..]).flat_map(other => other.kept(job.rules)) {
      expect rect.top - rect.bottom < plate.height or rect.right - rect.left < plate.cut_length
    }
  }
}
