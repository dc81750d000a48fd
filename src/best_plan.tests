import ./greedy_plan
import ./samples { job_for, random_job, sizes, with_other_steel }
import ./slow_plan

fn cost_of(job: Job, sheets: [Sheet]) -> (Int, Int, Int) {
  expect plan.approve(job, sheets.list()) is not none
  (plan.new_area(sheets), plan.offcut_area(sheets), sheets.size)
}

fn model_cost(job: Job) -> (Int, Int, Int) {
  plates = job.plates.map(plate => RectSize { width: plate.height, length: plate.cut_length })
  own = job.cutting.offcuts.filter(
    offcut => offcut.thickness is none or offcut.thickness == job.thickness
  )
  slow_plan.least_cost(plates, job.stock, own.map(offcut => offcut.size()), job.cutting.kerf)
}

test "the plan costs as little as any that a slow model finds" {
  job = random_job(each(0..150), plate_count: each(1, 3, 5, 6))
  expect cost_of(job, sheets_for(job)) == model_cost(job)
}

test "the plan is still the best from a rack with more offcuts than plates" {
  seed = each(0..150)
  var job = random_job(seed, plate_count: 3)
  job.cutting.offcuts = random_job(seed, plate_count: 25).cutting.offcuts
  expect cost_of(job, sheets_for(job)) == model_cost(job)
}

test "the plan is still the best from a rack of mixed thicknesses" {
  seed = each(0..150)
  job = with_other_steel(random_job(seed, plate_count: 4), seed)
  expect cost_of(job, sheets_for(job)) == model_cost(job)
}

test "with twelve plates, the plan is never worse than the greedy one" {
  job = random_job(each(0..20), plate_count: max_plates)
  expect cost_of(job, sheets_for(job)) <= cost_of(job, greedy_plan.sheets_for(job))
}

test "twelve like plates get twelve like offcuts" {
  job = job_for(sizes([(5, 5)]).repeat(12), sizes([(5, 5)]), sizes([(5, 6)]).repeat(13))
  expect cost_of(job, sheets_for(job)) == (0, 12 * 30, 12)
}

test "plates are arranged to leave one large piece, if they can be" {
  plates = sizes([(500, 1000)]).repeat(3)
  (size, kept) = each(((1500, 2500), "1500 x 1500"), ((1900, 3000), "1400 x 3000"))
  job = job_for(plates, sizes([size]))
  expect sheets_for(job)[0].kept(job.rules).map(rect => rect.size().text()).join(", ") == kept
}
