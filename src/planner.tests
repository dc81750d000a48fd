import ./samples { sizes, tank_with }
import ./search
import ./tank { Tank }
import ./wall { unroll }

test "twelve plates still get the best plan, where the greedy one would take more steel" {
  tank = Tank { ..tank_with([], height: 5600), stock: sizes([(1500, 3000), (1250, 2500)]) }
  approved = search.find_layout(unroll(tank)) else panic("this tank has a layout")
  planned = plan_for(approved, Cutting { kerf: 2 })
  expect planned.job.plates.size == 12
  expect plan.new_area(planned.sheets) == 37_750_000
  expect plan.new_area(greedy_plan.sheets_for(planned.job)) > 37_750_000
}
