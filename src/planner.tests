import ./samples { found_layout, sizes, tank_with }
import ./tank { Tank }

test "twelve plates still get the best plan, where the greedy one would take more steel" {
  tank = Tank { ..tank_with([], height: 5600), stock: sizes([(1500, 3000), (1250, 2500)]) }
  planned = plan_for(plates.shell_for(found_layout(tank)), Cutting { kerf: 2 })
  expect planned.job.plates.size == 12
  expect plan.new_area(planned.sheets) == 37_750_000
  expect plan.new_area(greedy_plan.sheets_for(planned.job)) > 37_750_000
}
