// Plans how to cut a layout's plates. The layout is settled by then, so the plan can't affect it.
import ./best_plan
import ./greedy_plan
import ./layout { Layout }
import ./plan { Job, Plan }
import ./plates
import ./tank { Cutting }

// The sheets are in the order of their first plates.
pub fn plan_for(approved: Layout, cutting: Cutting) -> Plan {
  claim identical(result.job.plates, plates.of_layout(approved))
  claim result.job.stock == approved.wall.stock and result.job.rules == approved.wall.rules
  claim result.job.thickness == approved.wall.thickness and result.job.cutting == cutting

  wall = approved.wall
  job = Job {
    plates: plates.of_layout(approved),
    thickness: wall.thickness,
    stock: wall.stock,
    rules: wall.rules,
    cutting,
  }

  sheets = if job.plates.size <= best_plan.max_plates {
    best_plan.sheets_for(job)
  } else {
    greedy_plan.sheets_for(job)
  }

  plan.approve(job, sheets.sorted_by(sheet => sheet.plates()))
    else panic("the planner proposed sheets that break a rule")
}
