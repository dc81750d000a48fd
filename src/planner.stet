// Plans how to cut a shell's plates. The layout is settled by then, so the plan can't affect it.
import ./best_plan
import ./greedy_plan
import ./plan { Job, Plan }
import ./plates { Shell }
import ./tank { Cutting }

// The sheets are in the order of their first plates.
pub fn plan_for(shell: Shell, cutting: Cutting) -> Plan {
  claim identical(result.job.plates, shell.plates)
  claim result.job.stock == shell.layout.wall.stock and result.job.rules == shell.layout.wall.rules
  claim result.job.thickness == shell.layout.wall.thickness and result.job.cutting == cutting

  wall = shell.layout.wall
  job = Job {
    plates: shell.plates,
    thickness: wall.thickness,
    stock: wall.stock,
    rules: wall.rules,
    cutting,
  }

  sheets = if job.plates.size <= best_plan.max_plates {
    best_plan.sheets_for(job)
  } else {
    greedy_plan.sheets_for(job)
  }

  plan.approve(job, sheets.sorted_by(sheet => sheet.plates()))
    else panic("the planner proposed sheets that break a rule")
}
