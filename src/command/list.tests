// The list that's printed for a plain tank.
import server/scenarios { CommandResult, run_command }
import ./machine { with_tank }
import ./tank_file { small_tank }

const small_listing = """
  Vat: 3148 mm around, 1800 mm high, 4 plates in 2 rings

  Plate  Length  Height  Bottom  Left seam  Stock        Openings
  R1-P1    1148     900       0          0  1000 x 2000
  R1-P2    2000     900       0       1148  1000 x 2000
  R2-P1    1148     900     900        574  1000 x 2000
  R2-P2    2000     900     900       1722  1000 x 2000  Valve

  Stock: 4 of 1000 x 2000

  """

test "prints the cutting list" with scenarios {
  with_tank(small_tank, () => {
    expect run_command("tank.json --out out") == CommandResult { stdout: small_listing }
  })
}
