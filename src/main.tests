// These tests run the real main on a simulated machine.
import server/scenarios { CommandResult, run_command }

const small_tank = """
  \{"name": "Vat", "inside_diameter": 1000, "thickness": 2, "height": 1800,
   "stock": [\{"width": 1000, "length": 2000}],
   "openings": [\{"name": "Valve", "angle": 0, "height": 1000, "shape": \{"round": 100}}]}
  """

fn with_tank(description: Str, scene: fn()) {
  scenarios.run(main, autostart: false, files: [("tank.json", description)], scene)
}

const small_listing = """
  Vat: 3148 mm around, 1800 mm high, 4 plates in 2 rings

  Plate  Length  Height  Bottom  Left seam  Stock        Openings
  R1-P1    1148     900       0          0  1000 x 2000
  R1-P2    2000     900       0       1148  1000 x 2000
  R2-P1    1148     900     900        574  1000 x 2000
  R2-P2    2000     900     900       1722  1000 x 2000  Valve

  Stock: 4 of 1000 x 2000

  """

test "prints the cutting list" with scenarios {
  with_tank(small_tank, () => {
    expect run_command("tank.json") == CommandResult { stdout: small_listing }
  })
}

test "a missing or invalid tank exits with 2" with scenarios {
  with_tank(small_tank.replace("1800", "-1"), () => {
    expect run_command("x")
      == CommandResult { exit_code: 2, stderr: "tank-shell: \"x\": no such file or folder\n" }
    expect run_command("tank.json")
      == CommandResult { exit_code: 2, stderr: "tank-shell: \"height\": must be 1 to 100000\n" }
  })
}

test "a tank with no layout exits with 1, and names what is in the way" with scenarios {
  with_tank(small_tank.replace(`"round": 100`, `"round": 901`), () => {
    stderr = """
      tank-shell: no layout was found
        "Valve": no place for the horizontal welds, with rings of at least 300 mm and stock up to 1000 mm wide

      """
    expect run_command("tank.json") == CommandResult { exit_code: 1, stderr }
  })
}
