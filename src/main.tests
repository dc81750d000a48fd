// These tests run the real main on a simulated machine.
import server/scenarios { CommandResult, run_command }

const small_tank = """
  \{"name": "Vat", "inside_diameter": 1000, "thickness": 2, "height": 1800,
   "stock": [\{"width": 1000, "length": 2000}],
   "openings": [\{"name": "Valve", "angle": 0, "height": 1000, "shape": \{"round": 100}}]}
  """

fn with_tank(description: Str, scene: fn()) {
  scenarios.run(main, autostart: false, files: [("tank.json", description)], scene)
}

test "prints the size of the unrolled wall" with scenarios {
  with_tank(small_tank, () => {
    expect run_command("tank.json") == CommandResult { stdout: "Vat: 3148 x 1800 mm\n" }
  })
}

test "a missing or invalid tank exits with 2" with scenarios {
  with_tank(small_tank.replace("1800", "-1"), () => {
    expect run_command("x")
      == CommandResult { exit_code: 2, stderr: "tank-shell: \"x\": no such file or folder\n" }
    expect run_command("tank.json")
      == CommandResult { exit_code: 2, stderr: "tank-shell: \"height\": must be 1 to 100000\n" }
  })
}
