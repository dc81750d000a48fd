// These tests run the real main on a simulated machine.
import server/scenarios { CommandResult, read_file, run_command, write_file }

const small_tank = """
  \{"name": "Vat", "inside_diameter": 1000, "thickness": 2, "height": 1800,
   "stock": [\{"width": 1000, "length": 2000}],
   "openings": [\{"name": "Valve", "angle": 0, "height": 1000, "shape": \{"round": 100}}]}
  """

fn with_tank(description: Str, scene: fn()) {
  scenarios.run(main, autostart: false, files: [("tank.json", description)], scene)
}

const small_listing = """
  Vat: 3148 mm around, 1800 mm high, 4 plates in 2 rings

  Plate  Length  Height  Bottom  Left seam  Stock        Openings
  R1-P1    1148     900       0          0  1000 x 2000
  R1-P2    2000     900       0       1148  1000 x 2000
  R2-P1    1148     900     900        574  1000 x 2000
  R2-P2    2000     900     900       1722  1000 x 2000  Valve

  Stock: 4 of 1000 x 2000

  """

test "prints the cutting list" with scenarios {
  with_tank(small_tank, () => {
    expect run_command("tank.json --out out") == CommandResult { stdout: small_listing }
  })
}

test "a missing or invalid tank exits with 2" with scenarios {
  with_tank(small_tank.replace("1800", "-1"), () => {
    expect run_command("x --out out")
      == CommandResult { exit_code: 2, stderr: "tank-shell: \"x\": no such file or folder\n" }
    expect run_command("tank.json --out out")
      == CommandResult { exit_code: 2, stderr: "tank-shell: \"height\": must be 1 to 100000\n" }
  })
}

test "a tank with no layout exits with 1, and names what is in the way" with scenarios {
  with_tank(small_tank.replace(`"round": 100`, `"round": 901`), () => {
    stderr = """
      tank-shell: no layout was found
        "Valve": no place for the horizontal welds, with rings of at least 300 mm and stock up to 1000 mm wide

      """
    expect run_command("tank.json --out out") == CommandResult { exit_code: 1, stderr }
  })
}

test "every obstruction gets a line" with scenarios {
  drain = `{"name": "Drain", "angle": 90, "height": 30, "shape": {"round": 20}}, {"name": "Valve"`
  with_tank(
    small_tank.replace(`"round": 100`, `"round": 901`).replace(`{"name": "Valve"`, drain),
    () => {
      stderr = """
        tank-shell: no layout was found
          "Drain": its edge must be at least 50 mm above the wall's bottom
          "Valve": no place for the horizontal welds, with rings of at least 300 mm and stock up to 1000 mm wide

        """
      expect run_command("tank.json --out out") == CommandResult { exit_code: 1, stderr }
    },
  )
}

const plate_labels: List<Text> = ["R1-P1", "R1-P2", "R2-P1", "R2-P2"]

// Another tank, which has only the first two of those plates.
fn save_low_tank() {
  low = small_tank
    .replace("Vat", "Tub")
    .replace("1800", "900")
    .replace(`"height": 1000`, `"height": 400`)
  write_file("low.json", low)
}

// Returns the first letter of the tank that each plate's drawing is for, and then the wall's, or a
// dash where there's no drawing.
fn saved_drawings() -> Text {
  names = plate_labels.map(label => "plate-{label}") + ["wall"]
  names
    .map(name => {
      drawing = read_file("out/{name}.svg") else return "-"
      expect drawing.ends_with("</svg>\n")
      if drawing.contains("· Vat") { "V" } else { "T" }
    })
    .join("")
}

test "a new layout replaces the old drawings, and leaves other files alone" with scenarios {
  with_tank(small_tank, () => {
    save_low_tank()
    expect run_command("tank.json --out out").exit_code == 0 and saved_drawings() == "VVVVV"
    write_file("out/roof.svg", "mine")
    expect run_command("low.json --out out").exit_code == 0 and saved_drawings() == "TT--T"
    expect read_file("out/roof.svg") == "mine"

    write_file("low.json", small_tank.replace(`"round": 100`, `"round": 901`))
    expect run_command("low.json --out out").exit_code == 1 and saved_drawings() == "TT--T"
  })
}

test "a folder that can't be made exits with 3, and prints no list" with scenarios {
  with_tank(small_tank, () => {
    result = run_command("tank.json --out tank.json")
    expect result.exit_code == 3 and result.stdout == ""
    expect result.stderr.starts_with("tank-shell: the drawings weren't saved")
  })
}

test "two runs at once leave one whole set of drawings" with scenarios {
  with_tank(small_tank, () => {
    save_low_tank()
    scenarios.check_concurrent("tank.json --out out", "low.json --out out")
  })
}

test "whatever fails, two layouts are never mixed, and wall.svg means a whole set" with scenarios {
  with_tank(small_tank, () => {
    save_low_tank()
    expect run_command("tank.json --out out").exit_code == 0
    simulate(() => { _ = run_command("low.json --out out") })
    saved = saved_drawings()
    expect not (saved.contains("V") and saved.contains("T"))
    expect saved.ends_with("-") or saved == "VVVVV" or saved == "TT--T"
  })
}

test "overlapping openings are drawn, with a warning" with scenarios {
  twin = `{"name": "Tap", "angle": 359, "height": 1000, "shape": {"round": 20}}, {"name": "Valve"`
  with_tank(small_tank.replace(`{"name": "Valve"`, twin), () => {
    result = run_command("tank.json --out out")
    expect result.exit_code == 0 and saved_drawings() == "VVVVV"
    expect result.stderr == "tank-shell: warning: \"Tap\" and \"Valve\" overlap\n"
  })
}
