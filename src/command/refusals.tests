// Tanks that are refused: with 2 for a mistake in the file, and with 1 if they can't be built.
import server/scenarios { CommandResult, run_command }
import ./machine { saved_files, with_tank, write_tank }
import ./tank_file { TankFile, huge_valve, near_miss, small_tank }

const stale_line =
  "tank-shell: nothing was saved, so any drawings in the output folder are from an earlier run"

fn expect_refusal(vat: TankFile, exit_code: Int, named: Str) {
  with_tank(vat, () => {
    result = run_command("tank.json --out drawings")
    expect result.exit_code == exit_code and result.stdout == "" and result.stderr.contains(named)
    expect saved_files("drawings").all(file => file is none)
  })
}

test "a missing or invalid tank exits with 2" with scenarios {
  with_tank(TankFile { ..small_tank, height: -1 }, () => {
    expect run_command("x --out out")
      == CommandResult { exit_code: 2, stderr: "tank-shell: \"x\": no such file or folder\n" }
    expect run_command("tank.json --out out")
      == CommandResult { exit_code: 2, stderr: "tank-shell: \"height\": must be 1 to 100000\n" }
  })
}

test "two openings with one name exit with 2" with scenarios {
  vat = TankFile {
    openings: [
      `{"name": "Valve", "angle": 0, "height": 300, "shape": {"round": 60}}`,
      `{"name": "Valve", "angle": 90, "height": 300, "shape": {"round": 60}}`,
    ],
  }

  expect_refusal(vat, 2, "Valve")
}

test "a kerf over 50 exits with 2" with scenarios {
  vat = TankFile { height: 3000, cutting: `{"kerf": 51}` }
  expect_refusal(vat, 2, "kerf")
}

test "a trim allowance over 200 exits with 2" with scenarios {
  expect_refusal(TankFile { height: 3000, rules: `{"trim_allowance": 201}` }, 2, "trim_allowance")
}

test "an offcut's bad thickness exits with 2" with scenarios {
  cutting = `{"offcuts": [{"width": 1500, "length": 1501, "thickness": 0}]}`
  expect_refusal(TankFile { cutting }, 2, "offcuts[0].thickness")
}

test "a tank with no layout exits with 1, and names what is in the way" with scenarios {
  with_tank(TankFile { ..small_tank, openings: [huge_valve] }, () => {
    stderr = """
      tank-shell: no layout was found
        "Valve": no place for the horizontal welds, with rings of at least 300 mm and stock up to 1000 mm wide
      {stale_line}

      """
    expect run_command("tank.json --out out") == CommandResult { exit_code: 1, stderr }
  })
}

test "every obstruction gets a line" with scenarios {
  drain = `{"name": "Drain", "angle": 90, "height": 30, "shape": {"round": 20}}`
  with_tank(TankFile { ..small_tank, openings: [drain, huge_valve] }, () => {
    stderr = """
      tank-shell: no layout was found
        "Drain": its edge must be at least 50 mm above the wall's bottom
        "Valve": no place for the horizontal welds, with rings of at least 300 mm and stock up to 1000 mm wide
      {stale_line}

      """
    expect run_command("tank.json --out out") == CommandResult { exit_code: 1, stderr }
  })
}

test "a stagger that's too wide is blamed, even with no openings" with scenarios {
  expect_refusal(TankFile { height: 3000, rules: `{"seam_stagger": 1600}` }, 1, "neighboring")
}

test "an offcut doesn't give a layout to a tank that has none" with scenarios {
  vat = TankFile {
    inside_diameter: 2000,
    height: 2000,
    stock: [(1000, 2000)],
    openings: [`{"name": "Door", "angle": 0, "height": 1000, "shape": {"rectangle": [530, 950]}}`],
    cutting: `{"offcuts": [{"width": 2000, "length": 6500}]}`,
  }

  expect_refusal(vat, 1, "Door")
}

test "with a trim allowance, an opening that's in the way is still named" with scenarios {
  drain = `{"name": "Drain", "angle": 0, "height": 60, "shape": {"round": 60.3}}`
  vat = TankFile { height: 3000, rules: `{"trim_allowance": 20}`, openings: [drain] }
  expect_refusal(vat, 1, "Drain")
}

test "an allowance that fits no stock exits with 1, and leaves the folder alone" with scenarios {
  vat = TankFile {
    inside_diameter: 1900,
    height: 3000,
    cutting: each<Text?>(none, `{}`, `{"offcuts": [{"width": 3000, "length": 9000}]}`),
  }

  with_tank(TankFile { ..vat, rules: `{"trim_allowance": 25}` }, () => {
    expect run_command("tank.json --out out").exit_code == 0
    earlier = saved_files("out")

    write_tank("tank.json", TankFile { ..vat, rules: `{"trim_allowance": 26}` })
    stderr = """
      tank-shell: the trim_allowance of 26 mm doesn't fit the stock
        R1-P1: it would be cut 3001 mm long, but stock that's wide enough is up to 3000 mm long, which leaves room for an allowance of 25
        R2-P1: it would be cut 3001 mm long, but stock that's wide enough is up to 3000 mm long, which leaves room for an allowance of 25
      {stale_line}

      """
    expect run_command("tank.json --out out") == CommandResult { exit_code: 1, stderr }
    expect saved_files("out") == earlier
  })
}

// This is README.md's example, in which a ring of one plate has no room for the allowance.
test "longer stock can get an allowance refused, and leaving it out is a cure" with scenarios {
  vat = TankFile {
    inside_diameter: 1900,
    stock: [(1500, 3000), (1500, 4000)],
    rules: `{"trim_allowance": 50}`,
    cutting: each<Text?>(none, `{"offcuts": [{"width": 1500, "length": 6500}]}`),
  }

  with_tank(TankFile { ..vat, stock: [(1500, 3000), (1500, 4000), (1500, 6000)] }, () => {
    stderr = """
      tank-shell: the trim_allowance of 50 mm doesn't fit the stock
        R1-P1: it would be cut 6025 mm long, but stock that's wide enough is up to 6000 mm long, which leaves room for an allowance of 25
      {stale_line}

      """
    expect run_command("tank.json --out out") == CommandResult { exit_code: 1, stderr }

    write_tank("tank.json", vat)
    expect run_command("tank.json --out out").exit_code == 0
  })
}

test "a refusal says that any drawings are stale, whatever the folder holds" with scenarios {
  drain = `{"name": "Drain", "angle": 30, "height": 40, "shape": {"round": 60}}`
  with_tank(near_miss, () => {
    expect run_command("tank.json --out out").exit_code == 0
    folder = each("out", "fresh")
    earlier = saved_files(folder)

    write_tank("tank.json", TankFile { ..near_miss, openings: near_miss.openings + [drain] })
    stderr = """
      tank-shell: no layout was found
        "Drain": its edge must be at least 50 mm above the wall's bottom
      {stale_line}

      """
    expect run_command("tank.json --out {folder}") == CommandResult { exit_code: 1, stderr }
    expect saved_files(folder) == earlier
  })
}
