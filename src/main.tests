// These tests run the real main on a simulated machine.
import json
import server/scenarios { CommandResult, read_file, run_command, write_file }
import ./tank_file { TankFile, huge_valve, near_miss, small_tank, small_tank_with_rack }

fn with_tank(vat: TankFile, scene: fn()) {
  scenarios.run(main, autostart: false, files: [("tank.json", vat.json())], scene)
}

fn write_tank(path: Str, vat: TankFile) { write_file(path, vat.json()) }

const small_listing = """
  Vat: 3148 mm around, 1800 mm high, 4 plates in 2 rings

  Plate  Length  Height  Bottom  Left seam  Stock        Openings
  R1-P1    1148     900       0          0  1000 x 2000
  R1-P2    2000     900       0       1148  1000 x 2000
  R2-P1    1148     900     900        574  1000 x 2000
  R2-P2    2000     900     900       1722  1000 x 2000  Valve

  Stock: 4 of 1000 x 2000

  """

test "prints the cutting list" with scenarios {
  with_tank(small_tank, () => {
    expect run_command("tank.json --out out") == CommandResult { stdout: small_listing }
  })
}

test "a missing or invalid tank exits with 2" with scenarios {
  with_tank(TankFile { ..small_tank, height: -1 }, () => {
    expect run_command("x --out out")
      == CommandResult { exit_code: 2, stderr: "tank-shell: \"x\": no such file or folder\n" }
    expect run_command("tank.json --out out")
      == CommandResult { exit_code: 2, stderr: "tank-shell: \"height\": must be 1 to 100000\n" }
  })
}

const stale_line =
  "tank-shell: nothing was saved, so any drawings in the output folder are from an earlier run"

test "a tank with no layout exits with 1, and names what is in the way" with scenarios {
  with_tank(TankFile { ..small_tank, openings: [huge_valve] }, () => {
    stderr = """
      tank-shell: no layout was found
        "Valve": no place for the horizontal welds, with rings of at least 300 mm and stock up to 1000 mm wide
      {stale_line}

      """
    expect run_command("tank.json --out out") == CommandResult { exit_code: 1, stderr }
  })
}

test "every obstruction gets a line" with scenarios {
  drain = `{"name": "Drain", "angle": 90, "height": 30, "shape": {"round": 20}}`
  with_tank(TankFile { ..small_tank, openings: [drain, huge_valve] }, () => {
    stderr = """
      tank-shell: no layout was found
        "Drain": its edge must be at least 50 mm above the wall's bottom
        "Valve": no place for the horizontal welds, with rings of at least 300 mm and stock up to 1000 mm wide
      {stale_line}

      """
    expect run_command("tank.json --out out") == CommandResult { exit_code: 1, stderr }
  })
}

const plate_labels: List<Text> = ["R1-P1", "R1-P2", "R2-P1", "R2-P2"]

// Another tank, which has only the first two of those plates.
fn save_low_tank() {
  valve = `{"name": "Valve", "angle": 0, "height": 400, "shape": {"round": 100}}`
  write_tank("low.json", TankFile { ..small_tank, name: "Tub", height: 900, openings: [valve] })
}

// Returns the first letter of the tank that each plate's drawing is for, and then the wall's, or a
// dash where there's no drawing.
fn saved_drawings() -> Text {
  names = plate_labels.map(label => "plate-{label}") + ["wall"]
  names
    .map(name => {
      drawing = read_file("out/{name}.svg") else return "-"
      expect drawing.ends_with("</svg>\n")
      if drawing.contains("· Vat") { "V" } else { "T" }
    })
    .join("")
}

test "a new layout replaces the old drawings, and leaves other files alone" with scenarios {
  with_tank(small_tank, () => {
    save_low_tank()
    expect run_command("tank.json --out out").exit_code == 0 and saved_drawings() == "VVVVV"
    write_file("out/roof.svg", "mine")
    expect run_command("low.json --out out").exit_code == 0 and saved_drawings() == "TT--T"
    expect read_file("out/roof.svg") == "mine"

    write_tank("low.json", TankFile { ..small_tank, openings: [huge_valve] })
    expect run_command("low.json --out out").exit_code == 1 and saved_drawings() == "TT--T"
  })
}

test "a folder that can't be made exits with 3, and prints no list" with scenarios {
  with_tank(small_tank, () => {
    result = run_command("tank.json --out tank.json")
    expect result.exit_code == 3 and result.stdout == ""
    expect result.stderr.starts_with("tank-shell: the drawings weren't saved")
  })
}

test "two runs at once leave one whole set of drawings" with scenarios {
  with_tank(small_tank, () => {
    save_low_tank()
    scenarios.check_concurrent("tank.json --out out", "low.json --out out")
  })
}

test "whatever fails, two layouts are never mixed, and wall.svg means a whole set" with scenarios {
  with_tank(small_tank, () => {
    save_low_tank()
    expect run_command("tank.json --out out").exit_code == 0
    simulate(() => { _ = run_command("low.json --out out") })
    saved = saved_drawings()
    expect not (saved.contains("V") and saved.contains("T"))
    expect saved.ends_with("-") or saved == "VVVVV" or saved == "TT--T"
  })
}

test "overlapping openings are drawn, with a warning" with scenarios {
  tap = `{"name": "Tap", "angle": 359, "height": 1000, "shape": {"round": 20}}`
  with_tank(TankFile { ..small_tank, openings: [tap, small_tank.openings[0]] }, () => {
    result = run_command("tank.json --out out")
    expect result.exit_code == 0 and saved_drawings() == "VVVVV"
    expect result.stderr == "tank-shell: warning: \"Tap\" and \"Valve\" overlap\n"
  })
}

fn expect_listing(vat: TankFile, stdout: Str) {
  with_tank(vat, () => {
    expect run_command("tank.json --out drawings") == CommandResult { stdout }
  })
}

fn expect_refusal(vat: TankFile, exit_code: Int, named: Str) {
  with_tank(vat, () => {
    result = run_command("tank.json --out drawings")
    expect result.exit_code == exit_code and result.stdout == "" and result.stderr.contains(named)
  })
}

test "two plates share a sheet if the kerf just fits between them" with scenarios {
  vat = TankFile { height: 3000, cutting: `{"kerf": 2}` }
  expect_listing(vat, """
    Vat: 4499 mm around, 3000 mm high, 4 plates in 2 rings

    Plate  Length  Height  Bottom  Left seam  Sheet  Openings
    R1-P1    1499    1500       0          0  S1
    R1-P2    3000    1500       0       1499  S2
    R2-P1    1499    1500    1500       2249  S1
    R2-P2    3000    1500    1500       3748  S3

    Sheet  From   Size         Plates
    S1     stock  1500 x 3000  R1-P1, R2-P1
    S2     stock  1500 x 3000  R1-P2
    S3     stock  1500 x 3000  R2-P2

    Stock: 3 of 1500 x 3000
    Steel: 13.50 m2 new, 0.00 m2 of offcuts, 13.50 m2 in the wall

    """)
}

test "a kerf that's one wider keeps them apart" with scenarios {
  vat = TankFile { height: 3000, cutting: `{"kerf": 3}` }
  expect_listing(vat, """
    Vat: 4499 mm around, 3000 mm high, 4 plates in 2 rings

    Plate  Length  Height  Bottom  Left seam  Sheet  Openings
    R1-P1    1499    1500       0          0  S1
    R1-P2    3000    1500       0       1499  S2
    R2-P1    1499    1500    1500       2249  S3
    R2-P2    3000    1500    1500       3748  S4

    Sheet  From   Size         Plates
    S1     stock  1500 x 3000  R1-P1
    S2     stock  1500 x 3000  R1-P2
    S3     stock  1500 x 3000  R2-P1
    S4     stock  1500 x 3000  R2-P2

    Stock: 4 of 1500 x 3000
    Steel: 18.00 m2 new, 0.00 m2 of offcuts, 13.50 m2 in the wall

    """)
}

test "a sheet's pieces are cut again, in the other direction" with scenarios {
  vat = TankFile {
    inside_diameter: 1200,
    height: 2100,
    stock: [(1500, 3000), (1000, 2000)],
    cutting: `{}`,
  }

  expect_listing(vat, """
    Vat: 3776 mm around, 2100 mm high, 4 plates in 2 rings

    Plate  Length  Height  Bottom  Left seam  Sheet  Openings
    R1-P1     776    1500       0          0  S1
    R1-P2    3000    1500       0        776  S2
    R2-P1    1776     600    1500       1416  S1
    R2-P2    2000     600    1500       3192  S1

    Sheet  From   Size         Plates
    S1     stock  1500 x 3000  R1-P1, R2-P1, R2-P2
    S2     stock  1500 x 3000  R1-P2

    Stock: 2 of 1500 x 3000
    Steel: 9.00 m2 new, 0.00 m2 of offcuts, 7.93 m2 in the wall

    """)
}

test "a larger sheet is taken if that saves steel in all" with scenarios {
  vat = TankFile {
    inside_diameter: 1100,
    height: 3300,
    stock: [(1500, 3000), (1250, 2500)],
    cutting: `{"kerf": 2}`,
  }

  expect_listing(vat, """
    Vat: 3462 mm around, 3300 mm high, 6 plates in 3 rings

    Plate  Length  Height  Bottom  Left seam  Sheet  Openings
    R1-P1     962    1250       0          0  S1
    R1-P2    2500    1250       0        962  S2
    R2-P1     962    1250    1250       1731  S1
    R2-P2    2500    1250    1250       2693  S3
    R3-P1     962     800    2500          0  S1
    R3-P2    2500     800    2500        962  S4

    Sheet  From   Size         Plates
    S1     stock  1500 x 3000  R1-P1, R2-P1, R3-P1
    S2     stock  1250 x 2500  R1-P2
    S3     stock  1250 x 2500  R2-P2
    S4     stock  1250 x 2500  R3-P2

    Stock: 1 of 1500 x 3000, 3 of 1250 x 2500
    Steel: 13.88 m2 new, 0.00 m2 of offcuts, 11.42 m2 in the wall

    """)
}

test "offcuts are used, the smallest that will do, and never turned" with scenarios {
  vat = TankFile {
    name: "Fermentatore 190 hl",
    inside_diameter: 2400,
    thickness: 3.0,
    height: 4250,
    stock: [(1000, 2000), (1250, 2500), (1500, 3000)],
    rules: `{"opening_clearance": 75, "seam_stagger": 400}`,
    openings: [
      `{"name": "Portella", "angle": 0, "height": 450, "shape": {"rectangle": [530, 410]}}`,
      `{"name": "Scarico totale", "angle": 30, "height": 120, "shape": {"round": 76.1}}`,
      `{"name": "Scarico parziale", "angle": 330, "height": 520, "shape": {"round": 60.3}}`,
      `{"name": "Passo d'uomo", "angle": 140, "height": 900, "shape": {"oval": [440, 310]}}`,
      `{"name": "Assaggiavino", "angle": 20, "height": 1500, "shape": {"round": 21.3}}`,
      `{"name": "Termometro", "angle": 340, "height": 1650, "shape": {"round": 26.9}}`,
      `{"name": "Rimontaggio", "angle": 200, "height": 2900, "shape": {"round": 88.9}}`,
      `{"name": "Livello", "angle": 285, "height": 4050, "shape": {"round": 33.7}}`,
    ],
    cutting: """
      \{"kerf": 2, "offcuts": [
        \{"width": 1549, "length": 1470},
        \{"width": 1500, "length": 2900},
        \{"width": 1500, "length": 1600},
        \{"width": 1366, "length": 1549},
        \{"width": 1420, "length": 2000}]}
      """,
  }

  expect_listing(vat, """
    Fermentatore 190 hl: 7549 mm around, 4250 mm high, 9 plates in 3 rings

    Plate  Length  Height  Bottom  Left seam  Sheet  Openings
    R1-P1    3000    1414       0       1089  S1     Passo d'uomo
    R1-P2    1549    1414       0       4089  S2
    R1-P3    3000    1414       0       5638  S3     Portella, Scarico totale, Scarico parziale
    R2-P1    3000    1366    1414       1863  S4
    R2-P2    1549    1366    1414       4863  S5
    R2-P3    3000    1366    1414       6412  S6     Assaggiavino, Termometro
    R3-P1    3000    1470    2780       2573  S7     Rimontaggio
    R3-P2    1549    1470    2780       5573  S8     Livello
    R3-P3    3000    1470    2780       7122  S9

    Sheet  From    Size         Plates
    S1     stock   1500 x 3000  R1-P1
    S2     offcut  1420 x 2000  R1-P2
    S3     stock   1500 x 3000  R1-P3
    S4     stock   1500 x 3000  R2-P1
    S5     offcut  1366 x 1549  R2-P2
    S6     stock   1500 x 3000  R2-P3
    S7     stock   1500 x 3000  R3-P1
    S8     offcut  1500 x 1600  R3-P2
    S9     stock   1500 x 3000  R3-P3

    Stock: 6 of 1500 x 3000
    Steel: 27.00 m2 new, 7.36 m2 of offcuts, 32.08 m2 in the wall

    """)
}

test "a tank may need no new stock at all" with scenarios {
  vat = TankFile {
    inside_diameter: 1200,
    height: 1000,
    stock: [(1500, 3000), (1000, 2000)],
    openings: [`{"name": "Door", "angle": 0, "height": 500, "shape": {"rectangle": [530, 410]}}`],
    cutting: """
      \{"kerf": 2, "offcuts": [
        \{"width": 1000, "length": 1776},
        \{"width": 2000, "length": 6000}]}
      """,
  }

  expect_listing(vat, """
    Vat: 3776 mm around, 1000 mm high, 2 plates in 1 ring

    Plate  Length  Height  Bottom  Left seam  Sheet  Openings
    R1-P1    1776    1000       0        944  S1
    R1-P2    2000    1000       0       2720  S1     Door

    Sheet  From    Size         Plates
    S1     offcut  2000 x 6000  R1-P1, R1-P2

    Stock: none
    Steel: 0.00 m2 new, 12.00 m2 of offcuts, 3.78 m2 in the wall

    """)
}

test "an offcut doesn't give a layout to a tank that has none" with scenarios {
  vat = TankFile {
    inside_diameter: 2000,
    height: 2000,
    stock: [(1000, 2000)],
    openings: [`{"name": "Door", "angle": 0, "height": 1000, "shape": {"rectangle": [530, 950]}}`],
    cutting: `{"offcuts": [{"width": 2000, "length": 6500}]}`,
  }

  expect_refusal(vat, 1, "Door")
}

test "a kerf over 50 exits with 2" with scenarios {
  vat = TankFile { height: 3000, cutting: `{"kerf": 51}` }
  expect_refusal(vat, 2, "kerf")
}

test "a plate's drawing names its sheet, in place of its stock" with scenarios {
  with_tank(small_tank_with_rack, () => {
    expect run_command("tank.json --out out").exit_code == 0
    (label, note) = each(
      ("R2-P1", ">Cut 1148 × 900 × 2 from sheet S1, 900 wide and 2700 long. "),
      ("R2-P2", ">Cut 2000 × 900 × 2 from sheet S3, 1000 wide and 2000 long. "),
    )

    expect read_file("out/plate-{label}.svg") is some(drawing) and drawing.contains(note)
  })
}

test "the leftovers can be pasted in as the next tank's offcuts" with scenarios {
  with_tank(small_tank_with_rack, () => {
    expect run_command("tank.json --out out").exit_code == 0
    leftovers = read_file("out/leftovers.json") else panic("it was saved")
    expect leftovers.words().list().join("")
      == `[{"width":100,"length":200,"thickness":2.00},{"width":900,"length":400,"thickness":2.00}]`

    cutting = "\{\"offcuts\": {leftovers}}"
    write_tank("next.json", TankFile { ..small_tank, cutting })
    expect run_command("next.json --out out").exit_code == 0
    expect read_file("out/leftovers.json") is some(next) and next.count(`"width"`) == 4
  })
}

// Returns each of the folder's files that any of these tests' runs could save.
fn saved_files(folder: Str) -> List<Text?> {
  drawings =
    plate_labels.map(label => "plate-{label}.svg") + List.filled_by(4, at => "sheet-S{at + 1}.svg")
  (drawings + ["leftovers.json", "wall.svg"]).map(name => read_file("{folder}/{name}"))
}

// Saves the small tank with no rack, which takes a sheet more, and with no cutting plan at all.
fn save_other_plans() {
  write_tank("no-rack.json", TankFile { ..small_tank, cutting: `{}` })
  write_tank("plain.json", small_tank)
}

test "an earlier plan's files are removed, even by a run without cutting" with scenarios {
  with_tank(small_tank_with_rack, () => {
    save_other_plans()
    expect run_command("no-rack.json --out out").exit_code == 0
    expect saved_files("out").all(file => file is not none)

    (next, missing) = each(("tank.json", 1), ("plain.json", 5))
    expect run_command("{next} --out out") == run_command("{next} --out fresh")
    expect saved_files("out") == saved_files("fresh")
    expect saved_files("out").count(file => file is none) == missing
  })
}

test "two runs at once leave one whole plan" with scenarios {
  with_tank(small_tank_with_rack, () => {
    save_other_plans()
    scenarios.check_concurrent("tank.json --out out", "{each("no-rack", "plain")}.json --out out")
  })
}

test "whatever fails, two plans are never mixed, and wall.svg means a whole set" with scenarios {
  with_tank(small_tank_with_rack, () => {
    save_other_plans()
    expect run_command("tank.json --out fresh").exit_code == 0
    expect run_command("no-rack.json --out out").exit_code == 0
    whole_sets = [saved_files("out"), saved_files("fresh")]
    simulate(() => { _ = run_command("tank.json --out out") })

    saved = saved_files("out")
    expect whole_sets.any(whole => saved.all(file => file is none or whole.has(file)))
    expect read_file("out/wall.svg") is none or whole_sets.has(saved)
  })
}

test "a trim allowance over 200 exits with 2" with scenarios {
  expect_refusal(TankFile { height: 3000, rules: `{"trim_allowance": 201}` }, 2, "trim_allowance")
}

test "with a trim allowance, an opening that's in the way is still named" with scenarios {
  drain = `{"name": "Drain", "angle": 0, "height": 60, "shape": {"round": 60.3}}`
  vat = TankFile { height: 3000, rules: `{"trim_allowance": 20}`, openings: [drain] }
  expect_refusal(vat, 1, "Drain")
}

test "an allowance that fits no stock exits with 1, and leaves the folder alone" with scenarios {
  vat = TankFile {
    inside_diameter: 1900,
    height: 3000,
    cutting: each<Text?>(none, `{}`, `{"offcuts": [{"width": 3000, "length": 9000}]}`),
  }

  with_tank(TankFile { ..vat, rules: `{"trim_allowance": 25}` }, () => {
    expect run_command("tank.json --out out").exit_code == 0
    earlier = saved_files("out")

    write_tank("tank.json", TankFile { ..vat, rules: `{"trim_allowance": 26}` })
    stderr = """
      tank-shell: the trim_allowance of 26 mm doesn't fit the stock
        R1-P1: it would be cut 3001 mm long, but stock that's wide enough is up to 3000 mm long, which leaves room for an allowance of 25
        R2-P1: it would be cut 3001 mm long, but stock that's wide enough is up to 3000 mm long, which leaves room for an allowance of 25
      {stale_line}

      """
    expect run_command("tank.json --out out") == CommandResult { exit_code: 1, stderr }
    expect saved_files("out") == earlier
  })
}

fn vat_with_openings(take rules: Text) -> TankFile {
  openings: List<Text> = [
    `{"name": "Door", "angle": 0, "height": 700, "shape": {"rectangle": [530, 410]}}`,
    `{"name": "Valve", "angle": 180, "height": 200, "shape": {"round": 60.3}}`,
    `{"name": "Level", "angle": 90, "height": 2700, "shape": {"round": 33.7}}`,
  ]
  TankFile { height: 3000, rules, openings }
}

test "each ring's shortest plate is cut longer by the allowance" with scenarios {
  expect_listing(vat_with_openings(`{"trim_allowance": 20}`), """
    Vat: 4499 mm around, 3000 mm high, 4 plates in 2 rings

    Plate  Length  Cut length  Height  Bottom  Left seam  Stock        Openings
    R1-P1    1499        1519    1500       0       1499  1500 x 3000  Valve
    R1-P2    3000        3000    1500       0       2998  1500 x 3000  Door
    R2-P1    1499        1519    1500    1500       2248  1500 x 3000
    R2-P2    3000        3000    1500    1500       3747  1500 x 3000  Level

    Stock: 4 of 1500 x 3000

    """)
}

test "with an allowance of 0, the list has no cut lengths" with scenarios {
  expect_listing(vat_with_openings(each(`{"trim_allowance": 0}`, `{}`)), """
    Vat: 4499 mm around, 3000 mm high, 4 plates in 2 rings

    Plate  Length  Height  Bottom  Left seam  Stock        Openings
    R1-P1    1499    1500       0       1499  1500 x 3000  Valve
    R1-P2    3000    1500       0       2998  1500 x 3000  Door
    R2-P1    1499    1500    1500       2248  1500 x 3000
    R2-P2    3000    1500    1500       3747  1500 x 3000  Level

    Stock: 4 of 1500 x 3000

    """)
}

test "of two plates that tie, the second closes the ring" with scenarios {
  rules = `{"min_plate_length": 1610, "trim_allowance": 15}`
  expect_listing(TankFile { inside_diameter: 1023, rules }, """
    Vat: 3220 mm around, 1500 mm high, 2 plates in 1 ring

    Plate  Length  Cut length  Height  Bottom  Left seam  Stock        Openings
    R1-P1    1610        1610    1500       0          0  1500 x 3000
    R1-P2    1610        1625    1500       0       1610  1500 x 3000

    Stock: 2 of 1500 x 3000

    """)
}

test "a ring's only plate is its closing plate" with scenarios {
  vat = TankFile { inside_diameter: 800, height: 3000, rules: `{"trim_allowance": 200}` }
  expect_listing(vat, """
    Vat: 2520 mm around, 3000 mm high, 2 plates in 2 rings

    Plate  Length  Cut length  Height  Bottom  Left seam  Stock        Openings
    R1-P1    2520        2720    1500       0          0  1500 x 3000
    R2-P1    2520        2720    1500    1500       1260  1500 x 3000

    Stock: 2 of 1500 x 3000

    """)
}

test "an allowance of 1 keeps two plates from sharing a sheet" with scenarios {
  vat = TankFile { height: 3000, rules: `{"trim_allowance": 1}`, cutting: `{"kerf": 2}` }
  expect_listing(vat, """
    Vat: 4499 mm around, 3000 mm high, 4 plates in 2 rings

    Plate  Length  Cut length  Height  Bottom  Left seam  Sheet  Openings
    R1-P1    1499        1500    1500       0          0  S1
    R1-P2    3000        3000    1500       0       1499  S2
    R2-P1    1499        1500    1500    1500       2249  S3
    R2-P2    3000        3000    1500    1500       3748  S4

    Sheet  From   Size         Plates
    S1     stock  1500 x 3000  R1-P1
    S2     stock  1500 x 3000  R1-P2
    S3     stock  1500 x 3000  R2-P1
    S4     stock  1500 x 3000  R2-P2

    Stock: 4 of 1500 x 3000
    Steel: 18.00 m2 new, 0.00 m2 of offcuts, 13.50 m2 in the wall

    """)
}

test "an offcut has to hold the cut length, and the sheet's drawing gives it" with scenarios {
  cutting = """
    \{"kerf": 2, "offcuts": [\{"width": 1500, "length": 1518},
      \{"width": 1500, "length": 1519}, \{"width": 1500, "length": 1600}]}
    """
  stdout = """
    Vat: 4499 mm around, 1500 mm high, 2 plates in 1 ring

    Plate  Length  Cut length  Height  Bottom  Left seam  Sheet  Openings
    R1-P1    1499        1519    1500       0          0  S1
    R1-P2    3000        3000    1500       0       1499  S2

    Sheet  From    Size         Plates
    S1     offcut  1500 x 1519  R1-P1
    S2     stock   1500 x 3000  R1-P2

    Stock: 1 of 1500 x 3000
    Steel: 4.50 m2 new, 2.28 m2 of offcuts, 6.75 m2 in the wall

    """
  with_tank(TankFile { rules: `{"trim_allowance": 20}`, cutting }, () => {
    expect run_command("tank.json --out drawings") == CommandResult { stdout }
    drawing = read_file("drawings/sheet-S1.svg") else panic("it was saved")
    expect drawing.contains("id='R1-P1' x='0' y='0' width='1519' height='1500'")
    expect drawing.contains(">R1-P1 · 1519 × 1500<")
  })
}

// A bare tank that's 4 thick, and needs plates of 1411 and 3000.
fn thick_vat(take cutting: Text) -> TankFile {
  TankFile { inside_diameter: 1400, thickness: 4.0, cutting }
}

const thick_vat_from_stock = """
  Vat: 4411 mm around, 1500 mm high, 2 plates in 1 ring

  Plate  Length  Height  Bottom  Left seam  Sheet  Openings
  R1-P1    1411    1500       0          0  S1
  R1-P2    3000    1500       0       1411  S2

  Sheet  From   Size         Plates
  S1     stock  1500 x 3000  R1-P1
  S2     stock  1500 x 3000  R1-P2

  Stock: 2 of 1500 x 3000
  Steel: 9.00 m2 new, 0.00 m2 of offcuts, 6.62 m2 in the wall

  """

test "a thin tank's leftovers don't go into a thick wall" with scenarios {
  with_tank(TankFile { cutting: `{}` }, () => {
    expect run_command("tank.json --out out").exit_code == 0
    leftovers = read_file("out/leftovers.json") else panic("it was saved")
    write_tank("next.json", thick_vat("\{\"offcuts\": {leftovers}}"))
    expect run_command("next.json --out out") == CommandResult { stdout: thick_vat_from_stock }
  })
}

test "an offcut of another thickness isn't used" with scenarios {
  rack = `{"offcuts": [{"width": 1500, "length": 1501, "thickness": 2}]}`
  expect_listing(thick_vat(rack), thick_vat_from_stock)
}

test "only offcuts of the tank's thickness are used, and the others stay in order" with scenarios {
  cutting = """
    \{"kerf": 2, "offcuts": [
      \{"width": 1500, "length": 1411, "thickness": 2},
      \{"width": 1500, "length": 1450, "thickness": 3.99},
      \{"width": 1500, "length": 3000, "thickness": 4.5},
      \{"width": 1500, "length": 1600, "thickness": 4.0},
      \{"width": 1500, "length": 1600, "thickness": 5},
      \{"width": 1500, "length": 3100}]}
    """
  stdout = """
    Vat: 4411 mm around, 1500 mm high, 2 plates in 1 ring

    Plate  Length  Height  Bottom  Left seam  Sheet  Openings
    R1-P1    1411    1500       0          0  S1
    R1-P2    3000    1500       0       1411  S2

    Sheet  From    Size         Plates
    S1     offcut  1500 x 1600  R1-P1
    S2     offcut  1500 x 3100  R1-P2

    Stock: none
    Steel: 0.00 m2 new, 7.05 m2 of offcuts, 6.62 m2 in the wall

    """
  with_tank(thick_vat(cutting), () => {
    expect run_command("tank.json --out out") == CommandResult { stdout }
    leftovers = read_file("out/leftovers.json") else panic("it was saved")
    expect json.decode_strict<List<tank.Offcut>>(leftovers) == [
      tank.Offcut { width: 1500, length: 1411, thickness: 2 },
      tank.Offcut { width: 1500, length: 1450, thickness: 3.99 },
      tank.Offcut { width: 1500, length: 3000, thickness: 4.5 },
      tank.Offcut { width: 1500, length: 1600, thickness: 5 },
    ]
  })
}

test "an offcut's bad thickness exits with 2" with scenarios {
  cutting = `{"offcuts": [{"width": 1500, "length": 1501, "thickness": 0}]}`
  expect_refusal(TankFile { cutting }, 2, "offcuts[0].thickness")
}

test "a plate that's a whole sheet still has its door to cut" with scenarios {
  door = `{"name": "Door", "angle": 0, "height": 700, "shape": {"rectangle": [530, 410]}}`
  with_tank(TankFile { openings: [door], cutting: `{}` }, () => {
    expect run_command("tank.json --out out").exit_code == 0
    drawing = read_file("out/sheet-S2.svg") else panic("it was saved")
    expect not drawing.contains("nothing to cut")
    expect drawing.contains("own drawing: R1-P2<")
    expect read_file("out/sheet-S1.svg") is some(other) and not other.contains("holes")
  })
}

test "an overlap is in the list and on its plate's drawing too" with scenarios {
  door = `{"name": "Door", "angle": 0, "height": 500, "shape": {"rectangle": [530, 410]}}`
  probe = `{"name": "Probe", "angle": 0, "height": 500, "shape": {"round": 60}}`
  stdout = """
    Vat: 4499 mm around, 1500 mm high, 2 plates in 1 ring

    Plate  Length  Height  Bottom  Left seam  Stock        Openings
    R1-P1    1499    1500       0       1499  1500 x 3000
    R1-P2    3000    1500       0       2998  1500 x 3000  Door, Probe

    Stock: 2 of 1500 x 3000

    Warning: "Door" and "Probe" overlap

    """
  stderr = "tank-shell: warning: \"Door\" and \"Probe\" overlap\n"
  with_tank(TankFile { openings: [door, probe] }, () => {
    expect run_command("tank.json --out out") == CommandResult { stdout, stderr }
    drawing = read_file("out/plate-R1-P2.svg") else panic("it was saved")
    expect drawing.contains(">WARNING! Each of these openings overlaps another: “Door”, “Probe”<")
    expect read_file("out/plate-R1-P1.svg") is some(other) and not other.contains("overlap")
  })
}

test "the list ends with every pair that overlaps, in the terminal's order" with scenarios {
  openings: List<Text> = [
    `{"name": "Probe", "angle": 0, "height": 500, "shape": {"round": 60}}`,
    `{"name": "Valve", "angle": 180, "height": 200, "shape": {"round": 60}}`,
    `{"name": "Door", "angle": 0, "height": 500, "shape": {"rectangle": [530, 410]}}`,
    `{"name": "Tap", "angle": 359, "height": 510, "shape": {"round": 60}}`,
    `{"name": "Drain", "angle": 181, "height": 210, "shape": {"round": 60}}`,
  ]
  stdout = """
    Vat: 4499 mm around, 1500 mm high, 2 plates in 1 ring

    Plate  Length  Cut length  Height  Bottom  Left seam  Sheet  Openings
    R1-P1    1499        1519    1500       0       1499  S1     Valve, Drain
    R1-P2    3000        3000    1500       0       2998  S2     Probe, Door, Tap

    Sheet  From   Size         Plates
    S1     stock  1500 x 3000  R1-P1
    S2     stock  1500 x 3000  R1-P2

    Stock: 2 of 1500 x 3000
    Steel: 9.00 m2 new, 0.00 m2 of offcuts, 6.75 m2 in the wall

    Warning: "Probe" and "Door" overlap
    Warning: "Probe" and "Tap" overlap
    Warning: "Door" and "Tap" overlap
    Warning: "Valve" and "Drain" overlap

    """
  stderr = """
    tank-shell: warning: "Probe" and "Door" overlap
    tank-shell: warning: "Probe" and "Tap" overlap
    tank-shell: warning: "Door" and "Tap" overlap
    tank-shell: warning: "Valve" and "Drain" overlap

    """
  vat = TankFile { rules: `{"trim_allowance": 20}`, openings, cutting: `{"kerf": 2}` }
  with_tank(vat, () => {
    expect run_command("tank.json --out out") == CommandResult { stdout, stderr }
  })
}

test "openings with any steel between them get no warning" with scenarios {
  stdout = """
    Vat: 4499 mm around, 1500 mm high, 2 plates in 1 ring

    Plate  Length  Height  Bottom  Left seam  Sheet  Openings
    R1-P1    1499    1500       0       1499  S1
    R1-P2    3000    1500       0       2998  S2     Door, Probe

    Sheet  From   Size         Plates
    S1     stock  1500 x 3000  R1-P1
    S2     stock  1500 x 3000  R1-P2

    Stock: 2 of 1500 x 3000
    Steel: 9.00 m2 new, 0.00 m2 of offcuts, 6.75 m2 in the wall

    """
  with_tank(near_miss, () => {
    expect run_command("tank.json --out out") == CommandResult { stdout }
    expect read_file("out/plate-R1-P2.svg") is some(drawing) and not drawing.contains("overlap")
  })
}

test "a refusal says that any drawings are stale, whatever the folder holds" with scenarios {
  drain = `{"name": "Drain", "angle": 30, "height": 40, "shape": {"round": 60}}`
  with_tank(near_miss, () => {
    expect run_command("tank.json --out out").exit_code == 0
    folder = each("out", "fresh")
    earlier = saved_files(folder)

    write_tank("tank.json", TankFile { ..near_miss, openings: near_miss.openings + [drain] })
    stderr = """
      tank-shell: no layout was found
        "Drain": its edge must be at least 50 mm above the wall's bottom
      {stale_line}

      """
    expect run_command("tank.json --out {folder}") == CommandResult { exit_code: 1, stderr }
    expect saved_files(folder) == earlier
  })
}

// This is README.md's example, in which a ring of one plate has no room for the allowance.
test "longer stock can get an allowance refused, and leaving it out is a cure" with scenarios {
  vat = TankFile {
    inside_diameter: 1900,
    stock: [(1500, 3000), (1500, 4000)],
    rules: `{"trim_allowance": 50}`,
    cutting: each<Text?>(none, `{"offcuts": [{"width": 1500, "length": 6500}]}`),
  }

  with_tank(TankFile { ..vat, stock: [(1500, 3000), (1500, 4000), (1500, 6000)] }, () => {
    stderr = """
      tank-shell: the trim_allowance of 50 mm doesn't fit the stock
        R1-P1: it would be cut 6025 mm long, but stock that's wide enough is up to 6000 mm long, which leaves room for an allowance of 25
      {stale_line}

      """
    expect run_command("tank.json --out out") == CommandResult { exit_code: 1, stderr }

    write_tank("tank.json", vat)
    expect run_command("tank.json --out out").exit_code == 0
  })
}
