// Which offcuts are used, and what's left on the rack for the next tank.
import json
import server/scenarios { CommandResult, read_file, run_command }
import ../tank
import ./machine { expect_listing, expect_wall_and_plates, with_tank, write_tank }
import ./tank_file { TankFile, small_tank, small_tank_with_rack }

test "offcuts are used, the smallest that will do, and never turned" with scenarios {
  vat = TankFile {
    name: "Fermentatore 190 hl",
    inside_diameter: 2400,
    thickness: 3.0,
    height: 4250,
    stock: [(1000, 2000), (1250, 2500), (1500, 3000)],
    rules: `{"opening_clearance": 75, "seam_stagger": 400}`,
    openings: [
      `{"name": "Portella", "angle": 0, "height": 450, "shape": {"rectangle": [530, 410]}}`,
      `{"name": "Scarico totale", "angle": 30, "height": 120, "shape": {"round": 76.1}}`,
      `{"name": "Scarico parziale", "angle": 330, "height": 520, "shape": {"round": 60.3}}`,
      `{"name": "Passo d'uomo", "angle": 140, "height": 900, "shape": {"oval": [440, 310]}}`,
      `{"name": "Assaggiavino", "angle": 20, "height": 1500, "shape": {"round": 21.3}}`,
      `{"name": "Termometro", "angle": 340, "height": 1650, "shape": {"round": 26.9}}`,
      `{"name": "Rimontaggio", "angle": 200, "height": 2900, "shape": {"round": 88.9}}`,
      `{"name": "Livello", "angle": 285, "height": 4050, "shape": {"round": 33.7}}`,
    ],
    cutting: """
      \{"kerf": 2, "offcuts": [
        \{"width": 1549, "length": 1470},
        \{"width": 1500, "length": 2900},
        \{"width": 1500, "length": 1600},
        \{"width": 1366, "length": 1549},
        \{"width": 1420, "length": 2000}]}
      """,
  }

  expect_listing(vat, """
    Fermentatore 190 hl: 7549 mm around, 4250 mm high, 9 plates in 3 rings

    Plate  Length  Height  Bottom  Left seam  Sheet  Openings
    R1-P1    3000    1414       0       1089  S1     Passo d'uomo
    R1-P2    1549    1414       0       4089  S2
    R1-P3    3000    1414       0       5638  S3     Portella, Scarico totale, Scarico parziale
    R2-P1    3000    1366    1414       1863  S4
    R2-P2    1549    1366    1414       4863  S5
    R2-P3    3000    1366    1414       6412  S6     Assaggiavino, Termometro
    R3-P1    3000    1470    2780       2573  S7     Rimontaggio
    R3-P2    1549    1470    2780       5573  S8     Livello
    R3-P3    3000    1470    2780       7122  S9

    Sheet  From    Size         Plates
    S1     stock   1500 x 3000  R1-P1
    S2     offcut  1420 x 2000  R1-P2
    S3     stock   1500 x 3000  R1-P3
    S4     stock   1500 x 3000  R2-P1
    S5     offcut  1366 x 1549  R2-P2
    S6     stock   1500 x 3000  R2-P3
    S7     stock   1500 x 3000  R3-P1
    S8     offcut  1500 x 1600  R3-P2
    S9     stock   1500 x 3000  R3-P3

    Stock: 6 of 1500 x 3000
    Steel: 27.00 m2 new, 7.36 m2 of offcuts, 32.08 m2 in the wall

    """)
}

test "a tank may need no new stock at all" with scenarios {
  vat = TankFile {
    inside_diameter: 1200,
    height: 1000,
    stock: [(1500, 3000), (1000, 2000)],
    openings: [`{"name": "Door", "angle": 0, "height": 500, "shape": {"rectangle": [530, 410]}}`],
    cutting: """
      \{"kerf": 2, "offcuts": [
        \{"width": 1000, "length": 1776},
        \{"width": 2000, "length": 6000}]}
      """,
  }

  expect_listing(vat, """
    Vat: 3776 mm around, 1000 mm high, 2 plates in 1 ring

    Plate  Length  Height  Bottom  Left seam  Sheet  Openings
    R1-P1    1776    1000       0        944  S1
    R1-P2    2000    1000       0       2720  S1     Door

    Sheet  From    Size         Plates
    S1     offcut  2000 x 6000  R1-P1, R1-P2

    Stock: none
    Steel: 0.00 m2 new, 12.00 m2 of offcuts, 3.78 m2 in the wall

    """)
}

test "the leftovers can be pasted in as the next tank's offcuts" with scenarios {
  with_tank(small_tank_with_rack, () => {
    expect run_command("tank.json --out out").exit_code == 0
    leftovers = read_file("out/leftovers.json") else panic("it was saved")
    expect leftovers.words().list().join("")
      == `[{"width":100,"length":200,"thickness":2.00},{"width":900,"length":400,"thickness":2.00}]`

    cutting = "\{\"offcuts\": {leftovers}}"
    write_tank("next.json", TankFile { ..small_tank, cutting })
    expect run_command("next.json --out out").exit_code == 0
    expect read_file("out/leftovers.json") is some(next) and next.count(`"width"`) == 4
  })
}

// A bare tank that's 4 thick, and needs plates of 1411 and 3000.
fn thick_vat(take cutting: Text) -> TankFile {
  TankFile { inside_diameter: 1400, thickness: 4.0, cutting }
}

const thick_vat_from_stock = """
  Vat: 4411 mm around, 1500 mm high, 2 plates in 1 ring

  Plate  Length  Height  Bottom  Left seam  Sheet  Openings
  R1-P1    1411    1500       0          0  S1
  R1-P2    3000    1500       0       1411  S2

  Sheet  From   Size         Plates
  S1     stock  1500 x 3000  R1-P1
  S2     stock  1500 x 3000  R1-P2

  Stock: 2 of 1500 x 3000
  Steel: 9.00 m2 new, 0.00 m2 of offcuts, 6.62 m2 in the wall

  """

test "a thin tank's leftovers don't go into a thick wall" with scenarios {
  with_tank(TankFile { cutting: `{}` }, () => {
    expect run_command("tank.json --out out").exit_code == 0
    leftovers = read_file("out/leftovers.json") else panic("it was saved")
    write_tank("next.json", thick_vat("\{\"offcuts\": {leftovers}}"))
    expect run_command("next.json --out out") == CommandResult { stdout: thick_vat_from_stock }
  })
}

test "an offcut of another thickness isn't used" with scenarios {
  rack = `{"offcuts": [{"width": 1500, "length": 1501, "thickness": 2}]}`
  expect_listing(thick_vat(rack), thick_vat_from_stock)
}

test "only offcuts of the tank's thickness are used, and the others stay in order" with scenarios {
  cutting = """
    \{"kerf": 2, "offcuts": [
      \{"width": 1500, "length": 1411, "thickness": 2},
      \{"width": 1500, "length": 1450, "thickness": 3.99},
      \{"width": 1500, "length": 3000, "thickness": 4.5},
      \{"width": 1500, "length": 1600, "thickness": 4.0},
      \{"width": 1500, "length": 1600, "thickness": 5},
      \{"width": 1500, "length": 3100}]}
    """
  stdout = """
    Vat: 4411 mm around, 1500 mm high, 2 plates in 1 ring

    Plate  Length  Height  Bottom  Left seam  Sheet  Openings
    R1-P1    1411    1500       0          0  S1
    R1-P2    3000    1500       0       1411  S2

    Sheet  From    Size         Plates
    S1     offcut  1500 x 1600  R1-P1
    S2     offcut  1500 x 3100  R1-P2

    Stock: none
    Steel: 0.00 m2 new, 7.05 m2 of offcuts, 6.62 m2 in the wall

    """
  with_tank(thick_vat(cutting), () => {
    expect run_command("tank.json --out out") == CommandResult { stdout }
    leftovers = read_file("out/leftovers.json") else panic("it was saved")
    expect json.decode_strict<List<tank.Offcut>>(leftovers) == [
      tank.Offcut { width: 1500, length: 1411, thickness: 2 },
      tank.Offcut { width: 1500, length: 1450, thickness: 3.99 },
      tank.Offcut { width: 1500, length: 3000, thickness: 4.5 },
      tank.Offcut { width: 1500, length: 1600, thickness: 5 },
    ]
  })
}

test "a plan of over twelve plates leaves other steel on the rack too" with scenarios {
  vat = TankFile {
    inside_diameter: 1080,
    height: 10500,
    rules: `{"trim_allowance": 20}`,
    cutting: `{"kerf": 2, "offcuts": [{"width": 1500, "length": 3000, "thickness": 3}]}`,
  }

  stdout = """
    Vat: 3399 mm around, 10500 mm high, 14 plates in 7 rings

    Plate  Length  Cut length  Height  Bottom  Left seam  Sheet  Openings
    R1-P1     399         419    1500       0          0  S1
    R1-P2    3000        3000    1500       0        399  S2
    R2-P1     399         419    1500    1500       1699  S1
    R2-P2    3000        3000    1500    1500       2098  S3
    R3-P1     399         419    1500    3000          0  S1
    R3-P2    3000        3000    1500    3000        399  S4
    R4-P1     399         419    1500    4500       1699  S1
    R4-P2    3000        3000    1500    4500       2098  S5
    R5-P1     399         419    1500    6000          0  S1
    R5-P2    3000        3000    1500    6000        399  S6
    R6-P1     399         419    1500    7500       1699  S1
    R6-P2    3000        3000    1500    7500       2098  S7
    R7-P1     399         419    1500    9000          0  S1
    R7-P2    3000        3000    1500    9000        399  S8

    Sheet  From   Size         Plates
    S1     stock  1500 x 3000  R1-P1, R2-P1, R3-P1, R4-P1, R5-P1, R6-P1, R7-P1
    S2     stock  1500 x 3000  R1-P2
    S3     stock  1500 x 3000  R2-P2
    S4     stock  1500 x 3000  R3-P2
    S5     stock  1500 x 3000  R4-P2
    S6     stock  1500 x 3000  R5-P2
    S7     stock  1500 x 3000  R6-P2
    S8     stock  1500 x 3000  R7-P2

    Stock: 8 of 1500 x 3000
    Steel: 36.00 m2 new, 0.00 m2 of offcuts, 35.69 m2 in the wall

    """
  with_tank(vat, () => {
    expect run_command("tank.json --out out") == CommandResult { stdout }
    expect_wall_and_plates(rings: 7, plates_per_ring: 2)
    for number in 1..=8 { expect read_file("out/sheet-S{number}.svg") is not none }
    leftovers = read_file("out/leftovers.json") else panic("it was saved")
    expect json.decode_strict<List<tank.Offcut>>(leftovers)
      == [tank.Offcut { width: 1500, length: 3000, thickness: 3 }]
  })
}
