// Tanks with a trim allowance that fits. Those where it doesn't are in refusals.tests.
import server/scenarios { CommandResult, read_file, run_command }
import ./machine { expect_listing, expect_wall_and_plates, with_tank }
import ./tank_file { TankFile }

fn vat_with_openings(take rules: Text) -> TankFile {
  openings: List<Text> = [
    `{"name": "Door", "angle": 0, "height": 700, "shape": {"rectangle": [530, 410]}}`,
    `{"name": "Valve", "angle": 180, "height": 200, "shape": {"round": 60.3}}`,
    `{"name": "Level", "angle": 90, "height": 2700, "shape": {"round": 33.7}}`,
  ]
  TankFile { height: 3000, rules, openings }
}

test "each ring's shortest plate is cut longer by the allowance" with scenarios {
  expect_listing(vat_with_openings(`{"trim_allowance": 20}`), """
    Vat: 4499 mm around, 3000 mm high, 4 plates in 2 rings

    Plate  Length  Cut length  Height  Bottom  Left seam  Stock        Openings
    R1-P1    1499        1519    1500       0       1499  1500 x 3000  Valve
    R1-P2    3000        3000    1500       0       2998  1500 x 3000  Door
    R2-P1    1499        1519    1500    1500       2248  1500 x 3000
    R2-P2    3000        3000    1500    1500       3747  1500 x 3000  Level

    Stock: 4 of 1500 x 3000

    """)
}

test "with an allowance of 0, the list has no cut lengths" with scenarios {
  expect_listing(vat_with_openings(each(`{"trim_allowance": 0}`, `{}`)), """
    Vat: 4499 mm around, 3000 mm high, 4 plates in 2 rings

    Plate  Length  Height  Bottom  Left seam  Stock        Openings
    R1-P1    1499    1500       0       1499  1500 x 3000  Valve
    R1-P2    3000    1500       0       2998  1500 x 3000  Door
    R2-P1    1499    1500    1500       2248  1500 x 3000
    R2-P2    3000    1500    1500       3747  1500 x 3000  Level

    Stock: 4 of 1500 x 3000

    """)
}

test "of two plates that tie, the second closes the ring" with scenarios {
  rules = `{"min_plate_length": 1610, "trim_allowance": 15}`
  expect_listing(TankFile { inside_diameter: 1023, rules }, """
    Vat: 3220 mm around, 1500 mm high, 2 plates in 1 ring

    Plate  Length  Cut length  Height  Bottom  Left seam  Stock        Openings
    R1-P1    1610        1610    1500       0          0  1500 x 3000
    R1-P2    1610        1625    1500       0       1610  1500 x 3000

    Stock: 2 of 1500 x 3000

    """)
}

test "a ring's only plate is its closing plate" with scenarios {
  vat = TankFile { inside_diameter: 800, height: 3000, rules: `{"trim_allowance": 200}` }
  expect_listing(vat, """
    Vat: 2520 mm around, 3000 mm high, 2 plates in 2 rings

    Plate  Length  Cut length  Height  Bottom  Left seam  Stock        Openings
    R1-P1    2520        2720    1500       0          0  1500 x 3000
    R2-P1    2520        2720    1500    1500       1260  1500 x 3000

    Stock: 2 of 1500 x 3000

    """)
}

test "an allowance can move a closing plate to larger stock" with scenarios {
  vat = TankFile { stock: [(1500, 3000), (1500, 1500)], rules: `{"trim_allowance": 2}` }
  stdout = """
    Vat: 4499 mm around, 1500 mm high, 2 plates in 1 ring

    Plate  Length  Cut length  Height  Bottom  Left seam  Stock        Openings
    R1-P1    1499        1501    1500       0          0  1500 x 3000
    R1-P2    3000        3000    1500       0       1499  1500 x 3000

    Stock: 2 of 1500 x 3000

    """
  with_tank(vat, () => {
    expect run_command("tank.json --out out") == CommandResult { stdout }
    expect_wall_and_plates(rings: 1, plates_per_ring: 2)
  })
}

test "a closing plate may be cut just as long as the stock" with scenarios {
  vat = TankFile { inside_diameter: 1900, rules: `{"trim_allowance": 25}` }
  stdout = """
    Vat: 5975 mm around, 1500 mm high, 2 plates in 1 ring

    Plate  Length  Cut length  Height  Bottom  Left seam  Stock        Openings
    R1-P1    2975        3000    1500       0          0  1500 x 3000
    R1-P2    3000        3000    1500       0       2975  1500 x 3000

    Stock: 2 of 1500 x 3000

    """
  with_tank(vat, () => {
    expect run_command("tank.json --out out") == CommandResult { stdout }
    expect_wall_and_plates(rings: 1, plates_per_ring: 2)
  })
}

test "an allowance of 1 keeps two plates from sharing a sheet" with scenarios {
  vat = TankFile { height: 3000, rules: `{"trim_allowance": 1}`, cutting: `{"kerf": 2}` }
  expect_listing(vat, """
    Vat: 4499 mm around, 3000 mm high, 4 plates in 2 rings

    Plate  Length  Cut length  Height  Bottom  Left seam  Sheet  Openings
    R1-P1    1499        1500    1500       0          0  S1
    R1-P2    3000        3000    1500       0       1499  S2
    R2-P1    1499        1500    1500    1500       2249  S3
    R2-P2    3000        3000    1500    1500       3748  S4

    Sheet  From   Size         Plates
    S1     stock  1500 x 3000  R1-P1
    S2     stock  1500 x 3000  R1-P2
    S3     stock  1500 x 3000  R2-P1
    S4     stock  1500 x 3000  R2-P2

    Stock: 4 of 1500 x 3000
    Steel: 18.00 m2 new, 0.00 m2 of offcuts, 13.50 m2 in the wall

    """)
}

test "an offcut has to hold the cut length, and the sheet's drawing gives it" with scenarios {
  cutting = """
    \{"kerf": 2, "offcuts": [\{"width": 1500, "length": 1518},
      \{"width": 1500, "length": 1519}, \{"width": 1500, "length": 1600}]}
    """
  stdout = """
    Vat: 4499 mm around, 1500 mm high, 2 plates in 1 ring

    Plate  Length  Cut length  Height  Bottom  Left seam  Sheet  Openings
    R1-P1    1499        1519    1500       0          0  S1
    R1-P2    3000        3000    1500       0       1499  S2

    Sheet  From    Size         Plates
    S1     offcut  1500 x 1519  R1-P1
    S2     stock   1500 x 3000  R1-P2

    Stock: 1 of 1500 x 3000
    Steel: 4.50 m2 new, 2.28 m2 of offcuts, 6.75 m2 in the wall

    """
  with_tank(TankFile { rules: `{"trim_allowance": 20}`, cutting }, () => {
    expect run_command("tank.json --out drawings") == CommandResult { stdout }
    drawing = read_file("drawings/sheet-S1.svg") else panic("it was saved")
    expect drawing.contains("id='R1-P1' x='0' y='0' width='1519' height='1500'")
    expect drawing.contains(">R1-P1 · 1519 × 1500<")
  })
}
