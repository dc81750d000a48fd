// The sheets that a cutting plan takes, and what the drawings say of them.
import server/scenarios { read_file, run_command }
import ./machine { expect_listing, with_tank }
import ./tank_file { TankFile, small_tank_with_rack }

test "two plates share a sheet if the kerf just fits between them" with scenarios {
  vat = TankFile { height: 3000, cutting: `{"kerf": 2}` }
  expect_listing(vat, """
    Vat: 4499 mm around, 3000 mm high, 4 plates in 2 rings

    Plate  Length  Height  Bottom  Left seam  Sheet  Openings
    R1-P1    1499    1500       0          0  S1
    R1-P2    3000    1500       0       1499  S2
    R2-P1    1499    1500    1500       2249  S1
    R2-P2    3000    1500    1500       3748  S3

    Sheet  From   Size         Plates
    S1     stock  1500 x 3000  R1-P1, R2-P1
    S2     stock  1500 x 3000  R1-P2
    S3     stock  1500 x 3000  R2-P2

    Stock: 3 of 1500 x 3000
    Steel: 13.50 m2 new, 0.00 m2 of offcuts, 13.50 m2 in the wall

    """)
}

test "a kerf that's one wider keeps them apart" with scenarios {
  vat = TankFile { height: 3000, cutting: `{"kerf": 3}` }
  expect_listing(vat, """
    Vat: 4499 mm around, 3000 mm high, 4 plates in 2 rings

    Plate  Length  Height  Bottom  Left seam  Sheet  Openings
    R1-P1    1499    1500       0          0  S1
    R1-P2    3000    1500       0       1499  S2
    R2-P1    1499    1500    1500       2249  S3
    R2-P2    3000    1500    1500       3748  S4

    Sheet  From   Size         Plates
    S1     stock  1500 x 3000  R1-P1
    S2     stock  1500 x 3000  R1-P2
    S3     stock  1500 x 3000  R2-P1
    S4     stock  1500 x 3000  R2-P2

    Stock: 4 of 1500 x 3000
    Steel: 18.00 m2 new, 0.00 m2 of offcuts, 13.50 m2 in the wall

    """)
}

test "a sheet's pieces are cut again, in the other direction" with scenarios {
  vat = TankFile {
    inside_diameter: 1200,
    height: 2100,
    stock: [(1500, 3000), (1000, 2000)],
    cutting: `{}`,
  }

  expect_listing(vat, """
    Vat: 3776 mm around, 2100 mm high, 4 plates in 2 rings

    Plate  Length  Height  Bottom  Left seam  Sheet  Openings
    R1-P1     776    1500       0          0  S1
    R1-P2    3000    1500       0        776  S2
    R2-P1    1776     600    1500       1416  S1
    R2-P2    2000     600    1500       3192  S1

    Sheet  From   Size         Plates
    S1     stock  1500 x 3000  R1-P1, R2-P1, R2-P2
    S2     stock  1500 x 3000  R1-P2

    Stock: 2 of 1500 x 3000
    Steel: 9.00 m2 new, 0.00 m2 of offcuts, 7.93 m2 in the wall

    """)
}

test "a larger sheet is taken if that saves steel in all" with scenarios {
  vat = TankFile {
    inside_diameter: 1100,
    height: 3300,
    stock: [(1500, 3000), (1250, 2500)],
    cutting: `{"kerf": 2}`,
  }

  expect_listing(vat, """
    Vat: 3462 mm around, 3300 mm high, 6 plates in 3 rings

    Plate  Length  Height  Bottom  Left seam  Sheet  Openings
    R1-P1     962    1250       0          0  S1
    R1-P2    2500    1250       0        962  S2
    R2-P1     962    1250    1250       1731  S1
    R2-P2    2500    1250    1250       2693  S3
    R3-P1     962     800    2500          0  S1
    R3-P2    2500     800    2500        962  S4

    Sheet  From   Size         Plates
    S1     stock  1500 x 3000  R1-P1, R2-P1, R3-P1
    S2     stock  1250 x 2500  R1-P2
    S3     stock  1250 x 2500  R2-P2
    S4     stock  1250 x 2500  R3-P2

    Stock: 1 of 1500 x 3000, 3 of 1250 x 2500
    Steel: 13.88 m2 new, 0.00 m2 of offcuts, 11.42 m2 in the wall

    """)
}

test "a plate's drawing names its sheet, in place of its stock" with scenarios {
  with_tank(small_tank_with_rack, () => {
    expect run_command("tank.json --out out").exit_code == 0
    (label, note) = each(
      ("R2-P1", ">Cut 1148 × 900 × 2 from sheet S1, 900 wide and 2700 long. "),
      ("R2-P2", ">Cut 2000 × 900 × 2 from sheet S3, 1000 wide and 2000 long. "),
    )

    expect read_file("out/plate-{label}.svg") is some(drawing) and drawing.contains(note)
  })
}

test "a plate that's a whole sheet still has its door to cut" with scenarios {
  door = `{"name": "Door", "angle": 0, "height": 700, "shape": {"rectangle": [530, 410]}}`
  with_tank(TankFile { openings: [door], cutting: `{}` }, () => {
    expect run_command("tank.json --out out").exit_code == 0
    drawing = read_file("out/sheet-S2.svg") else panic("it was saved")
    expect not drawing.contains("nothing to cut")
    expect drawing.contains("own drawing: R1-P2<")
    expect read_file("out/sheet-S1.svg") is some(other) and not other.contains("holes")
  })
}
