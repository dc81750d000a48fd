// The list that's printed for a plain tank.
import server/scenarios { CommandResult, run_command }
import ./machine { expect_wall_and_plates, with_tank }
import ./tank_file { TankFile, small_tank }

const small_listing = """
  Vat: 3148 mm around, 1800 mm high, 4 plates in 2 rings

  Plate  Length  Height  Bottom  Left seam  Stock        Openings
  R1-P1    1148     900       0          0  1000 x 2000
  R1-P2    2000     900       0       1148  1000 x 2000
  R2-P1    1148     900     900        574  1000 x 2000
  R2-P2    2000     900     900       1722  1000 x 2000  Valve

  Stock: 4 of 1000 x 2000

  """

test "prints the cutting list" with scenarios {
  with_tank(small_tank, () => {
    expect run_command("tank.json --out out") == CommandResult { stdout: small_listing }
  })
}

// This is README.md's example.
test "a tank with an opening of each shape is listed and drawn" with scenarios {
  vat = TankFile {
    inside_diameter: 2000,
    thickness: 2.5,
    height: 2900,
    stock: [(1500, 3000), (1000, 2000)],
    rules: `{"opening_clearance": 50, "seam_stagger": 300, "min_plate_length": 300, "min_ring_height": 300, "trim_allowance": 0}`,
    openings: [
      `{"name": "Valve", "angle": 22.5, "height": 200, "shape": {"round": 60.3}}`,
      `{"name": "Door", "angle": 0, "height": 700, "shape": {"rectangle": [530, 410]}}`,
      `{"name": "Hatch", "angle": 180, "height": 1100, "shape": {"oval": [440, 310]}}`,
    ],
  }

  stdout = """
    Vat: 6291 mm around, 2900 mm high, 6 plates in 2 rings

    Plate  Length  Height  Bottom  Left seam  Stock        Openings
    R1-P1     300    1500       0       1572  1500 x 3000
    R1-P2    2991    1500       0       1872  1500 x 3000  Hatch
    R1-P3    3000    1500       0       4863  1500 x 3000  Valve, Door
    R2-P1    2991    1400    1500        299  1500 x 3000
    R2-P2    3000    1400    1500       3290  1500 x 3000
    R2-P3     300    1400    1500       6290  1500 x 3000

    Stock: 6 of 1500 x 3000

    """
  with_tank(vat, () => {
    expect run_command("tank.json -o out") == CommandResult { stdout }
    expect_wall_and_plates(rings: 2, plates_per_ring: 3)
  })
}

test "a tank needs no name, and openings may be just clear of its edges" with scenarios {
  vat = TankFile {
    name: none,
    openings: [
      `{"name": "Drain", "angle": 360, "height": 80, "shape": {"round": 60}}`,
      `{"name": "Vent", "angle": 0, "height": 1420, "shape": {"round": 60}}`,
    ],
  }

  stdout = """
    Tank: 4499 mm around, 1500 mm high, 2 plates in 1 ring

    Plate  Length  Height  Bottom  Left seam  Stock        Openings
    R1-P1    1499    1500       0       1499  1500 x 3000
    R1-P2    3000    1500       0       2998  1500 x 3000  Drain, Vent

    Stock: 2 of 1500 x 3000

    """
  with_tank(vat, () => {
    expect run_command("tank.json --out out") == CommandResult { stdout }
    expect_wall_and_plates(rings: 1, plates_per_ring: 2)
  })
}
