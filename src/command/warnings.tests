// The warnings about openings that overlap.
import server/scenarios { CommandResult, read_file, run_command }
import ./machine { saved_drawings, with_tank }
import ./tank_file { TankFile, near_miss, small_tank }

test "overlapping openings are drawn, with a warning" with scenarios {
  tap = `{"name": "Tap", "angle": 359, "height": 1000, "shape": {"round": 20}}`
  with_tank(TankFile { ..small_tank, openings: [tap, small_tank.openings[0]] }, () => {
    result = run_command("tank.json --out out")
    expect result.exit_code == 0 and saved_drawings() == "VVVVV"
    expect result.stderr == "tank-shell: warning: \"Tap\" and \"Valve\" overlap\n"
  })
}

test "an overlap is in the list and on its plate's drawing too" with scenarios {
  door = `{"name": "Door", "angle": 0, "height": 500, "shape": {"rectangle": [530, 410]}}`
  probe = `{"name": "Probe", "angle": 0, "height": 500, "shape": {"round": 60}}`
  stdout = """
    Vat: 4499 mm around, 1500 mm high, 2 plates in 1 ring

    Plate  Length  Height  Bottom  Left seam  Stock        Openings
    R1-P1    1499    1500       0       1499  1500 x 3000
    R1-P2    3000    1500       0       2998  1500 x 3000  Door, Probe

    Stock: 2 of 1500 x 3000

    Warning: "Door" and "Probe" overlap

    """
  stderr = "tank-shell: warning: \"Door\" and \"Probe\" overlap\n"
  with_tank(TankFile { openings: [door, probe] }, () => {
    expect run_command("tank.json --out out") == CommandResult { stdout, stderr }
    drawing = read_file("out/plate-R1-P2.svg") else panic("it was saved")
    expect drawing.contains(">WARNING! Each of these openings overlaps another: “Door”, “Probe”<")
    expect read_file("out/plate-R1-P1.svg") is some(other) and not other.contains("overlap")
  })
}

test "the list ends with every pair that overlaps, in the terminal's order" with scenarios {
  openings: List<Text> = [
    `{"name": "Probe", "angle": 0, "height": 500, "shape": {"round": 60}}`,
    `{"name": "Valve", "angle": 180, "height": 200, "shape": {"round": 60}}`,
    `{"name": "Door", "angle": 0, "height": 500, "shape": {"rectangle": [530, 410]}}`,
    `{"name": "Tap", "angle": 359, "height": 510, "shape": {"round": 60}}`,
    `{"name": "Drain", "angle": 181, "height": 210, "shape": {"round": 60}}`,
  ]
  stdout = """
    Vat: 4499 mm around, 1500 mm high, 2 plates in 1 ring

    Plate  Length  Cut length  Height  Bottom  Left seam  Sheet  Openings
    R1-P1    1499        1519    1500       0       1499  S1     Valve, Drain
    R1-P2    3000        3000    1500       0       2998  S2     Probe, Door, Tap

    Sheet  From   Size         Plates
    S1     stock  1500 x 3000  R1-P1
    S2     stock  1500 x 3000  R1-P2

    Stock: 2 of 1500 x 3000
    Steel: 9.00 m2 new, 0.00 m2 of offcuts, 6.75 m2 in the wall

    Warning: "Probe" and "Door" overlap
    Warning: "Probe" and "Tap" overlap
    Warning: "Door" and "Tap" overlap
    Warning: "Valve" and "Drain" overlap

    """
  stderr = """
    tank-shell: warning: "Probe" and "Door" overlap
    tank-shell: warning: "Probe" and "Tap" overlap
    tank-shell: warning: "Door" and "Tap" overlap
    tank-shell: warning: "Valve" and "Drain" overlap

    """
  vat = TankFile { rules: `{"trim_allowance": 20}`, openings, cutting: `{"kerf": 2}` }
  with_tank(vat, () => {
    expect run_command("tank.json --out out") == CommandResult { stdout, stderr }
  })
}

test "openings with any steel between them get no warning" with scenarios {
  stdout = """
    Vat: 4499 mm around, 1500 mm high, 2 plates in 1 ring

    Plate  Length  Height  Bottom  Left seam  Sheet  Openings
    R1-P1    1499    1500       0       1499  S1
    R1-P2    3000    1500       0       2998  S2     Door, Probe

    Sheet  From   Size         Plates
    S1     stock  1500 x 3000  R1-P1
    S2     stock  1500 x 3000  R1-P2

    Stock: 2 of 1500 x 3000
    Steel: 9.00 m2 new, 0.00 m2 of offcuts, 6.75 m2 in the wall

    """
  with_tank(near_miss, () => {
    expect run_command("tank.json --out out") == CommandResult { stdout }
    expect read_file("out/plate-R1-P2.svg") is some(drawing) and not drawing.contains("overlap")
  })
}
