// Runs the real main on a simulated machine, for the other tests in this folder.
import server/scenarios { CommandResult, read_file, run_command, write_file }
import ../main
import ./tank_file { TankFile }

pub fn with_tank(vat: TankFile, scene: fn()) {
  scenarios.run(main.main, autostart: false, files: [("tank.json", vat.json())], scene)
}

pub fn write_tank(path: Str, vat: TankFile) { write_file(path, vat.json()) }

pub fn expect_listing(vat: TankFile, stdout: Str) {
  with_tank(vat, () => {
    expect run_command("tank.json --out drawings") == CommandResult { stdout }
  })
}

const plate_labels: List<Text> = ["R1-P1", "R1-P2", "R2-P1", "R2-P2"]

// Returns each of the folder's files that any of these tests' runs could save.
pub fn saved_files(folder: Str) -> List<Text?> {
  drawings =
    plate_labels.map(label => "plate-{label}.svg") + List.filled_by(4, at => "sheet-S{at + 1}.svg")
  (drawings + ["leftovers.json", "wall.svg"]).map(name => read_file("{folder}/{name}"))
}

// Returns the first letter of the tank that each plate's drawing is for, and then the wall's, or a
// dash where there's no drawing.
pub fn saved_drawings() -> Text {
  names = plate_labels.map(label => "plate-{label}") + ["wall"]
  names
    .map(name => {
      drawing = read_file("out/{name}.svg") else return "-"
      expect drawing.ends_with("</svg>\n")
      if drawing.contains("· Vat") { "V" } else { "T" }
    })
    .join("")
}

pub fn expect_wall_and_plates(rings: Int, plates_per_ring: Int) {
  expect read_file("out/wall.svg") is not none
  for ring in 1..=rings {
    for plate in 1..=plates_per_ring {
      expect read_file("out/plate-R{ring}-P{plate}.svg") is not none
    }
  }
}
