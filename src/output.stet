// Saves a shell's drawings in a folder, with any cutting plan's drawings and leftovers.
import io
import json
import ./overlap { Overlaps }
import ./plan { Plan, sheet_label }
import ./plate_drawing
import ./plates { Shell }
import ./sheet_drawing
import ./wall_drawing

const wall_file = "wall.svg"
const leftovers_file = "leftovers.json"

// Whether this program names a drawing so: wall.svg, or one such as plate-R2-P1.svg or
// sheet-S3.svg. leftovers.json comes and goes with the drawings, so it counts as one.
fn is_drawing(name: Str) -> Bool {
  if name == wall_file or name == leftovers_file { return true }
  stem = name.strip_suffix(".svg") else return false
  if stem.strip_prefix("sheet-S") is some(digits) { return digits.parse_digits(10) is not none }
  rest = stem.strip_prefix("plate-R") else return false
  (ring, some(plate)) = rest.cut_text("-P") else return false
  ring.parse_digits(10) is not none and plate.parse_digits(10) is not none
}

// A plate cut from an earlier layout's drawing would be scrap, so all the old drawings go before
// any new one is saved. wall.svg goes first and comes last, so it's only there while the set is
// whole.
pub fn save_drawings(path: Path, shell: Shell, planned: Plan?, overlaps: Overlaps) {
  claim before io.Folder.remove(_, name, _) { is_drawing(name) }

  // Nothing is saved until the folder has been locked and cleared, and nothing is removed after.
  claim before io.Folder.save(_, _, _, _, _) {
    io.Folder.lock returned _ and any io.Folder.list_names(_, subfolder) returned names {
      subfolder == "" and every name in names {
        if is_drawing(name) { io.Folder.remove(_, name, _) returned _ }
      }
    }
  }

  claim before io.Folder.remove(_, _, _) { not io.Folder.save called }
  claim if succeeds {
    io.Folder.save never failed and io.Folder.save(_, wall_file, _, _, _) returned _
  }

  folder = io.Folder.open_or_create(path)
  _lock = folder.lock()
  folder.remove(wall_file)
  old_names = folder.list_names()
  for at, name in old_names {
    invariant every done in old_names[..at] {
      if is_drawing(done) { io.Folder.remove(_, done, _) returned _ }
    }

    if is_drawing(name) { folder.remove(name) }
  }

  wall = shell.layout.wall
  sheets = planned.map(chosen => chosen.sheet_of_each_plate())
  for at, plate in shell.plates {
    sheet = sheets.map(all => all[at])
    folder.save("plate-{plate.label()}.svg", plate_drawing.svg(wall, plate, overlaps, sheet))
  }

  if planned is some(chosen) {
    for at in 0..chosen.sheets.size {
      folder.save("sheet-{sheet_label(at)}.svg", sheet_drawing.svg(wall, chosen, at))
    }

    folder.save(leftovers_file, "{json.pretty(json.encode(chosen.leftovers()))}\n")
  }

  folder.save(wall_file, wall_drawing.svg(shell))
}

test "only the program's own names count as drawings" {
  expect is_drawing(each("wall.svg", "plate-R1-P1.svg", "plate-R12-P30.svg"))
  expect not is_drawing(each("roof.svg", "plate-R1-P1-old.svg", "plate-R-P.svg", "plate-R1-P1.dxf"))
  expect is_drawing("leftovers.json")
  expect not is_drawing(each("old-leftovers.json", "leftovers.json.bak", "leftovers.svg"))
}

test "a name that differs from a drawing's in any part is someone else's file" {
  (start, middle, end) =
    (each("plate-R", "my-plate-R", "plate-"), each("-P", "-", "P"), each(".svg", ".svg.bak", ""))
  (ring, plate) = (each("7", "120", "", "x", "7a", "+7"), each("7", "120", "", "x", "7a", "+7"))
  expect is_drawing("{start}{ring}{middle}{plate}{end}")
    == (start == "plate-R"
      and middle == "-P"
      and end == ".svg"
      and ring is "7" | "120"
      and plate is "7" | "120")
}

test "a name that differs from a sheet's in any part is someone else's file" {
  (start, end) = (each("sheet-S", "my-sheet-S", "sheet-"), each(".svg", ".svg.bak", "-P1.svg", ""))
  digits = each("7", "120", "", "x", "7a", "+7")
  expect is_drawing("{start}{digits}{end}")
    == (start == "sheet-S" and end == ".svg" and digits is "7" | "120")
}
