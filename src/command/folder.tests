// What a run leaves in the output folder, even beside another run or on a disk that fails.
import server/scenarios { read_file, run_command, write_file }
import ./machine { saved_drawings, saved_files, with_tank, write_tank }
import ./tank_file { TankFile, huge_valve, small_tank, small_tank_with_rack }

// Another tank, which has only the first two of those plates.
fn save_low_tank() {
  valve = `{"name": "Valve", "angle": 0, "height": 400, "shape": {"round": 100}}`
  write_tank("low.json", TankFile { ..small_tank, name: "Tub", height: 900, openings: [valve] })
}

// Saves the small tank with no rack, which takes a sheet more, and with no cutting plan at all.
fn save_other_plans() {
  write_tank("no-rack.json", TankFile { ..small_tank, cutting: `{}` })
  write_tank("plain.json", small_tank)
}

test "a new layout replaces the old drawings, and leaves other files alone" with scenarios {
  with_tank(small_tank, () => {
    save_low_tank()
    expect run_command("tank.json --out out").exit_code == 0 and saved_drawings() == "VVVVV"
    write_file("out/roof.svg", "mine")
    expect run_command("low.json --out out").exit_code == 0 and saved_drawings() == "TT--T"
    expect read_file("out/roof.svg") == "mine"

    write_tank("low.json", TankFile { ..small_tank, openings: [huge_valve] })
    expect run_command("low.json --out out").exit_code == 1 and saved_drawings() == "TT--T"
  })
}

test "an earlier plan's files are removed, even by a run without cutting" with scenarios {
  with_tank(small_tank_with_rack, () => {
    save_other_plans()
    expect run_command("no-rack.json --out out").exit_code == 0
    expect saved_files("out").all(file => file is not none)

    (next, missing) = each(("tank.json", 1), ("plain.json", 5))
    expect run_command("{next} --out out") == run_command("{next} --out fresh")
    expect saved_files("out") == saved_files("fresh")
    expect saved_files("out").count(file => file is none) == missing
  })
}

test "a folder that can't be made exits with 3, and prints no list" with scenarios {
  vat = each(small_tank, TankFile {})
  with_tank(vat, () => {
    result = run_command("tank.json --out tank.json")
    expect result.exit_code == 3 and result.stdout == ""
    expect result.stderr.starts_with("tank-shell: the drawings weren't saved")
    expect read_file("tank.json") == vat.json()
  })
}

test "two runs at once leave one whole set of drawings" with scenarios {
  with_tank(small_tank, () => {
    save_low_tank()
    scenarios.check_concurrent("tank.json --out out", "low.json --out out")
  })
}

test "two runs at once leave one whole plan" with scenarios {
  with_tank(small_tank_with_rack, () => {
    save_other_plans()
    scenarios.check_concurrent("tank.json --out out", "{each("no-rack", "plain")}.json --out out")
  })
}

test "whatever fails, two layouts are never mixed, and wall.svg means a whole set" with scenarios {
  with_tank(small_tank, () => {
    save_low_tank()
    expect run_command("tank.json --out out").exit_code == 0
    simulate(() => { _ = run_command("low.json --out out") })
    saved = saved_drawings()
    expect not (saved.contains("V") and saved.contains("T"))
    expect saved.ends_with("-") or saved == "VVVVV" or saved == "TT--T"
  })
}

test "whatever fails, two plans are never mixed, and wall.svg means a whole set" with scenarios {
  with_tank(small_tank_with_rack, () => {
    save_other_plans()
    expect run_command("tank.json --out fresh").exit_code == 0
    expect run_command("no-rack.json --out out").exit_code == 0
    whole_sets = [saved_files("out"), saved_files("fresh")]
    simulate(() => { _ = run_command("tank.json --out out") })

    saved = saved_files("out")
    expect whole_sets.any(whole => saved.all(file => file is none or whole.has(file)))
    expect read_file("out/wall.svg") is none or whole_sets.has(saved)
  })
}
