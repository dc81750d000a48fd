// tank-shell TANK --out FOLDER
// The tests that run this whole command are in command/.
import cli
import io
import ./cutting_list
import ./obstructions
import ./output
import ./overlap
import ./planner
import ./plates
import ./search
import ./tank
import ./wall

// No other code can save or remove a file.
claim never uses files except [io.read, output.save_drawings]

// Lays out the plates of a cylindrical tank's wall.
data Options {
  tank: cli.File,  // the tank's description, in JSON
  out: cli.File,   // where to save the drawings, in place of any earlier ones
}

Options is cli.Cli { tank as "TANK", out as "-o --out FOLDER" }

// A tank can't be built if no layout is found, or if its layout has no room for the trim allowance.
table Exit     | code: u8 {
  cannot_build | 1
  bad_input    | 2
  output_lost  | 3
}

const stale_notice =
  "tank-shell: nothing was saved, so any drawings in the output folder are from an earlier run"

data Failure { exit: Exit, message: Text }

fn read_tank(path: Path) -> tank.Tank {
  source = io.read(path) catch e { fail Failure { exit: :bad_input, message: "{e}" } }
  tank.read(source) catch e { fail Failure { exit: :bad_input, message: e.message } }
}

fn run(options: Options) {
  described = read_tank(options.tank.path())
  flat = wall.unroll(described)
  overlaps = overlap.find_all(flat)
  for pair in overlaps.pairs { io.print_error("tank-shell: warning: {pair.text()}") }

  approved = search.find_layout(flat) else {
    lines = obstructions.find(flat).map(obstruction => "\n  {obstruction.text(flat)}")
    fail Failure { exit: :cannot_build, message: "no layout was found{lines.join("")}" }
  }

  shell = plates.shell_for(approved) catch no_room {
    fail Failure { exit: :cannot_build, message: no_room.text(flat) }
  }

  planned = described.cutting.map(cutting => planner.plan_for(shell, cutting))
  output.save_drawings(options.out.path(), shell, planned, overlaps) catch e {
    fail Failure { exit: :output_lost, message: "the drawings weren't saved: {e}" }
  }

  io.write_stdout(cutting_list.text(shell, planned, overlaps)) catch e {
    fail Failure { exit: :output_lost, message: "{e}" }
  }
}

fn main() -> u8 {
  // Whatever the reason for a refusal, its last words are these, and they're true.
  claim if result == 1 {
    last io.print_error(line) returned _ and line == stale_notice
  }

  claim if result == 1 { output.save_drawings never called }

  options = cli.read<Options>("tank-shell") catch e { return cli.report(e) }
  run(options) catch failure {
    io.print_error("tank-shell: {failure.message}")
    if failure.exit is :cannot_build { io.print_error(stale_notice) }
    return failure.exit.code
  }

  0
}
