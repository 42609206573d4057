// cutter path OUTLINE --radius MM [--lead MM]
// cutter compare OUTLINE --radius MM
// cutter survey --radius MM [--seeds N]
// cutter outline SHAPE SEED
//
// Offsets a milling path by the cutter's radius, and compares that with an older routine in C.
import cli
import io
import system
import ./comparison { Comparison }
import ./entry { Lead }
import ./grid { Radius, steps_per_mm }
import ./made_up { Shape }
import ./plan { Plan }
import ./survey
import ./workpiece { Workpiece }

// Works out the path of a round cutter around a part. An OUTLINE is a file, or - for standard
// input, with a line of "x y" in millimeters for each corner. A line with just "hole" begins
// the corners of a hole.
data Options { command: Command }

type Command =
  | path(outline: cli.FileOrDash, Milling)  // print the path, or say which features are too narrow
  | compare(outline: cli.FileOrDash, Cutter)  // measure both paths, and list the old one's faults
  | survey(Survey)  // compare both paths on made-up outlines
  | outline(shape: Shape, seed: Int)  // print one of those outlines

data Milling {
  radius: RadiusInMm,  // the cutter's radius
  lead: LeadInMm = 0,  // how far from the start of each lap the cutter goes down
}

data Cutter {
  radius: RadiusInMm,  // the cutter's radius
}

data Survey {
  radius: RadiusInMm,  // the cutter's radius
  seeds: Seeds = 3,    // how many outlines of each shape to try
}

type Seeds = Int where it >= 1, "must be at least 1"
type RadiusInMm = F64 where 0.01 <= it <= 1000, "must be from 0.01 to 1000 mm"
type LeadInMm = F64 where 0 <= it <= 100, "must be from 0 to 100 mm"

Options is cli.Cli { command as "COMMAND" }
Milling is cli.Cli { radius as "-r --radius MM", lead as "--lead MM" }
Cutter is cli.Cli { radius as "-r --radius MM" }
Survey is cli.Cli { radius as "-r --radius MM", seeds as "--seeds N" }

table Exit    | code: u8 {
  too_narrow  | 1
  bad_input   | 2
  output_lost | 3
}

data Failure { exit: Exit, messages: List<Text> }

// The rounding only takes off the product's own error, so that 0.07 mm is 700 steps exactly.
// It mustn't turn a tiny lead into none.
fn in_steps(mm: F64) -> F64 {
  steps = mm * steps_per_mm
  if steps < 0.000001 { steps } else { steps.round_to(6) }
}

fn read_workpiece(file: cli.FileOrDash) -> Workpiece {
  bytes = io.reader_or_stdin(file.path()).read_all() catch e {
    fail Failure { exit: :bad_input, messages: ["{e}"] }
  }

  Workpiece.parse(bytes.utf8_lossy()) catch e {
    fail Failure { exit: :bad_input, messages: [e.message()] }
  }
}

fn path_text(workpiece: Workpiece, radius: Radius, lead: Lead = 0) -> Text {
  // There's no text for a part that was refused, and none but its plan's for one that wasn't.
  claim if succeeds { result == Plan.around(workpiece, radius, lead).text() }

  accepted = Plan.around(workpiece, radius, lead) catch e {
    fail Failure { exit: :too_narrow, messages: e.refusals.map(refusal => refusal.message()) }
  }

  accepted.text()
}

fn run(command: Command) {
  output = match command {
    :path(file, milling) =>
      path_text(read_workpiece(file), in_steps(milling.radius), in_steps(milling.lead))
    :compare(file, cutter) => Comparison.of(read_workpiece(file), in_steps(cutter.radius)).text()
    :survey(options) => survey.report(in_steps(options.radius), options.seeds)
    :outline(shape, seed) => made_up.outline_text(shape, seed)
  }

  io.with_stdout(add => add(output)) catch e {
    fail Failure { exit: :output_lost, messages: ["the output is incomplete: {e}"] }
  }
}

fn main() -> u8 {
  options = cli.read<Options>("cutter") catch e { return cli.report(e) }
  run(options.command) catch failure {
    for message in failure.messages { Log.line("cutter: {system.unquoted_line(message)}") }
    return failure.exit.code
  }

  0
}
