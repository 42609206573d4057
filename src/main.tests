// The command line itself. These tests run the real main on a simulated machine. So do some among
// the tests of each rule, with the helpers here.
import random
import server/scenarios { CommandResult, run_command, start_command }
import ./draw

const ell = "0 0\n0 20\n10 20\n10 10\n20 10\n20 0\n"
const slotted = "0 0\n0 20\n10 20\n10 8\n14 8\n14 20\n30 20\n30 0\n"

// The lap around `draw.blank`, for a radius of 3 mm.
pub const blank_lap = """
  line -3 0 -3 40
  arc -3 40 0 43 0 40
  line 0 43 60 43
  arc 60 43 63 40 60 40
  line 63 40 63 0
  arc 63 0 60 -3 60 0
  line 60 -3 0 -3
  arc 0 -3 -3 0 0 0
  """

pub fn with_tool(scene: fn()) {
  scenarios.run(main, autostart: false, files: [("ell", ell), ("slotted", slotted)], scene)
}

// Runs a command inside `with_tool`, with a drawing as its standard input.
pub fn run_on(command: Str, drawing: Str) -> CommandResult {
  run_command(command, input: draw.file(drawing))
}

// Expects the command to succeed on a drawing, and to print just this.
pub fn expect_output(command: Str, drawing: Str, stdout: Str) {
  with_tool(() => { expect run_on(command, drawing) == CommandResult { stdout } })
}

// --- Input, output and exit codes ---

test "a path is printed from a file or from standard input" with scenarios {
  expected = """
    # radius 3 mm, tolerance 0.001 mm
    # 1.2426 mm is left in the inside corner at line 4 (10, 10)
    line -3 0 -3 20
    arc -3 20 0 23 0 20
    line 0 23 10 23
    arc 10 23 13 20 10 20
    line 13 20 13 13
    line 13 13 20 13
    arc 20 13 23 10 20 10
    line 23 10 23 0
    arc 23 0 20 -3 20 0
    line 20 -3 0 -3
    arc 0 -3 -3 0 0 0

    """
  with_tool(() => {
    expect run_command("path ell --radius 3") == CommandResult { stdout: expected }
    expect run_command("path - -r 3", input: ell) == CommandResult { stdout: expected }
  })
}

test "a narrow slot is named, and no path is printed" with scenarios {
  with_tool(() => {
    expect run_command("path slotted -r 2").exit_code == 0
    expect run_command("path slotted -r 2.5") == CommandResult {
      exit_code: 1,
      stderr: "cutter: the slot between lines 3 and 6 is too narrow: the cutter stops between "
        + "(10, 20) and (14, 20), which are 4 mm apart, and 11.1473 mm short of line 4 (10, 8)\n",
    }
  })
}

test "what the outline command prints can be fed to the path command" with scenarios {
  with_tool(() => {
    star = run_command("outline star 1").stdout
    expect star.starts_with("# star 1: ")
    expect run_command("path - -r 1", input: star).exit_code == 0
    expect run_command("outline blob 1").exit_code == 2
  })
}

test "bad input exits with 2" with scenarios {
  with_tool(() => {
    expect run_command("path x -r 3")
      == CommandResult { exit_code: 2, stderr: "cutter: \"x\": no such file or folder\n" }
    expect run_command("path - -r 3", input: "0 0\n1\n")
      == CommandResult { exit_code: 2, stderr: "cutter: line 2: expected two numbers, x and y\n" }
    for radius in ["0", "-3", "0.0099", "1000.1", "nan"] {
      result = run_command("path ell --radius={radius}")
      expect result.exit_code == 2 and result.stdout == "" and result.stderr.contains("--radius")
    }
  })
}

test "a reader that goes away ends the tool with 141" with scenarios {
  with_tool(() => {
    process = start_command("path ell -r 3")
    process.close_output()
    expect process.wait_for_exit(1m) == 141
  })
}

// --- Options ---

test "the radius is taken as it's given" {
  expect [0.01, 0.07, 0.79371, 1000.0].map(mm => in_steps(mm)) == [100, 700, 7_937.1, 10_000_000]
}

test "a cutter of any radius fits a slot of its width, and not one that's 0.001 mm less" (
  seed: u32,
) {
  var rng = random.new(seed)
  radius = 10.0.pow(4 * rng.float().powi(2) - 1)
  depth = radius * 10.0.pow(1.7 * rng.float() - 1.2)
  for (width, fits) in [(2 * radius, true), (2 * radius - 0.001, false)] {
    (left, right, base) = (-radius, width + radius, -depth - radius)
    corners: List<(F64, F64)> = [
      (left, base),
      (left, 0),
      (0, 0),
      (0, -depth),
      (width, -depth),
      (width, 0),
      (right, 0),
      (right, base),
    ]
    drawing = draw.redrawn(draw.points(corners), edit rng)
    workpiece = draw.part(drawing) catch _ { continue }  // A repeated point may touch its edge.
    text = path_text(workpiece, in_steps(radius)) catch _ { "" }
    expect (radius, width, not text.is_empty()) == (radius, width, fits)
  }
}

test "a lead is from 0 to 100 mm, and only for a path" with scenarios {
  with_tool(() => {
    expect run_on("path - --radius 3 --lead 100", draw.blank).stdout.contains("line -103 0")
    for command in [
      "path - --radius 3 --lead 100.5",
      "path - --radius 3 --lead 100.00001",
      "path - --radius 3 --lead -0.00001",
      "path - --radius 3 --lead nan",
      "path - --radius 3 --lead inf",
      "path - --radius 3 --lead far",
      "path - --radius 3 --lead",
      "compare - --radius 3 --lead 2",
      "survey --radius 3 --lead 2",
      "outline star 1 --lead 2",
    ] {
      result = run_on(command, draw.blank)
      expect result.exit_code == 2 and result.stdout == "" and result.stderr.contains("--lead")
    }
  })
}
