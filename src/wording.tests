// What the comments and the refusals say.
import random
import server/scenarios { CommandResult, run_command }
import ./draw
import ./main { run_on, with_tool }
import ./plan { Plan }
import ./verdicts { narrow_features, plate_features }

test "an accepted plan says what's left in each inside corner" {
  cut = Plan.around(draw.part(draw.plate("10 20, 20 10, 30 20")), 30_000).cuts[0]
  expect cut.inside_corners.map(corner => corner.message())
    == ["1.2426 mm is left in the inside corner at line 4 (20, 10)"]
}

// --- Where a feature is ---

test "a refusal says where the feature is" {
  features = narrow_features(draw.outline(draw.plate("10 20, 10 8, 14 8, 14 20")), 25_000)
  expect features.map(feature => feature.message()) == [
    "the slot between lines 3 and 6 is too narrow: the cutter stops between (10, 20) and "
      + "(14, 20), which are 4 mm apart, and 11.1473 mm short of line 4 (10, 8)",
  ]
}

test "a sharp V is refused as a slot, and named by its one line" with scenarios {
  with_tool(() => {
    result = run_on("path - --radius 3", draw.plate("20 20, 24 4, 28 20"))
    expect result.exit_code == 1 and result.stdout == ""
    expect result.stderr.contains("the slot at line 4 is too narrow")
  })
}

test "a slot that the file begins in is named from its end to its top" with scenarios {
  clockwise = "14 8, 14 20, 30 20, 30 0, 0 0, 0 20, 10 20, 10 8"
  compared = "# radius 2.5 mm, tolerance 0.001 mm\n"
    + "path  closest  farthest   length\n"
    + "old     1.500     3.536  146.000\n"
    + "new   refused\n"
    + "old: at line 1 (14, 8) it cuts 1 mm into the part, at the edge between lines 7 and 8\n"
    + "old: at line 8 (10, 8) it cuts 1 mm into the part, at the edge between lines 1 and 2\n"
    + "new: the slot between lines 7 and 2 is too narrow: the cutter stops between (10, 20) and "
    + "(14, 20), which are 4 mm apart, and 11.1473 mm short of line 8 (10, 8)\n"
  counterclockwise =
    "# slotted plate\r# counterclockwise\r\n" + "10 20\r0 20\r0 0\r30 0\r30 20\r14 20\r14 8\r10 8\r"
  with_tool(() => {
    expect run_on("compare - -r 2.5", clockwise) == CommandResult { stdout: compared }

    result = run_command("path - -r 2.5", input: counterclockwise)
    expect result.exit_code == 1 and result.stdout == ""
    expect result.stderr.contains("the slot between lines 8 and 3 is too narrow")
  })
}

test "reading down between the lines that are named passes through just the feature" {
  top = each(
    "10 20, 10 8, 14 8, 14 20",               // a slot
    "10 20, 10 19, 12.5 18.9, 15 19, 15 20",  // a shallow one
    "10 20, 11 19, 12 20",                    // a notch
    "10 20, 10 8, 16 8, 16 9, 13 9, 13 20",   // a bent slot
  )
  var corners = draw.plate(top).split_text(", ").map(corner => Text(corner))
  if each(false, true) { corners.reverse() }
  start = each(0..10) % corners.size
  lines = corners[start..] + corners[..start]

  [feature] = narrow_features(draw.outline(lines.join(", "))) else panic("there's one")
  message = feature.message()
  ["the", _, "between", "lines", first, "and", last, ..] =
    message.words().list() else panic("it names two lines")
  var line = first.to_int() else panic("it's a number")
  var passed: List<Text> = [lines[line - 1]]
  while "{line}" != last {
    line = line % lines.size + 1
    passed.push(lines[line - 1])
  }

  expect passed.join(", ") == top or passed.reversed().join(", ") == top
}

// --- How far apart a slot's walls are ---

test "the refusal of a shallow slot says how far apart its walls are" with scenarios {
  groove = "0 0, 0 40, 20 40, 20 19.5, 25.5 19.5, 25.5 20, 60 20, 60 0"
  refusal = "the slot between lines 4 and 6 is too narrow: the cutter stops between (20, 22.4999) "
    + "and (25.5, 20), which are 6.0415 mm apart, and 1.2426 mm short of line 4 (20, 19.5); "
    + "its walls are 5.5 mm apart"
  compared = """
    # radius 3 mm, tolerance 0.001 mm
    path  closest  farthest   length
    old     2.500     4.243  226.000
    new   refused
    old: at line 5 (25.5, 19.5) it cuts 0.5 mm into the part, at the edge between lines 3 and 4
    old: at line 6 (25.5, 20) it cuts 0.5 mm into the part, at the edge between lines 3 and 4
    new: {refusal}

    """
  rounded_lips = draw.plate(
    "19 20, 19.3827 19.9239, 19.7071 19.7071, 19.9239 19.3827, 20 19, 20 18, "
      + "25.9 18, 25.9 19, 25.9761 19.3827, 26.1929 19.7071, 26.5173 19.9239, 26.9 20"
  )
  with_tool(() => {
    expect run_on("compare - -r 3", groove) == CommandResult { stdout: compared }
    expect run_on("path - -r 3", groove)
      == CommandResult { exit_code: 1, stderr: "cutter: {refusal}\n" }

    result = run_on("path - -r 3", rounded_lips)
    expect result.exit_code == 1 and result.stdout == ""
    expect result.stderr.ends_with("; its walls are 5.9 mm apart\n")
  })
}

// What a refusal says of its slot's walls, in millimeters.
fn stated_width(feature: Leftover) -> F64? {
  ending = try feature.message().cut_text("; its walls are ").1.map(rest => Text(rest))
  ending.strip_suffix(" mm apart")?.to_float() else panic("the ending gives a length")
}

// This knows only how far apart it put the walls, and how far a cutter sinks between two lips.
test "a refusal gives a slot's width just if the cutter touches its floor" (seed: u32) {
  var rng = random.new(seed)
  width = F64(rng.between(10_000, 59_990)) / 10_000
  sag = 3 - (9 - width * width / 4).sqrt()
  is_shallow = rng.chance(0.5)
  depth = sag * if is_shallow { 0.1 + 0.85 * rng.float() } else { 1.05 + 3 * rng.float() }
  stated: F64? = if is_shallow { width } else { none }
  top = "10 20, 10 {20 - depth}, {10 + width} {20 - depth}, {10 + width} 20"
  expect plate_features(top).map(feature => stated_width(feature)) == [stated]
}

test "a refusal's width is between the slot's walls, and other refusals give none" {
  for (top, expected) in [
    ("10 20, 10 19.5, 13.2 19.5, 15.7 22, 15.7 30, 20 30, 20 20", some(5.7)),  // behind a foot
    ("20 20, 20 19.5, 25.4 19.5, 25.9 22.5, 25.9 30, 40 30, 40 20", some(5.9)),
    ("20 20, 20 18, 24.7 18, 25.9 20.88, 25.9 30, 40 30, 40 20", some(5.9)),  // resting on a foot
    ("10 20, 9.5 19, 16.4 19, 15.9 20", some(5.9)),  // a dovetail
    ("10 20, 11 19, 12 20", none),  // a notch
    ("10 20, 12 5, 17.2 5, 19.2 20", none),  // a taper that holds the cutter off its floor
    ("20 20, 20 10, 24.4 10, 26.1 14.08, 26.1 20", none),  // and a tall foot that does
    ("20 20, 20 10, 22 10, 22 9, 23 9, 23 10, 24.9 10, 26.1 12.88, 26.1 20", none),
  ] {
    expect (top, plate_features(top).map(feature => stated_width(feature))) == (top, [expected])
  }
}

test "a refusal never leaves a slot seeming as wide as the cutter" (seed: u32) {
  var rng = random.new(seed)
  width = rng.choice([5.0, 5.5, 5.9, 5.99, 5.9996]) else panic("there are widths")
  walls = List.filled_by(2, _ => {
    if rng.chance(0.5) { draw.upright_wall(edit rng) } else { draw.wall_on_any_foot(edit rng) }
  })

  for feature in plate_features(draw.slot_between(walls[0], walls[1], width)) {
    if stated_width(feature) is some(stated) {
      expect (stated - width).abs() < 0.001 and stated < 6
    } else {
      expect feature.touches.0.minus(feature.touches.1).vector().length() < 60_000
    }
  }
}
