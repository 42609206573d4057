// These tests call the real C code, in its sandbox.
import random
import server/scenarios
import ./draw
import ./main { expect_output }
import ./model

fn compared(corners: Str, radius: Radius) -> Comparison {
  Comparison.of(draw.part(corners), radius)
}

// --- The rows ---

test "square corners are no fault, and both paths keep one radius away" {
  expect compared("0 0, 0 10, 10 10, 10 0", 30_000).text() == """
    # radius 3 mm, tolerance 0.001 mm
    path  closest  farthest  length
    old     3.000     4.243  64.000
    new     3.000     3.000  58.850

    """
}

test "a comparison covers every lap" with scenarios {
  drawing = "{draw.blank}, hole, 10 10, 25 10, 30 22, 35 10, 50 10, 50 28, 10 28"
  stdout = """
    # radius 2 mm, tolerance 0.001 mm
    path  closest  farthest   length
    old     0.800     2.828  336.267
    new     2.000     2.000  327.937
    old: at line 8 (30, 22) it shoots 5.2 mm from the corner
    old: at line 8 (30, 22) it cuts 1.2 mm into the part, at the edge between lines 11 and 12

    """
  expect_output("compare - --radius 2", drawing, stdout)
}

// The model measures each outline by itself.
test "the old laps are measured against the whole part" (seed: u32) {
  var rng = random.new(seed)
  (workpiece, radius) = (draw.perforated(edit rng), F64(rng.between(100, 30_000)))
  var closest = F64.infinity(), farthest = 0.0, length = 0.0
  for outline in workpiece.outlines {
    turns = old_offset.path(outline.corners.map(corner => corner.point.vector()), radius)
    for i, turn in turns {
      next = turns[(i + 1) % turns.size]
      closest = min(closest, model.approach_to_part(workpiece, turn, next))
      farthest = max(farthest, model.approach_to_part(workpiece, turn, turn))
      length += (next - turn).length()
    }
  }

  found = Comparison.of(workpiece, radius)
  expect found.old_path.closest.is_near(closest, 0.01)
  expect found.old_path.farthest.is_near(farthest, 0.01)
  expect found.old_path.length.is_near(length, 0.01)
  expect found.gouges.is_empty() == (closest >= radius - 10)
  if found.new_path is :accepted(measures) {
    expect measures.closest.is_near(radius, 10) and measures.farthest.is_near(radius, 10)
  }
}

// --- Spikes ---

test "a sharp corner is named for its spike" {
  expect compared("0 -9, 0 9, 40 0", 90_000).text().lines()[4..]
    == ["old: at line 3 (40, 0) it shoots 41 mm from the corner"]
}

test "a sharp inside corner is a spike only if its turn is out in the open" {
  expect compared("0 0, 0 50, 10 50, 20 20, 30 50, 40 50, 40 0", 30_000).spikes == []
  tiny = compared("0 0, 0 50, 10 50, 10.1 49, 10.2 50, 40 50, 40 0", 30_000)
  expect tiny.spikes.map(spike => spike.corner.line) == [4]
}

// This knows nothing of the C. A shifted corner is r / cos(a / 2) away, where the edges turn by a.
test "the spikes are just the corners where the old path turns over two radii out" (seed: u32) {
  var rng = random.new(seed), expected = List<(Int, F64)>()
  (outline, radius) = (draw.tangle(edit rng, 1, 0.3), F64(rng.between(100, 8_000)))
  for i, corner in outline.corners {
    here = corner.point.vector()
    (before, after) =
      (here - outline.corner(i - 1).point.vector(), outline.corner(i + 1).point.vector() - here)
    middle = (before / before.length() + after / after.length()).perpendicular() / 2
    turn = here + middle * (radius / middle.length_squared())
    stray = if before.cross(after) < 0 {
      (turn - here).length()
    } else if model.is_inside(outline, turn) {
      0.0
    } else {
      model.distance_to(outline, turn)
    }

    if stray > 2 * radius + 10 { expected.push((corner.line, (turn - here).length())) }
  }

  expected.sort_by(spike => spike.0)
  spikes = Comparison.of(draw.alone(outline), radius).spikes
  expect spikes.map(spike => spike.corner.line) == expected.map(spike => spike.0)
  for i, spike in spikes { expect spike.distance.is_near(expected[i].1, 0.1) }
}

// --- Gouges ---

test "a point that rounding leaves just off a straight edge is no gouge" {
  // A square of 500 mm that's turned by one degree, with a point in the middle of one side.
  square =
    compared("0 0, -8.7262 499.9238, 491.1976 508.6501, 495.5607 258.6881, 499.9238 8.7262", 30_000)
  expect square.gouges == [] and square.old_path.closest.is_near(30_000, 1)
}

test "the old path cuts into both walls beside a small chamfer, and the new one doesn't" {
  // The shifted chamfer ends 3 * sqrt(2) - 2 from each wall.
  expect compared("0 0, 0 20, 10 20, 10 11, 11 10, 20 10, 20 0", 30_000).text().lines()[2..] == [
    "old     2.243     4.243  106.586",
    "new     3.000     3.000   97.562",
    "old: at line 4 (10, 11) it cuts 0.7574 mm into the part, at the edge between lines 5 and 6",
    "old: at line 5 (11, 10) it cuts 0.7574 mm into the part, at the edge between lines 3 and 4",
  ]
}

test "a corner that cuts into the part is named even if both of its neighbors do too" {
  slotted = compared("0 0, 0 20, 10 20, 10 8, 11 7, 13 7, 14 8, 14 20, 30 20, 30 0", 30_000)
  expect slotted.gouges.map(gouge => (gouge.corner.line, mm(30_000 - gouge.clearance)))
    == [(4, "2"), (5, "1.2426"), (6, "1.2426"), (7, "2")]
}

test "no move of the old path comes too close without one of its corners being named" (seed: u32) {
  var rng = random.new(seed)
  (outline, radius) = (draw.tangle(edit rng, 1, 0.3), F64(rng.between(100, 8_000)))
  found = Comparison.of(draw.alone(outline), radius)
  turns = old_offset.path(outline.corners.map(corner => corner.point.vector()), radius)
  for i, turn in turns {
    for eighths in 0..8 {
      place = turn.mix(turns[(i + 1) % turns.size], F64(eighths) / 8)
      distance = if model.is_inside(outline, place) {
        0.0
      } else {
        model.distance_to(outline, place)
      }

      expect found.old_path.closest <= distance + 0.001
      if distance < radius - 11 {
        expect found.gouges.any(
          gouge => [outline.corner(i), outline.corner(i + 1)].has(gouge.corner)
        )
      }
    }
  }

  expect found.gouges.is_empty() == (found.old_path.closest >= radius - 10)
  if found.new_path is :accepted(measures) {
    expect measures.closest.is_near(radius, 10) and measures.farthest.is_near(radius, 10)
  }
}

test "each corner where the old path turns too close is named, with at least that depth" (
  seed: u32,
) {
  var rng = random.new(seed)
  (outline, radius) = (draw.tangle(edit rng, 1, 0.3), F64(rng.between(100, 8_000)))
  workpiece = draw.alone(outline)
  gouges = Comparison.of(workpiece, radius).gouges
  turns = old_offset.path(outline.corners.map(corner => corner.point.vector()), radius)
  for i, turn in turns {
    distance = model.approach_to_part(workpiece, turn, turn)
    if distance < radius - 11 {
      expect gouges.any(
        gouge => gouge.corner == outline.corner(i) and gouge.clearance <= distance + 0.01
      )
    }
  }
}

test "no corner is named for a gouge unless its own turn or one of its moves made it" (seed: u32) {
  var rng = random.new(seed)
  (outline, radius) = (draw.tangle(edit rng, 1, 0.3), F64(rng.between(100, 8_000)))
  turns = old_offset.path(outline.corners.map(corner => corner.point.vector()), radius)
  workpiece = draw.alone(outline)
  for gouge in Comparison.of(workpiece, radius).gouges {
    i = outline.corners.find(gouge.corner) else panic("it's a corner of the outline")
    expect gouge.clearance < radius - 10
    expect [-1, 0, 1].any(step => {
      (from, to) = (turns[i], turns[(i + step).floor_mod(turns.size)])
      gouge.clearance.is_near(model.approach_to_part(workpiece, from, to), 0.01)
    })
  }
}

test "the order of a file's holes doesn't change which of two equally near edges a gouge names" {
  (triangle, window) = ("hole, 63 40, 77 40, 70 47", "hole, 9 38, 11 38, 11 42, 9 42")

  // The old turn at (11, 38) is nearest to the corner (9, 42), where two edges meet.
  for (drawing, line, edge_lines) in [
    ("{triangle}, {window}", 7, (6, 9)),
    ("{window}, {triangle}", 3, (2, 5)),
  ] {
    gouges = compared(drawing, 80_000).gouges
    expect gouges.first_where(gouge => gouge.corner.line == line)?.edge_lines == edge_lines
  }
}

// --- Both together ---

test "a spike that runs into another wall is also a gouge" {
  claw = compared("0 0, 0 50, 15 50, 70 45, 15 40, 15 15, 85 15, 85 70, 100 70, 100 0", 30_000)
  expect claw.old_path.closest == 0 and claw.new_path is :accepted(_)
  expect claw.spikes.map(spike => spike.corner.line) == [4]
  expect claw.gouges.map(gouge => gouge.corner.line) == [4]
}

test "a comparison names a corner for both its spike and its gouge" with scenarios {
  drawing = "0 0, 0 50, 15 50, 70 45, 15 40, 15 15, 85 15, 85 70, 100 70, 100 0"
  stdout = """
    # radius 3 mm, tolerance 0.001 mm
    path  closest  farthest   length
    old     0.000     4.243  589.246
    new     3.000     3.000  525.689
    old: at line 4 (70, 45) it shoots 33.1361 mm from the corner
    old: at line 4 (70, 45) it cuts a whole radius or more into the part, at the edge between lines 7 and 8

    """
  expect_output("compare - --radius 3", drawing, stdout)
}

test "a comparison lists faults by line for all outlines together, the spikes first" {
  // The outside and the hole each have a sharp point and a small chamfer in an inside corner.
  found = compared(
    "0 0, 0 99, 70 99, 70 81, 71 80, 90 80, 200 60, 90 40, 90 0, "
      + "hole, 10 10, 28 10, 30 30, 32 10, 60 10, 60 69, 59 70, 10 70",
    30_000,
  )
  expect found.spikes.map(spike => spike.corner.line) == [7, 13]
  expect found.gouges.map(gouge => gouge.corner.line) == [4, 5, 16, 17]
}

// --- When the new path is refused ---

test "the old path widens a narrow slot, which the new one refuses" {
  slotted = compared("0 0, 0 20, 10 20, 10 8, 14 8, 14 20, 30 20, 30 0", 30_000)
  expect slotted.old_path.closest == 10_000 and slotted.new_path is :refused([_])
  expect slotted.gouges.map(gouge => gouge.corner.line) == [4, 5]
}

test "the report of a refused part names the feature, and a gouge of a whole radius" {
  // Each wall is shifted 3 mm across a slot of 2 mm, so its move comes down through the top edge.
  slotted = compared("0 0, 0 20, 10 20, 10 8, 12 8, 12 20, 30 20, 30 0", 30_000)
  [refusal, left, right, feature] =
    slotted.text().lines()[3..] else panic("four lines follow the old row")
  expect refusal == "new   refused"
  expect left
    == "old: at line 4 (10, 8) it cuts a whole radius or more into the part, at the edge "
      + "between lines 6 and 7"
  expect right.starts_with("old: at line 5 (12, 8) it cuts a whole radius or more into the part")
  expect feature.starts_with("new: the slot between lines 3 and 6 is too narrow")
}

test "in a hole that's too small, the old path is in the metal and the new one is refused" {
  lines = compared("hole, 0 0, 2 0, 2 2, 0 2", 30_000).text().lines()
  expect lines[2..4] == ["old     0.000     0.000  16.000", "new   refused"]
  expect lines[4].starts_with("old: at line 2 (0, 0) it cuts a whole radius or more into the part")
  expect lines[8..] == ["new: the hole at line 1 is too small for the cutter"]
}

test "a comparison lists the old path's gouges in a hole that's too small" with scenarios {
  drawing = "hole, 0 0, 20 0, 20 5, 0 5"
  stdout = """
    # radius 3 mm, tolerance 0.001 mm
    path  closest  farthest  length
    old     2.000     2.000  30.000
    new   refused
    old: at line 2 (0, 0) it cuts 1 mm into the part, at the edge between lines 4 and 5
    old: at line 3 (20, 0) it cuts 1 mm into the part, at the edge between lines 4 and 5
    old: at line 4 (20, 5) it cuts 1 mm into the part, at the edge between lines 2 and 3
    old: at line 5 (0, 5) it cuts 1 mm into the part, at the edge between lines 2 and 3
    new: the hole at line 1 is too small for the cutter

    """
  expect_output("compare - --radius 3", drawing, stdout)
}
