// A notch that leaves no more than 0.02 mm is only a scratch.
import random
import vectors { vec2 }
import server/scenarios { CommandResult }
import ./draw
import ./main { run_on, with_tool }
import ./plan { Plan }
import ./verdicts { expect_however_drawn, narrow_features, plate_verdict }

// --- The limit ---

test "a notch of 0.015 mm is reported as an inside corner, and one of 0.025 mm is refused"
    with scenarios {
  (slight, deeper) =
    (draw.plate("29.95 20, 30 19.985, 30.05 20"), draw.plate("29.95 20, 30 19.975, 30.05 20"))
  stdout = """
    # radius 2.5 mm, tolerance 0.001 mm
    path  closest  farthest   length
    old     2.500     3.536  181.296
    new     2.500     2.500  175.708

    """
  with_tool(() => {
    expect run_on("compare - --radius 2.5", slight) == CommandResult { stdout }
    expect run_on("path - --radius 2.5", slight).stdout.lines()[1]
      == "# 0.0145 mm is left in the inside corner at line 4 (30, 19.985)"

    result = run_on("path - --radius 3", deeper)
    expect result.exit_code == 1 and result.stdout == ""
    expect result.stderr.contains("the notch between lines 3 and 5 is too narrow")
  })
}

// This knows only how far a cutter sinks between two lips.
test "a notch is refused just if it leaves over 0.02 mm, and what it leaves is said" (seed: u32) {
  var rng = random.new(seed)
  (depth, slope) = (0.005 + 0.03 * rng.float(), (17 + 53 * rng.float()).to_radians())
  half = depth / slope.tan()
  left = depth - 3 + (9 - half * half).sqrt()
  if (left - 0.02).abs() < 0.0003 { return }

  top = "{30 - half} 20, 30 {20 - depth}, {30 + half} 20"
  expect_however_drawn(top, if left < 0.02 { "accepted" } else { "notch" }, edit rng)
  if left < 0.02 {
    [corner] = Plan.around(draw.part(draw.plate(top)), 30_000).cuts[0].inside_corners
      else panic("there's one")
    expect corner.depth.is_near(left * 10_000, 2)
  }
}

// --- Scratches near a slot ---

// This knows only the verdict without the scratch.
test "a scratch in a slot's floor doesn't change its verdict" (seed: u32) {
  var rng = random.new(seed)
  for (before, at, floor, after, expected) in [
    ("20 20, 20 10", 24.0, 10.0, "28 10, 28 20", "accepted"),
    ("20 20, 20 19.5", 23.2, 19.5, "26.4 19.5, 26.4 20", "accepted"),
    ("20 20, 20 19.5", 22.7, 19.5, "25.5 19.5, 25.5 20", "slot"),
    ("20 20, 20 19.99", 22.0, 19.99, "24 19.99, 24 20", "slot"),

    // A low foot, which the cutter goes round, and one that holds it off the floor
    ("20 20, 20 19.5", 22.3, 19.5, "25.5 19.5, 26 22.5, 26 30, 40 30, 40 20", "accepted"),
    ("20 20, 20 10", 23.0, 10.0, "24.9 10, 26.1 12.88, 26.1 20", "accepted"),
  ] {
    (depth, slope) = (0.005 + 0.014 * rng.float(), (17 + 40 * rng.float()).to_radians())
    half = depth / slope.tan()
    scratch = "{at - half} {floor}, {at} {floor - depth}, {at + half} {floor}"
    expect plate_verdict("{before}, {after}") == expected
    expect_however_drawn("{before}, {scratch}, {after}", expected, edit rng)
  }
}

test "a steep scratch doesn't make a slot with a wall that's near it" {
  expect plate_verdict("20 20, 20 10, 24 10, 24.005 9.985, 24.01 10, 40 10, 40 20") == "accepted"
  expect plate_verdict("20 20, 20 10, 36 10, 36.005 9.985, 36.01 10, 40 10, 40 20") == "accepted"
}

test "a slot is refused though its floor makes a slight notch with its wall" {
  expect plate_verdict("10 20, 10 19.985, 10.02 19.992, 14 19.992, 14 20") == "slot"
  expect plate_verdict("10 20, 10 19.992, 13.98 19.992, 14 19.985, 14 20") == "slot"
}

// --- Curves that are written to two decimals ---

test "a disc or a hole of 720 corners that's written to two decimals is cut" with scenarios {
  circle = draw.through_rounded(draw.circle(720, 5), 2)
  with_tool(() => {
    for drawing in [circle, "hole, {circle}"] {
      result = run_on("path - --radius 3", drawing)
      expect result.exit_code == 0 and result.stderr == ""
    }
  })
}

// This knows only that the outline is a circle, but for its decimals.
test "a circle that's written to two decimals is cut, wherever it is" (seed: u32) {
  var rng = random.new(seed)
  radius = 4 + 4 * rng.float()
  (center, count) = (vec2(rng.float(), rng.float()), rng.between(100, 720))
  corners = draw.circle(count, radius).map(corner => center + corner)
  disc = draw.outline(draw.through_rounded(corners, 2))
  for outline in [disc, disc.as_hole(0)] {
    expect narrow_features(outline).map(feature => feature.message()) == []
  }
}

test "the scratches on opposite sides of a small round hole aren't a slot's walls" {
  hole = draw.hole(draw.through_rounded(draw.circle(720, each(3.5, 3.8, 4.4)), 2))
  expect narrow_features(hole) == []
}
