// A foot that's no taller than the cutter's radius belongs to the floor.
import math { pi }
import random
import server/scenarios { CommandResult }
import ./draw
import ./main { run_on, with_tool }
import ./verdicts { expect_however_drawn, narrow_features, plate_verdict }

test "a foot belongs to the floor up to the cutter's radius, and excuses nothing else" (seed: u32) {
  var rng = random.new(seed)
  for (top, expected) in [
    ("20 20, 20 10, 24.8 10, 26 13, 26 20", "accepted"),
    ("20 20, 20 10, 24.8 10, 26 13.01, 26 20", "slot"),
    ("20 20, 20 10, 25.9 10, 26 13, 26 20", "accepted"),                       // almost upright
    ("20 20, 20 10, 24.8 10, 25.1 11, 25.6 12.1, 26 13, 26 20", "accepted"),   // bulging a little
    ("20 20, 20 12.9, 20.5 10, 25.5 10, 26 12.9, 26 20", "accepted"),          // two feet
    ("20 20, 20 14.08, 21.7 10, 24.9 10, 26.1 12.88, 26.1 20", "slot"),        // and one is taller
    ("20 20, 20 10, 24.8 10, 25.65 11.17, 25.9 12.47, 26 14, 26 20", "slot"),  // a tall rounding
    ("20 20, 20 19.5, 25.5 19.5, 26 22.5, 26 30, 40 30, 40 20", "accepted"),   // facing a low wall
    ("20 20, 20 19.5, 25.4 19.5, 25.9 22.5, 25.9 30, 40 30, 40 20", "slot"),
    ("20 20, 20 9, 24.9 10, 26.1 13, 26.1 20", "accepted"),  // a sloping floor
    ("20 20, 20 1, 25.5 12, 26 14, 26 20", "slot"),  // a floor so steep that it's a V
    ("20 20, 20 10, 24.9 10, 26.1 12.88, 26.1 16, 26 16.1, 26 20", "accepted"),  // below a neck
    ("20 20, 20 10, 25.5 10, 25.5 12, 26 12, 26 20", "slot"),  // A ledge isn't a foot.
    ("20 20, 20 10, 22 10, 22.5 9.5, 23 10, 24.9 10, 26.1 12.88, 26.1 20", "slot"),  // a notch

    // Tapers that are 6 mm wide above the foot, that would fit without it, and that are neither.
    ("18 20, 20 5, 24.4 5, 25.61 8, 27.21 20", "accepted"),
    ("18 20, 20 5, 24.75 5, 25.6467 7.6, 27.3 20", "accepted"),
    ("18 20, 20 5, 24.3 5, 25.5 8, 27.1 20", "slot"),
  ] {
    expect_however_drawn(top, expected, edit rng)
  }
}

// --- Low feet ---

// This knows only how far apart it put the walls, and that no foot is taller than the radius.
test "a slot is never refused just for a low foot, however that's drawn" (seed: u32) {
  var rng = random.new(seed)
  width = rng.choice([5.5, 5.9, 6.0, 6.0, 6.0, 6.01, 6.1]) else panic("there are widths")
  (left, right) = (draw.wall_on_any_foot(edit rng), draw.wall_on_any_foot(edit rng))
  floor = width + left[0].x + right[0].x
  rise = if rng.chance(0.7) { 0.0 } else { floor * (rng.float() - 0.5) * 0.03 }
  expect_however_drawn(
    draw.slot_between(left, right, width, rise),
    if width < 6 { "slot" } else { "accepted" },
    edit rng,
  )
}

// One end of a hole between upright walls at x = 0 and x = width, with its floor at y = 0.
fn end_on_low_feet(width: F64, edit rng: random.Rng) -> List<Vector> {
  [left, right] = List.filled_by(2, _ => {
    height =
      rng.choice([0.0, 3.0, 3 - rng.float(), 3 - 2.5 * rng.float()]) else panic("there are heights")
    if rng.chance(0.5) { return draw.any_foot(height, edit rng) }

    // A chamfer or rounding that's as wide as it's tall may leave next to no floor.
    draw.quarter(height, edit rng).map(point => point - vec2(height, 0.0))
  }) else panic("an end has two feet")

  left.reversed().map(point => vec2(-point.x, point.y))
    + right.map(point => point + vec2(width, 0.0))
}

// In a hole a wall has no lip. It goes on into the foot at the other end, which overhangs it.
test "a hole that the cutter fits isn't refused for a low foot at each end of each wall" (
  seed: u32,
) {
  var rng = random.new(seed)
  width = rng.choice([6.0, 6.0, 6.01, 6.1]) else panic("there are widths")
  length = 9 + 20 * rng.float().powi(2)
  corners = end_on_low_feet(width, edit rng)
    + end_on_low_feet(width, edit rng).map(point => vec2(width, length) - point)
  plain = draw.through(corners)

  // Once it's redrawn, rounding may decide for a foot that's right at the limit, as on the outside.
  lower = corners.map(corner => vec2(corner.x, corner.y * 2.99 / 3))
  for drawing in [plain, draw.redrawn(lower, edit rng)] {
    hole = draw.hole(drawing) catch _ { continue }
    expect narrow_features(hole).map(feature => feature.message()) == []
  }
}

test "a slot is cut even if a low foot holds the cutter off its floor" with scenarios {
  to_slot = """
    line -3 0 -3 20
    arc -3 20 0 23 0 20
    line 0 23 20 23
    arc 20 23 23 20 20 20
    """
  from_slot = """
    arc 60 23 63 20 60 20
    line 63 20 63 0
    arc 63 0 60 -3 60 0
    line 60 -3 0 -3
    arc 0 -3 -3 0 0 0
    """
  rounded = """
    # radius 3 mm, tolerance 0.001 mm
    # 1.3112 mm is left in the inside corner at line 4 (20, 10)
    # 0.0588 mm is left in the inside corner at line 7 (26, 12.5)
    {to_slot}
    line 23 20 22.9999 13.0963
    line 22.9999 13.0963 23 13.0967
    line 23 13.0967 23 20
    arc 23 20 26 23 26 20
    line 26 23 60 23
    {from_slot}

    """
  chamfered = """
    # radius 3 mm, tolerance 0.001 mm
    # 1.4153 mm is left in the inside corner at line 4 (20, 10)
    # 0.0594 mm is left in the inside corner at line 6 (26.1, 12.88)
    {to_slot}
    line 23 20 22.9999 13.2396
    line 22.9999 13.2396 23.1 13.48
    line 23.1 13.48 23.1 20
    arc 23.1 20 26.1 23 26.1 20
    line 26.1 23 60 23
    {from_slot}

    """
  with_tool(() => {
    for (top, stdout) in [
      ("20 20, 20 10, 23.5 10, 25.2678 10.7322, 26 12.5, 26 20", rounded),
      ("20 20, 20 10, 24.9 10, 26.1 12.88, 26.1 20", chamfered),
    ] {
      expect run_on("path - -r 3", draw.plate(top)) == CommandResult { stdout }
    }
  })
}

test "a low foot doesn't hide a narrower slot in the floor" (seed: u32) {
  var rng = random.new(seed)
  (left, right) = (draw.wall_on_any_foot(edit rng), draw.wall_on_any_foot(edit rng))
  (from, depth) = (right[0].x - 0.1 - 0.4 * rng.float(), 0.05 * 100.0.pow(rng.float()))
  to = from - 0.1 - 0.4 * rng.float()
  groove: List<Vector> = [vec2(to, 0.0), vec2(to, -depth), vec2(from, -depth), vec2(from, 0.0)]
  expect plate_verdict(draw.slot_between(left, groove + right, 6)).contains("slot")
}

// --- Tall feet ---

test "a slot is refused for a chamfer that's taller than the cutter's radius" with scenarios {
  with_tool(() => {
    result = run_on("path - -r 3", draw.plate("20 20, 20 10, 24.4 10, 26.1 14.08, 26.1 20"))
    expect result.exit_code == 1 and result.stdout == ""
    expect result.stderr.contains("the slot between lines 4 and 5 is too narrow")
  })
}

test "a slot is refused for a tall rounding that holds the cutter off its floor" {
  (radius, edges) = (each(3.1, 4.0, 5.5), each(2, 3, 8, 16, 100))
  foot = draw.arc(vec2(26 - radius, 10 + radius), radius, -pi / 2, pi / 2, edges)
  expect plate_verdict("20 20, 20 10, {draw.through(foot)}, 26 20") == "slot"
}
