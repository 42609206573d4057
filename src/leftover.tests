// What holds of every verdict. Each rule and exception has its own tests, beside its code.
import random
import vectors { vec2 }
import server/scenarios
import ./draw
import ./main { run_on, with_tool }
import ./model
import ./plan { Plan }
import ./verdicts {
  expect_however_drawn, expect_of_hole_however_drawn, narrow_features, plate_verdict, verdict,
}

// This is about the harm, and knows nothing of slots or lips.
test "an accepted path never leaves more than it says, or more than a few radii" (seed: u32) {
  var rng = random.new(seed)
  outline = draw.tangle(edit rng, 1, 0)
  radius = rng.choice([300.0, 1_000.0, 2_500.0, 5_000.0, 15_000.0]) else panic("there are radii")
  cut = (Plan.around(draw.alone(outline), radius) catch _ { return }).cuts[0]
  expect model.is_right(cut.path, outline, radius)

  admitted = cut.inside_corners.map(corner => corner.depth).max() else 0.0
  expect admitted < 4 * radius
  for corner in outline.corners {
    reach = radius + 10 + admitted
    expect cut.path.moves.any(
      move => (move.from.vector() - corner.point.vector()).length() <= reach
    )
  }
}

// --- However a part is drawn ---

test "a verdict is the same when the part is turned, mirrored or drawn with more points" (
  seed: u32,
) {
  var rng = random.new(seed)
  for (top, expected) in [
    ("10 20, 10 5, 16 5, 16 20", "accepted"),
    ("10 20, 10 5, 15.999 5, 15.999 20", "slot"),
    ("10 20, 10 19.997, 10.1 19.997, 10.1 20", "slot"),
    ("10 20, 12 5, 17.2 5, 19.2 20", "slot"),
    ("20 20, 20 15, 9 15, 9 3, 35 3, 35 15, 24 15, 24 20", "slot"),
    ("20 20, 20 15, 9 15, 9 3, 35 3, 35 15, 26 15, 26 20", "accepted"),
    ("10 20, 11 19, 12 20", "notch"),
    ("10 20, 20 10, 30 20", "accepted"),
    ("10 20, 10 20.5, 30 20.5, 30 20", "accepted"),
    ("10 20, 10 19.7, 20 9.7, 30 19.7, 30 20", "accepted"),  // a wide V below low steps

    // These are right at a limit.
    ("10 20, 14.019238 5, 18.038476 20", "slot"),              // a V of 30 degrees
    ("10 20, 10.5 19.866025, 11 20", "notch"),                 // lips of 15 degrees
    ("10 20, 10 23, 13 23, 13 26, 16 26, 16 20", "accepted"),  // stairs of just the cutter's radius
    ("10 20, 10 22.9, 12.9 22.9, 12.9 25.8, 16 25.8, 16 20", "notch"),
  ] {
    expect_however_drawn(top, expected, edit rng)
  }
}

test "a tangle is accepted or refused alike, however it's drawn" (seed: u32) {
  var rng = random.new(seed)
  (outline, radius) = (
    draw.tangle(edit rng, 1, 0),
    rng.choice([1_000.0, 2_300.0, 6_100.0, 13_000.0, 31_000.0]) else panic("there are radii"),
  )
  is_accepted = narrow_features(outline, radius).is_empty()

  // Rounding may decide for a part that's very near a limit.
  for other in [radius * 98 / 100, radius * 102 / 100] {
    if narrow_features(outline, other).is_empty() != is_accepted { return }
  }

  corners = draw.corners_of(outline)
  for _ in 0..3 {
    redrawn = draw.outline(draw.redrawn(corners, edit rng)) catch _ { continue }
    expect narrow_features(redrawn, radius).is_empty() == is_accepted
  }
}

test "an inside corner that's drawn three times isn't a slot" {
  expect plate_verdict("10 20, 10 10, 10.0002 10.0001, 10.0001 10.0001, 30 15, 30 20") == "accepted"
}

test "a verdict is the same when any corner is a huddle of points" (seed: u32) {
  var rng = random.new(seed)
  for (top, expected) in [
    ("10 20, 10 10, 30 15, 30 20", "accepted"),
    ("10 20, 10 20.5, 30 20.5, 30 20", "accepted"),
    ("0.5 19, 30 19, 30 20", "accepted"),  // a low step from a corner of the plate
    ("10 20, 10 19, 15 19, 15 20", "slot"),
    ("1 19, 2 20", "notch"),
    ("10 20, 11 19, 12 20", "notch"),
  ] {
    for _ in 0..20 {
      angle = 7 * rng.float()
      var corners = draw.turned(draw.corners_in(draw.plate(top)), angle)
      at = rng.below(corners.size)
      center = corners[at]
      for _ in 0..rng.between(2, 4) {
        corners.insert(at, center + vec2(rng.float() - 0.5, rng.float() - 0.5) * 0.0003)
      }

      drawing = draw.through(corners)
      outline = draw.outline(drawing) catch _ { continue }  // The huddle may touch itself.
      expect (drawing, verdict(outline)) == (drawing, expected)
    }
  }
}

// --- In a hole as on the outside ---

test "a small hole is judged by the outside's rules, however it's drawn" (seed: u32) {
  var rng = random.new(seed)
  for (corners, expected) in [
    ("0 0, 6 0, 6 6, 0 6", "accepted"),
    ("1 0, 5 0, 6 1, 6 5, 5 6, 1 6, 0 5, 0 1", "accepted"),
    ("0 0, 40 0, 0 20", "slot"),  // a corner of less than 30 degrees
    ("0 0, 30 0, 0 20", "accepted"),

    // A tab's two sides are close, but the cutter goes round the whole hole between them.
    ("0 0, 6 0, 6 0.5, 7 0.5, 7 0, 13 0, 13 7, 0 7", "accepted"),
    ("0 0, 4 0.5, 4 0, 10 0, 10 7, 0 7", "accepted"),

    // Shallow slots, whose floors the cutter touches
    ("0 0, 1 0, 1 -1, 6.9 -1, 6.9 0, 8 0, 8 7, 0 7", "slot"),
    ("0 0, 1 0, 1 -1, 7 -1, 7 0, 8 0, 8 7, 0 7", "accepted"),
    ("0 0, 5 0, 5 0.5, 6 0.5, 6 0, 12 0, 12 7, 0 7", "slot"),

    // A dovetail that the outside refuses too. The cutter turns right round between the hole's
    // walls.
    ("0 0, 0.6 0, 0.5 -0.2, 5.7 -0.2, 5.6 0, 7.2 0, 7.2 11, 0 11, 0 3.8, 0.4 3.8", "slot"),

    // Necks
    ("0 0, 20 0, 20 8, 24 8, 24 0, 44 0, 44 20, 24 20, 24 12, 20 12, 20 20, 0 20", "slot"),
    ("0 0, 20 0, 20 7, 24 7, 24 0, 44 0, 44 20, 24 20, 24 13, 20 13, 20 20, 0 20", "accepted"),
    ("0 0, 40 0, 40 6.01, 20 5.999, 0 6.01", "slot"),
  ] {
    expect_of_hole_however_drawn(corners, expected, edit rng)
  }
}

test "a slot that a ledge narrows is refused in a hole as on the outside" with scenarios {
  slot = "20 20, 20 10, 25.83 10, 25.83 10.75, 25.62 10.96, 26.1 10.96, 26.07 20"
  in_hole = "hole, 0 40, 0 20, {slot}, 60 20, 60 40"
  with_tool(() => {
    for drawing in [draw.plate(slot), in_hole] {
      result = run_on("path - --radius 3", drawing)
      expect result.exit_code == 1 and result.stdout == ""
      expect result.stderr.ends_with("; its walls are 5.62 mm apart\n")
    }
  })
}

// A wall at about x = 0, from a floor at y = 0 to y = 10. It may lean either way, and has a few
// ledges and undercuts near its foot.
fn ragged_wall(edit rng: random.Rng) -> List<Vector> {
  heights = [0.0] + List.filled_by(rng.below(5), _ => 0.1 + 1.5 * rng.float()).sorted()
  heights.map(height => vec2(0.8 * rng.float() - 0.5, height))
    + [vec2(0.3 * rng.float() - 0.2, 10.0), vec2(12.0, 10.0)]
}

// This has no idea which slots are too narrow.
test "any slot gets the same refusal in a hole's wall as on the outside" (seed: u32) {
  var rng = random.new(seed)
  for _ in 0..50 {
    top = draw.slot_between(ragged_wall(edit rng), ragged_wall(edit rng), 5.9 + 0.6 * rng.float())
    drawing = "0 60, 0 20, {top}, 60 20, 60 60"
    [outside, in_hole] = [draw.outline(draw.plate(top)), draw.hole(drawing)].map(outline => {
      narrow_features(outline).map(feature => feature.message()).sorted()
    }) else panic("there are two")

    expect (top, in_hole) == (top, outside)
  }
}
