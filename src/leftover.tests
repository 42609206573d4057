import math { pi }
import random
import vectors { vec2 }
import ./draw
import ./measure { nearest_between }
import ./model
import ./rolling
import ./verdicts { expect_of_hole_however_drawn, narrow_features }

test kind_of {
  [90.0]                             => :inside_corner
  [149.0]                            => :inside_corner
  [151.0]                            => :slot  // a V that's almost parallel
  [45.0, 45.0]                       => :inside_corner  // a chamfer
  [90.0, -90.0]                      => :inside_corner  // a low step
  [-90.0, 45.0]                      => :inside_corner  // a low step down to a slope, which has just one lip
  [45.0, -90.0]                      => :inside_corner
  [-5.0, -5.0, 90.0, -5.0, -5.0]     => :inside_corner  // the crease between two lobes
  [-90.0, 90.0, 90.0, -90.0]         => :slot
  [90.0, 90.0, -90.0]                => :slot  // at the foot of a tall wall
  [88.0, 88.0]                       => :slot  // with sloping walls
  [-45.0, 90.0, -45.0]               => :notch
  [-10.0, -10.0, 40.0, -10.0, -10.0] => :notch  // with rounded lips
  [-60.0, 60.0, 60.0, -60.0]         => :notch  // with a flat floor
}

type Turn = Int where -170 <= it <= 170

test "a feature is of the same kind from either end" (turns: List<Turn>) {
  degrees = turns.map(turn => F64(turn))
  expect kind_of(degrees) == kind_of(degrees.reversed())
}

test "a small hole is judged by the same rules, however it's drawn" (seed: u32) {
  var rng = random.new(seed)
  for (corners, expected) in [
    ("0 0, 6 0, 6 6, 0 6", "accepted"),
    ("1 0, 5 0, 6 1, 6 5, 5 6, 1 6, 0 5, 0 1", "accepted"),
    ("0 0, 40 0, 0 20", "slot"),  // a corner of less than 30 degrees
    ("0 0, 30 0, 0 20", "accepted"),

    // A tab's two sides are close, but the cutter goes round the whole hole between them.
    ("0 0, 6 0, 6 0.5, 7 0.5, 7 0, 13 0, 13 7, 0 7", "accepted"),
    ("0 0, 4 0.5, 4 0, 10 0, 10 7, 0 7", "accepted"),

    // Shallow slots, whose floors the cutter touches
    ("0 0, 1 0, 1 -1, 6.9 -1, 6.9 0, 8 0, 8 7, 0 7", "slot"),
    ("0 0, 1 0, 1 -1, 7 -1, 7 0, 8 0, 8 7, 0 7", "accepted"),
    ("0 0, 5 0, 5 0.5, 6 0.5, 6 0, 12 0, 12 7, 0 7", "slot"),

    // A dovetail that the outside refuses too. The cutter turns right round between the hole's
    // walls.
    ("0 0, 0.6 0, 0.5 -0.2, 5.7 -0.2, 5.6 0, 7.2 0, 7.2 11, 0 11, 0 3.8, 0.4 3.8", "slot"),

    // Necks
    ("0 0, 20 0, 20 8, 24 8, 24 0, 44 0, 44 20, 24 20, 24 12, 20 12, 20 20, 0 20", "slot"),
    ("0 0, 20 0, 20 7, 24 7, 24 0, 44 0, 44 20, 24 20, 24 13, 20 13, 20 20, 0 20", "accepted"),
    ("0 0, 40 0, 40 6.01, 20 5.999, 0 6.01", "slot"),
  ] {
    expect_of_hole_however_drawn(corners, expected, edit rng)
  }
}

test "a neck is a slot even if it's so slight that what's behind it looks like a round end" {
  // Two half circles, 20 mm apart, that a cutter of 200 mm fits. Their sides bend in by 0.08
  // degrees.
  half = draw.arc(vec2(10.0, 0.0), 100.005, -pi / 2, pi, 200) + [vec2(0.0, 99.998)]
  pinched = draw.hole(draw.through(half + half.map(corner => -corner)))
  expect narrow_features(pinched, 1_000_000).map(feature => feature.kind) == [:slot]
  expect narrow_features(pinched, 999_900) == []
}

// This is about the harm, and knows nothing of necks or slots.
test "a hole is refused, or its lap passes wherever the cutter could touch an edge" (seed: u32) {
  var rng = random.new(seed)
  for _ in 0..10 {
    // A few corners, with a gentle wave in them, leave rooms that are hard to tell apart.
    (count, wave) = (rng.between(4, 30), 10.0.pow(-3 * rng.float()))
    stretch = 1 + rng.float().powi(2)
    corners = draw.circle(count, 4).map(corner => {
      vec2(corner.x * stretch, corner.y) * (1 + wave * (rng.float() - 0.5))
    })

    outline = if rng.chance(0.3) {
      draw.tangle(edit rng, 1, 0.3).as_hole(0)
    } else {
      draw.hole(draw.through(corners))
    }

    radius = 40_000 * (1 - rng.float().powi(2) * 0.95)
    lap = rolling.roll(outline, radius) else continue
    if not narrow_features(outline, radius).is_empty() { continue }
    for place in model.rooms(outline, radius) {
      expect lap.path.moves.any(move => {
        (place - nearest_between(place, move.from.vector(), move.to.vector())).length() <= 10
      })
    }
  }
}
