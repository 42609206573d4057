// A slot whose floor the cutter touches is judged by its width.
import math { pi }
import random
import vectors { vec2 }
import ./draw
import ./verdicts {
  expect_however_drawn, lines_of, narrow_features, plate_features, plate_verdict, verdict,
}

// --- Its width ---

test "a slot is too narrow even if it's so shallow that the cutter touches its floor" {
  expect plate_verdict("10 20, 10 18, 15.9 18, 15.9 20") == "slot"
  expect plate_verdict("10 20, 10 18, 16 18, 16 20") == "accepted"
  expect plate_verdict("10 20, 10 40, 20 40, 20 19.5, 25.5 19.5, 25.5 20") == "slot"

  // within the tolerance
  expect plate_verdict("10 20, 10 19.9992, 14 19.9992, 14 20") == "accepted"
}

test "a shallow slot is judged by its width, whatever the shape of its floor" {
  height = each(19.0001, 18.9999, 19.001, 18.999, 19.1, 18.9, 18.5)
  expect plate_verdict("10 20, 10 19, 12.5 {height}, 15 19, 15 20") == "slot"
  expect plate_verdict("10 20, 10 19, 12.5 {height}, 16 19, 16 20") == "accepted"
}

test "a shallow slot is judged by its width, whatever its lips, and however it's drawn" (
  seed: u32,
) {
  var rng = random.new(seed)
  for (top, expected) in [
    ("10 20, 10 19, 15 19, 15 20", "slot"),
    ("10 20, 10 19.99, 15.999 19.99, 15.999 20", "slot"),
    ("10 20, 10 19.99, 16 19.99, 16 20", "accepted"),
    ("9.8 20, 10 19.8, 10 19, 15 19, 15 19.8, 15.2 20", "slot"),  // chamfered lips
    ("9.8 20, 10 19.8, 10 19, 16 19, 16 19.8, 16.2 20", "accepted"),
    ("10 20, 10 19.2, 10.2 19, 15.8 19, 16 19.2, 16 20", "accepted"),  // a chamfered floor
    ("10 20, 10 19.7, 12.95 16.75, 15.9 19.7, 15.9 20", "slot"),       // a pointed floor
    ("10 20, 10 19.7, 13 16.7, 16 19.7, 16 20", "accepted"),
    ("10 20, 10 19.9, 15.9 18, 15.9 20", "slot"),  // a sloping floor
    ("10 20, 9.5 19, 16.4 19, 15.9 20", "slot"),   // a dovetail
    ("10 20, 9.5 19, 16.5 19, 16 20", "accepted"),
    ("10 20, 10.2 19, 15.7 19, 15.9 20", "slot"),  // a taper
    ("10 20, 10.2 19, 15.8 19, 16 20", "accepted"),
    ("10 20, 12 5, 17.5 5, 19.5 20", "accepted"),
    ("10 20, 10 40, 20 40, 20 19.5, 25.999 19.5, 25.999 20", "slot"),  // at the foot of a tall wall
    ("10 20, 10 40, 20 40, 20 19.5, 26 19.5, 26 20", "accepted"),
    ("10 20, 10 40, 20 40, 20 19.5, 21 19.4, 26 19.5, 26 20", "accepted"),
  ] {
    expect_however_drawn(top, expected, edit rng)
  }
}

test "a shallow slot is measured between its walls, and not its roundings" {
  for (top, expected) in [
    // 5.9 mm wide, with lips that are rounded to 1 mm
    (
      "9 20, 9.3827 19.9239, 9.7071 19.7071, 9.9239 19.3827, 10 19, 10 18, "
        + "15.9 18, 15.9 19, 15.9761 19.3827, 16.1929 19.7071, 16.5173 19.9239, 16.9 20",
      "slot",
    ),

    // A dovetail whose neck is 5.9 mm, and whose walls lean more below it
    ("10 20, 9.9 19.5, 9.4 19, 16.5 19, 16 19.5, 15.9 20", "slot"),

    // 5.7 mm wide, with a chamfer at the foot of one wall that's taller than the other wall
    ("10 20, 10 19.5, 13.2 19.5, 15.7 22, 15.7 30, 20 30, 20 20", "slot"),

    // 6.1 mm wide, with a rounding there instead
    ("10 20, 10 19, 13.1 19, 15.2213 19.8787, 16.1 22, 16.1 30, 20 30, 20 20", "accepted"),
  ] {
    expect (top, plate_verdict(top)) == (top, expected)
  }
}

// This knows only how far apart it put the walls.
test "a slot with upright walls and any floor is refused just if it's too narrow" (seed: u32) {
  var rng = random.new(seed)
  width = rng.choice([1.0, 4.0, 5.5, 5.9, 6.0, 6.0, 6.001, 9.0]) else panic("there are widths")
  (depth, pieces) = (0.05 * 200.0.pow(rng.float()), rng.between(1, 12))
  (sag, ripple) = (min(depth, width) * (rng.float() - 0.5) / 4, 0.01 * rng.float().powi(4))
  floor = List.filled_by(pieces + 1, i => {
    share = F64(i) / F64(pieces)
    vec2(10 + width * share, 20 - depth - sag * (pi * share).sin() + ripple * rng.float())
  })

  top = "10 20, {draw.through(floor)}, {10 + width} 20"
  expect_however_drawn(top, if width < 6 { "slot" } else { "accepted" }, edit rng)
}

test "a slot with chamfers or roundings on walls of any height is refused just if it's too narrow" (
  seed: u32,
) {
  var rng = random.new(seed)
  width = rng.choice([5.0, 5.8, 5.9, 5.99, 6.0, 6.0, 6.01, 6.3]) else panic("there are widths")
  top = draw.slot_between(draw.upright_wall(edit rng), draw.upright_wall(edit rng), width)
  expect_however_drawn(top, if width < 6 { "slot" } else { "accepted" }, edit rng)
}

// --- Where it begins and ends ---

test "a low step isn't named as part of the slot beside it" {
  features = plate_features("5 20, 5 19, 14 19, 14 20, 15 20, 15 9, 16 9, 16 20")
  expect lines_of(features) == [(7, 10)]
}

test "a shallow slot that a hole's lap begins in is named once, and whole" {
  slotted = draw.hole("0 0, 20 0, 20 20, 0 20, 0 13, -1 13, -1.1 10, -1 7.5, 0 7.5")
  expect narrow_features(slotted)
      .map(feature => (feature.corners.0.line, feature.corners.1.line, feature.width))
    == [(5, 9, 55_000.0)]
}

test "a shallow slot with a point in the middle of its floor is named whole, at every angle" {
  angle = F64(each(0..90)).to_radians()
  corners = draw.corners_in(draw.plate("10 20, 10 19, 12.5 19, 15 19, 15 20"))
  outline = draw.outline(draw.through(draw.turned(corners, angle)))
  expect lines_of(narrow_features(outline)) == [(3, 7)]
}

// --- Close walls that the cutter gets past ---

test "a groove is cut if the cutter goes straight from a tight slot's walls to the groove's floor" {
  expect plate_verdict("20 20, 20 10, 20.5 10, 20.5 9, 25.5 9, 25.5 10, 26 10, 26 20") == "accepted"
}

test "a tall chamfer isn't taken for a wall, across from a low step that's clear of the real one" {
  top = "27 20, 27 18.18, 29.6 15, 31.069 14.552, 33.1 15.073, 33.092 15.087, 50 15.087, 50 20"
  expect plate_verdict(top) == "accepted"
}

test "an open slot is refused for a ledge that narrows it, though the cutter turns round in it" {
  expect plate_verdict("20 20, 20 10, 25.83 10, 25.83 10.75, 25.62 10.96, 26.1 10.96, 26.07 20")
    == "slot"
}

test "two steps that are in line, at opposite ends of a small hole's lap, aren't 0 mm apart" {
  expect verdict(draw.hole(draw.through_rounded(draw.circle(20_000, 5.9), 3))) == "accepted"
}
