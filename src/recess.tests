// Which places are slots, which are notches, and which are just inside corners.
import math { pi }
import random
import vectors { vec2 }
import server/scenarios { run_command }
import ./draw
import ./main { expect_output, with_tool }
import ./measure { nearest_between }
import ./model
import ./rolling
import ./verdicts { expect_however_drawn, lines_of, narrow_features, plate_verdict }

// --- By how the outline turns ---

test kind_of {
  [90.0]                             => :inside_corner
  [149.0]                            => :inside_corner
  [151.0]                            => :slot  // a V that's almost parallel
  [45.0, 45.0]                       => :inside_corner  // a chamfer
  [90.0, -90.0]                      => :inside_corner  // a low step
  [-90.0, 45.0]                      => :inside_corner  // a low step down to a slope, which has just one lip
  [45.0, -90.0]                      => :inside_corner
  [-5.0, -5.0, 90.0, -5.0, -5.0]     => :inside_corner  // the crease between two lobes
  [-90.0, 90.0, 90.0, -90.0]         => :slot
  [90.0, 90.0, -90.0]                => :slot  // at the foot of a tall wall
  [88.0, 88.0]                       => :slot  // with sloping walls
  [-45.0, 90.0, -45.0]               => :notch
  [-10.0, -10.0, 40.0, -10.0, -10.0] => :notch  // with rounded lips
  [-60.0, 60.0, 60.0, -60.0]         => :notch  // with a flat floor
}

type Turn = Int where -170 <= it <= 170

test "a feature is of the same kind from either end" (turns: List<Turn>) {
  degrees = turns.map(turn => F64(turn))
  expect kind_of(degrees) == kind_of(degrees.reversed())
}

test plate_verdict {
  "10 20, 10 5, 16 5, 16 20"                           => "accepted"  // exactly the cutter's width
  "10 20, 10 5, 15.9998 5, 15.9998 20"                 => "slot"
  "10 20, 10 19.9992, 10.1 19.9992, 10.1 20"           => "accepted"  // within the tolerance
  "10 20, 10 19.998, 10.1 19.998, 10.1 20"             => "slot"
  "10 20, 11 5, 16 5, 17 20"                           => "slot"  // wide enough at the top, but not at the floor
  "20 20, 20 15, 9 15, 9 3, 35 3, 35 15, 24 15, 24 20" => "slot"  // a chamber behind a neck
  "20 20, 20 15, 9 15, 9 3, 35 3, 35 15, 27 15, 27 20" => "accepted"
  "20 20, 20 15, 9 15, 9 12, 27 12, 27 20"             => "slot"  // a side passage off a wide slot
  "10 20, 10 40, 20 40, 20 10, 24 10, 24 20"           => "slot"  // at the foot of a tall wall
  "10 20, 11 19, 12 20"                                => "notch"
  "10 20, 20 10, 30 20"                                => "accepted"  // a V that the cutter enters
  "10 20, 10 20.5, 30 20.5, 30 20"                     => "accepted"  // low steps
  "10 20, 10 5, 12 5, 12 20, 30 20, 31 19, 32 20"      => "slot notch"
}

// --- Slots that the cutter just fits ---

test "a slot of 1/4 inch is cut there and back by a cutter of 1/4 inch" with scenarios {
  drawing = "0 0, 0 20, 10 20, 10 8, 16.35 8, 16.35 20, 30 20, 30 0"
  stdout = """
    # radius 3.175 mm, tolerance 0.001 mm
    # 1.3151 mm is left in the inside corner at line 4 (10, 8)
    # 1.3151 mm is left in the inside corner at line 5 (16.35, 8)
    line -3.175 0 -3.175 20
    arc -3.175 20 0 23.175 0 20
    line 0 23.175 10 23.175
    arc 10 23.175 13.175 20 10 20
    line 13.175 20 13.175 11.175
    line 13.175 11.175 13.175 20
    arc 13.175 20 16.35 23.175 16.35 20
    line 16.35 23.175 30 23.175
    arc 30 23.175 33.175 20 30 20
    line 33.175 20 33.175 0
    arc 33.175 0 30 -3.175 30 0
    line 30 -3.175 0 -3.175
    arc 0 -3.175 -3.175 0 0 0

    """
  expect_output("path - --radius 3.175", drawing, stdout)
}

test "a cutter of 3/16 inch is let into a slot of 3/16 inch that lies at an angle" with scenarios {
  turned = """
    0 0
    -1.046719 19.972591
    8.939576 20.495950
    9.567608 8.512396
    14.323581 8.761646
    13.695549 20.745200
    28.912167 21.542669
    29.958886 1.570079
    """
  with_tool(() => {
    expect run_command("path - -r 2.38125", input: turned).stderr == ""
    expect not run_command("compare - -r 2.38125", input: turned).stdout.contains("refused")
  })
}

test "at any angle, just the slots that are narrower than the cutter are named" (seed: u32) {
  var rng = random.new(seed), corners: List<(F64, F64)> = [(0, 0), (0, 20)]
  var narrow = List<(Int, Int)>()
  for slot in 0..rng.between(1, 5) {
    width = rng.choice([0.01, 3.0, 5.999, 6.0, 6.0, 6.001, 9.0]) else panic("there are widths")
    (left, floor) = (F64(10 * slot) + 0.5, 20 - 0.01 * 1_900.0.pow(rng.float()))
    if width < 6 { narrow.push((corners.size + 1, corners.size + 4)) }
    corners.extend([(left, 20), (left, floor), (left + width, floor), (left + width, 20)])
  }

  corners.extend([(60, 20), (60, 0)])
  angle = 7 * rng.float()
  outline = draw.outline(draw.through(draw.turned(draw.points(corners), angle)))

  features = narrow_features(outline)
  expect lines_of(features).sorted() == narrow
}

test "a tapered slot is cut if the cutter gets between its walls and down to its floor" {
  expect plate_verdict("10 20, 12 5, 17.5 5, 19.5 20") == "accepted"

  // It stops 0.2 mm above the floor.
  expect plate_verdict("10 20, 12 5, 17.2 5, 19.2 20") == "slot"
}

// --- Round ends ---

fn round_ended_slot(edges: Int, radius: F64) -> Text {
  end = draw.arc(vec2(13.0, 10.0), radius, pi, pi, edges)
  "{13 - radius} 20, {draw.through(end)}, {13 + radius} 20"
}

test "a slot with a round end is cut if the cutter fits it, however the end is divided" {
  (edges, radius) = (each(6, 8, 16, 64, 500), each(2.99, 3.0, 3.005))
  expect plate_verdict(round_ended_slot(edges, radius))
    == if radius < 3 { "slot" } else { "accepted" }
}

test "a slot with a round end is cut if the cutter fits it, however it's drawn" (seed: u32) {
  var rng = random.new(seed)
  (edges, radius) =
    (rng.between(6, 64), rng.choice([2.99, 3.0, 3.005]) else panic("there are radii"))
  expect_however_drawn(
    round_ended_slot(edges, radius),
    if radius < 3 { "slot" } else { "accepted" },
    edit rng,
  )
}

test "a coarse round end is cut though the cutter stops 0.5 mm short of it, between its sides" {
  top = "26.98 20, 27.297 18.198, 28.932 16.826, 31.067 16.826, 32.702 18.198, 33.019 20"
  expect plate_verdict(top) == "accepted"
}

// --- Necks ---

test "a neck is a slot even if it's so slight that what's behind it looks like a round end" {
  // Two half circles, 20 mm apart, that a cutter of 200 mm fits. Their sides bend in by 0.08
  // degrees.
  half = draw.arc(vec2(10.0, 0.0), 100.005, -pi / 2, pi, 200) + [vec2(0.0, 99.998)]
  pinched = draw.hole(draw.through(half + half.map(corner => -corner)))
  expect narrow_features(pinched, 1_000_000).map(feature => feature.kind) == [:slot]
  expect narrow_features(pinched, 999_900) == []
}

// This is about the harm, and knows nothing of necks or slots.
test "a hole is refused, or its lap passes wherever the cutter could touch an edge" (seed: u32) {
  var rng = random.new(seed)
  for _ in 0..10 {
    // A few corners, with a gentle wave in them, leave rooms that are hard to tell apart.
    (count, wave) = (rng.between(4, 30), 10.0.pow(-3 * rng.float()))
    stretch = 1 + rng.float().powi(2)
    corners = draw.circle(count, 4).map(corner => {
      vec2(corner.x * stretch, corner.y) * (1 + wave * (rng.float() - 0.5))
    })

    outline = if rng.chance(0.3) {
      draw.tangle(edit rng, 1, 0.3).as_hole(0)
    } else {
      draw.hole(draw.through(corners))
    }

    radius = 40_000 * (1 - rng.float().powi(2) * 0.95)
    lap = rolling.roll(outline, radius) else continue
    if not narrow_features(outline, radius).is_empty() { continue }
    for place in model.rooms(outline, radius) {
      expect lap.path.moves.any(move => {
        (place - nearest_between(place, move.from.vector(), move.to.vector())).length() <= 10
      })
    }
  }
}
