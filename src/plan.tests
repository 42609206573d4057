import math { pi }
import random
import vectors { vec2 }
import ./draw
import ./grid { Vector }
import ./model
import ./verdicts { expect_however_drawn, lines_of, narrow_features, plate_verdict, verdict }

test plate_verdict {
  "10 20, 10 5, 16 5, 16 20"                           => "accepted"  // exactly the cutter's width
  "10 20, 10 5, 15.9998 5, 15.9998 20"                 => "slot"
  "10 20, 10 19.9992, 10.1 19.9992, 10.1 20"           => "accepted"  // a scratch within the tolerance
  "10 20, 10 19.998, 10.1 19.998, 10.1 20"             => "slot"
  "10 20, 11 5, 16 5, 17 20"                           => "slot"  // wide enough at the top, but not at the floor
  "20 20, 20 15, 9 15, 9 3, 35 3, 35 15, 24 15, 24 20" => "slot"  // a chamber behind a neck
  "20 20, 20 15, 9 15, 9 3, 35 3, 35 15, 27 15, 27 20" => "accepted"
  "20 20, 20 15, 9 15, 9 12, 27 12, 27 20"             => "slot"  // a side passage off a wide slot
  "10 20, 10 40, 20 40, 20 10, 24 10, 24 20"           => "slot"  // at the foot of a tall wall
  "10 20, 11 19, 12 20"                                => "notch"
  "10 20, 20 10, 30 20"                                => "accepted"  // a V that the cutter enters
  "10 20, 10 20.5, 30 20.5, 30 20"                     => "accepted"  // low steps
  "10 20, 10 5, 12 5, 12 20, 30 20, 31 19, 32 20"      => "slot notch"
}

test "a verdict is the same when the part is turned, mirrored or drawn with more points" (
  seed: u32,
) {
  var rng = random.new(seed)
  for (top, expected) in [
    ("10 20, 10 5, 16 5, 16 20", "accepted"),
    ("10 20, 10 5, 15.999 5, 15.999 20", "slot"),
    ("10 20, 10 19.997, 10.1 19.997, 10.1 20", "slot"),
    ("10 20, 12 5, 17.2 5, 19.2 20", "slot"),
    ("20 20, 20 15, 9 15, 9 3, 35 3, 35 15, 24 15, 24 20", "slot"),
    ("20 20, 20 15, 9 15, 9 3, 35 3, 35 15, 26 15, 26 20", "accepted"),
    ("10 20, 11 19, 12 20", "notch"),
    ("10 20, 20 10, 30 20", "accepted"),
    ("10 20, 10 20.5, 30 20.5, 30 20", "accepted"),
    ("10 20, 10 19.7, 20 9.7, 30 19.7, 30 20", "accepted"),  // a wide V below low steps

    // These are right at a limit.
    ("10 20, 14.019238 5, 18.038476 20", "slot"),              // a V of 30 degrees
    ("10 20, 10.5 19.866025, 11 20", "notch"),                 // lips of 15 degrees
    ("10 20, 10 23, 13 23, 13 26, 16 26, 16 20", "accepted"),  // stairs of just the cutter's radius
    ("10 20, 10 22.9, 12.9 22.9, 12.9 25.8, 16 25.8, 16 20", "notch"),
  ] {
    expect_however_drawn(top, expected, edit rng)
  }
}

test "an inside corner that's drawn three times isn't a slot" {
  expect plate_verdict("10 20, 10 10, 10.0002 10.0001, 10.0001 10.0001, 30 15, 30 20") == "accepted"
}

test "a verdict is the same when any corner is a huddle of points" (seed: u32) {
  var rng = random.new(seed)
  for (top, expected) in [
    ("10 20, 10 10, 30 15, 30 20", "accepted"),
    ("10 20, 10 20.5, 30 20.5, 30 20", "accepted"),
    ("0.5 19, 30 19, 30 20", "accepted"),  // a low step from a corner of the plate
    ("10 20, 10 19, 15 19, 15 20", "slot"),
    ("1 19, 2 20", "notch"),
    ("10 20, 11 19, 12 20", "notch"),
  ] {
    for _ in 0..20 {
      angle = 7 * rng.float()
      var corners = draw.turned(draw.corners_in(draw.plate(top)), angle)
      at = rng.below(corners.size)
      center = corners[at]
      for _ in 0..rng.between(2, 4) {
        corners.insert(at, center + vec2(rng.float() - 0.5, rng.float() - 0.5) * 0.0003)
      }

      drawing = draw.through(corners)
      outline = draw.outline(drawing) catch _ { continue }  // The huddle may touch itself.
      expect (drawing, verdict(outline)) == (drawing, expected)
    }
  }
}

// A wall at about x = 0, from a floor at y = 0 to y = 10. It may lean either way, and has a few
// ledges and undercuts near its foot.
fn ragged_wall(edit rng: random.Rng) -> List<Vector> {
  heights = [0.0] + List.filled_by(rng.below(5), _ => 0.1 + 1.5 * rng.float()).sorted()
  heights.map(height => vec2(0.8 * rng.float() - 0.5, height))
    + [vec2(0.3 * rng.float() - 0.2, 10.0), vec2(12.0, 10.0)]
}

// This has no idea which slots are too narrow.
test "any slot gets the same refusal in a hole's wall as on the outside" (seed: u32) {
  var rng = random.new(seed)
  for _ in 0..50 {
    top = draw.slot_between(ragged_wall(edit rng), ragged_wall(edit rng), 5.9 + 0.6 * rng.float())
    drawing = "0 60, 0 20, {top}, 60 20, 60 60"
    [outside, in_hole] = [draw.outline(draw.plate(top)), draw.hole(drawing)].map(outline => {
      narrow_features(outline).map(feature => feature.message()).sorted()
    }) else panic("there are two")

    expect (top, in_hole) == (top, outside)
  }
}

test "a tapered slot is cut if the cutter gets between its walls and down to its floor" {
  expect plate_verdict("10 20, 12 5, 17.5 5, 19.5 20") == "accepted"

  // It stops 0.2 mm above the floor.
  expect plate_verdict("10 20, 12 5, 17.2 5, 19.2 20") == "slot"
}

fn round_ended_slot(edges: Int, radius: F64) -> Text {
  end = draw.arc(vec2(13.0, 10.0), radius, pi, pi, edges)
  "{13 - radius} 20, {draw.through(end)}, {13 + radius} 20"
}

test "a slot with a round end is cut if the cutter fits it, however the end is divided" {
  (edges, radius) = (each(6, 8, 16, 64, 500), each(2.99, 3.0, 3.005))
  expect plate_verdict(round_ended_slot(edges, radius))
    == if radius < 3 { "slot" } else { "accepted" }
}

test "and however that slot is drawn" (seed: u32) {
  var rng = random.new(seed)
  (edges, radius) =
    (rng.between(6, 64), rng.choice([2.99, 3.0, 3.005]) else panic("there are radii"))
  expect_however_drawn(
    round_ended_slot(edges, radius),
    if radius < 3 { "slot" } else { "accepted" },
    edit rng,
  )
}

test "at any angle, just the slots that are narrower than the cutter are named" (seed: u32) {
  var rng = random.new(seed), corners: List<(F64, F64)> = [(0, 0), (0, 20)]
  var narrow = List<(Int, Int)>()
  for slot in 0..rng.between(1, 5) {
    width = rng.choice([0.01, 3.0, 5.999, 6.0, 6.0, 6.001, 9.0]) else panic("there are widths")
    (left, floor) = (F64(10 * slot) + 0.5, 20 - 0.01 * 1_900.0.pow(rng.float()))
    if width < 6 { narrow.push((corners.size + 1, corners.size + 4)) }
    corners.extend([(left, 20), (left, floor), (left + width, floor), (left + width, 20)])
  }

  corners.extend([(60, 20), (60, 0)])
  angle = 7 * rng.float()
  outline = draw.outline(draw.through(draw.turned(draw.points(corners), angle)))

  features = narrow_features(outline)
  expect lines_of(features).sorted() == narrow
}

test "a tangle is accepted or refused alike, however it's drawn" (seed: u32) {
  var rng = random.new(seed)
  (outline, radius) = (
    draw.tangle(edit rng, 1, 0),
    rng.choice([1_000.0, 2_300.0, 6_100.0, 13_000.0, 31_000.0]) else panic("there are radii"),
  )
  is_accepted = narrow_features(outline, radius).is_empty()

  // Rounding may decide for a part that's very near a limit.
  for other in [radius * 98 / 100, radius * 102 / 100] {
    if narrow_features(outline, other).is_empty() != is_accepted { return }
  }

  corners = draw.corners_of(outline)
  for _ in 0..3 {
    redrawn = draw.outline(draw.redrawn(corners, edit rng)) catch _ { continue }
    expect narrow_features(redrawn, radius).is_empty() == is_accepted
  }
}

// This is about the harm, and knows nothing of slots or lips.
test "an accepted path never leaves more than it says, or more than a few radii" (seed: u32) {
  var rng = random.new(seed)
  outline = draw.tangle(edit rng, 1, 0)
  radius = rng.choice([300.0, 1_000.0, 2_500.0, 5_000.0, 15_000.0]) else panic("there are radii")
  cut = (Plan.around(draw.alone(outline), radius) catch _ { return }).cuts[0]
  expect model.is_right(cut.path, outline, radius)

  admitted = cut.inside_corners.map(corner => corner.depth).max() else 0.0
  expect admitted < 4 * radius
  for corner in outline.corners {
    reach = radius + 10 + admitted
    expect cut.path.moves.any(
      move => (move.from.vector() - corner.point.vector()).length() <= reach
    )
  }
}

test "a hole doesn't change the outside's lap or its verdict, however thin the metal is" {
  solid = "0 0, 0 20, 10 20, 10 19.5, 13.2 19.5, 15.7 22, 15.7 30, 40 30, 40 0"

  // The slot's far wall is looked at behind its foot, at a place that's in this hole.
  holed = "{solid}, hole, 15 5, 15 21, 30 21, 30 5"
  for radius in [20_000.0, 30_000.0] {
    outcomes = [solid, holed].map(drawing => {
      workpiece = draw.part(drawing)
      plan = Plan.around(workpiece, radius) catch e {
        return e.refusals.map(refusal => refusal.message())
      }

      plan.cuts[plan.cuts.size - 1].path.moves.map(move => move.text())
    })

    expect outcomes[0] == outcomes[1]
  }
}

test "each hole of an accepted part has its own right lap, and lifts join them" (seed: u32) {
  var rng = random.new(seed)
  (workpiece, radius) = (draw.perforated(edit rng), F64(rng.between(100, 30_000)))
  plan = Plan.around(workpiece, radius) catch _ { return }
  for i, outline in workpiece.outlines {
    path = plan.cuts[i].path
    if outline.hole is none {
      expect model.is_right(path, outline, radius)
    } else {
      expect model.is_right_inside(path, outline, radius)
    }
  }

  moves =
    plan.text().lines().filter(line => not line.starts_with("#")).map(line => line.words().list())
  expect moves.count(move => move[0] == "lift") == workpiece.outlines.size - 1
  for i in 1..moves.size { expect moves[i][1..3] == moves[i - 1][3..5] }
}

test "a lead adds a line at each end of a lap, and changes nothing else" (seed: u32) {
  var rng = random.new(seed)
  workpiece = if rng.chance(0.5) {
    draw.perforated(edit rng)
  } else {
    draw.alone(draw.tangle(edit rng, 3, 0).as_hole(0))
  }

  (radius, lead) = (100 + 30_000 * rng.float().powi(3), 1_000_000 * rng.float().powi(3))
  plain = Plan.around(workpiece, radius) catch _ {
    expect Plan.around(workpiece, radius, lead) fails TooNarrow { .. }
    return
  }

  plan = Plan.around(workpiece, radius, lead)
  for i, cut in plan.cuts {
    (moves, without) = (cut.path.moves, plain.cuts[i].path.moves)
    expect cut.inside_corners == plain.cuts[i].inside_corners
    expect moves == without or moves[1..moves.size - 1] == without
    if moves != without {
      expect model.approach_to_part(workpiece, moves[0].from.vector(), moves[0].to.vector())
        >= radius - 10
    }
  }

  moves =
    plan.text().lines().filter(line => not line.starts_with("#")).map(line => line.words().list())
  for i in 1..moves.size { expect moves[i][1..3] == moves[i - 1][3..5] }
}

// How far the cutter is from the part where it goes down for each lap, and whether the line above
// says that it's close. This goes by the printed text alone.
fn entries(workpiece: Workpiece, plan: Plan) -> List<(F64, Bool)> {
  text = plan.text()
  lines = text.lines()
  var found = List<(F64, Bool)>()
  for i, line in lines {
    [kind, x, y, ..] = line.words().list() else continue
    if not (kind is "line" | "arc" and lines[i - 1].starts_with("#")) { continue }

    [at_x, at_y] =
      [x, y].map(word => word.to_float() else panic("it's a number")) else panic("there are two")
    place = vec2(at_x, at_y) * 10_000
    gap = model.approach_to_part(workpiece, place, place) - plan.radius
    found.push((gap, lines[i - 1] == "# the cutter goes down close to the wall"))
  }

  expect found.size == workpiece.outlines.size
  expect text.count("goes down") == found.count(entry => entry.1)
  found
}

// This is about the harm, and knows nothing of where an entry should be.
test "with a lead, the output says so just where the cutter goes down close to a wall" (seed: u32) {
  var rng = random.new(seed)
  for _ in 0..5 {
    workpiece = if rng.chance(0.7) {
      draw.perforated(edit rng)
    } else {
      draw.alone(draw.tangle(edit rng, 3, 0).as_hole(0))
    }

    (radius, lead) = (100 + 30_000 * rng.float().powi(3), 10.0.pow(2 + 4 * rng.float()))
    plain = Plan.around(workpiece, radius) catch _ { continue }
    expect entries(workpiece, plain).all(entry => not entry.1)
    for (gap, is_pointed_out) in entries(workpiece, Plan.around(workpiece, radius, lead)) {
      expect if is_pointed_out { gap < 1_010 } else { gap > 990 }
    }
  }
}

// And this knows only that it made the window far larger than the cutter.
test "a roomy window gets an entry that's clear of its walls, wherever its middle is" (seed: u32) {
  var rng = random.new(seed)
  (wide, tall) = (40 + 15 * rng.float(), 40 + 15 * rng.float())
  for shape in [
    [(0.0, 0.0), (wide, 0.0), (wide, tall)][..],
    [(0.0, 0.0), (wide, 0.0), (wide, 12.0), (12.0, 12.0), (12.0, tall), (0.0, tall)][..],
    [(0.0, 0.0), (wide, 0.0), (wide, tall), (0.0, tall), (0.0, tall - 12), (25.0, 20.0)][..],
  ] {
    drawing = draw.redrawn(draw.points(shape), edit rng)
    window = draw.alone(draw.hole(drawing) catch _ { continue })
    plan = Plan.around(window, 30_000, 10.0.pow(4 + 2 * rng.float()))
    [(gap, is_pointed_out)] = entries(window, plan) else panic("there's one lap")

    // On a wall that's upright but for rounding, a lap may start just beside a corner. The way
    // that's square to the lap then runs along the corner's other wall.
    lap = Plan.around(window, 30_000).cuts[0].path.moves
    starts_on_an_upright = [lap[0], lap[lap.size - 1]].all(move => {
      way = move.to.minus(move.from)
      way.x.abs() <= 2 + way.y.abs() / 100
    })

    expect gap > 990 or (starts_on_an_upright and is_pointed_out)
  }
}
