// Where the cutter goes down. plan.tests has what a lead does to the rest of the path.
import random
import server/scenarios
import ./draw
import ./main { blank_lap, expect_output }
import ./model
import ./rolling

// The entry for a file's only outline, with a cutter whose radius is 3 mm.
fn entry_in(drawing: Str, lead_in_mm: F64) -> Text {
  outline = draw.outline(drawing)
  lap = rolling.roll(outline, 30_000) else panic("the cutter fits")
  find(lap.path, outline, 30_000, lead_in_mm * 10_000).fields()
}

// --- To the left of the outside, and toward a hole's middle ---

test entry_in {
  "0 0, 0 40, 60 40, 60 0", 0                      => "-3 0"
  "0 0, 0 40, 60 40, 60 0", 5                      => "-8 0"
  "0 0, 0 40, 60 40, 60 0", 0.00004                => "-3 0"
  "0 0, 0 40, 60 40, 60 0", 0.00006                => "-3.0001 0"
  "-10000 0, 0 40, 60 0", 100                      => "-10103 0"
  "hole, 10 10, 30 10, 30 30, 10 30", 2            => "14.4142 14.4142"
  "hole, 10 10, 30 10, 30 30, 10 30", 100          => "20 20"  // never past the middle
  "hole, 10 10, 30.0001 10, 30 30, 10 30", 100     => "20.0001 20"  // which is rounded
  "hole, 0 0, 30 0, 30 10, 29 19, 20 20, 0 20", 99 => "15 10"  // and isn't the corners' average
  "hole, 10 10, 30 10, 30 16, 10 16", 1.5          => "14.5 13"  // along a slot that just fits
  "hole, 0 0, 6 0, 6 6, 0 6", 5                    => "3 3"
}

test "with a lead, the cutter goes down to the left of the outside's start" with scenarios {
  stdout = """
    # radius 3 mm, tolerance 0.001 mm
    line -8 0 -3 0
    {blank_lap}
    line -3 0 -8 0

    """
  expect_output("path - --radius 3 --lead 5", draw.blank, stdout)
}

test "an entry is never past its hole's middle" with scenarios {
  drawing = "hole, 0 0, 44 0, 44 20, 30 34, 0 34, hole, 50 0, 58 0, 58 6, 50 6"
  stdout = """
    # radius 2 mm, tolerance 0.001 mm
    # hole at line 1
    # 0.8284 mm is left in the inside corner at line 2 (0, 0)
    # 0.8284 mm is left in the inside corner at line 3 (44, 0)
    # 0.1648 mm is left in the inside corner at line 4 (44, 20)
    # 0.1648 mm is left in the inside corner at line 5 (30, 34)
    # 0.8284 mm is left in the inside corner at line 6 (0, 34)
    line 6 5 2 2
    line 2 2 42 2
    line 42 2 42 19.1716
    line 42 19.1716 29.1716 32
    line 29.1716 32 2 32
    line 2 32 2 2
    line 2 2 6 5
    lift 6 5 54 3
    # hole at line 7
    # 0.8284 mm is left in the inside corner at line 8 (50, 0)
    # 0.8284 mm is left in the inside corner at line 9 (58, 0)
    # 0.8284 mm is left in the inside corner at line 10 (58, 6)
    # 0.8284 mm is left in the inside corner at line 11 (50, 6)
    line 54 3 52 2
    line 52 2 56 2
    line 56 2 56 4
    line 56 4 52 4
    line 52 4 52 2
    line 52 2 54 3

    """
  expect_output("path - --radius 2 --lead 5", drawing, stdout)
}

// --- Where the part is in the way ---

test "a lead that would come too close to the part goes halfway to where it would" {
  // The lap starts at (3, 3), and the cutter meets the corner (10, 10) at (7.8787, 7.8787).
  ell = "hole, 0 0, 40 0, 40 10, 10 10, 10 40, 0 40"
  expect entry_in(ell, 6.79) == "7.8013 7.8013"
  expect entry_in(ell, 6.81) == "5.4396 5.4396"  // The whole lead would end 0.09 mm from it.
  expect entry_in(ell, each(7.0, 15.0, 100.0)) == "5.4396 5.4396"
}

test "a hole whose middle is in the metal is cut with a shorter lead" with scenarios {
  drawing = "hole, 0 0, 40 0, 40 10, 10 10, 10 40, 0 40"
  stdout = """
    # radius 3 mm, tolerance 0.001 mm
    # hole at line 1
    # 1.2426 mm is left in the inside corner at line 2 (0, 0)
    # 1.2426 mm is left in the inside corner at line 3 (40, 0)
    # 1.2426 mm is left in the inside corner at line 4 (40, 10)
    # 1.2426 mm is left in the inside corner at line 6 (10, 40)
    # 1.2426 mm is left in the inside corner at line 7 (0, 40)
    line 5.4396 5.4396 3 3
    line 3 3 37 3
    line 37 3 37 7
    line 37 7 10 7
    arc 10 7 7 10 10 10
    line 7 10 7 37
    line 7 37 3 37
    line 3 37 3 3
    line 3 3 5.4396 5.4396

    """
  expect_output("path - --radius 3 --lead 20", drawing, stdout)
}

test "a lead stops short of a tongue of metal, though its entry would be in the waste beyond it" {
  tongue = "hole, 0 0, 60 0, 60 40, 12 40, 12 7, 10 7, 10 40, 0 40"
  expect entry_in(tongue, 100) == "5.1475 4.3521"
}

test "an entry is where the model puts it, unless the part is in the way" (seed: u32) {
  var rng = random.new(seed)
  for _ in 0..10 {
    part = draw.tangle(edit rng, 3, if rng.chance(0.5) { 0 } else { 7 * rng.float() })
    outline = if rng.chance(0.8) { part.as_hole(0) } else { part }
    (radius, lead) = (F64(rng.between(100, 30_000)), 1_000_000 * rng.float().powi(3))
    lap = (rolling.roll(outline, radius) else continue).path
    (start, part_of) = (lap.moves[0].from, draw.alone(outline))
    chosen = find(lap, outline, radius, lead).vector()

    // This is about the harm, and knows nothing of where an entry should be.
    expect model.approach_to_part(part_of, chosen, start.vector()) >= radius - 10

    wanted = model.entry(start.vector(), outline, lead)
    found = if outline.is_hole() {
      toward_middle(start, outline, radius, lead).vector()
    } else {
      chosen
    }

    expect model.approach_to_part(part_of, found, start.vector()) >= radius - 10
    if model.approach_to_part(part_of, wanted, start.vector()) > radius - 6 {
      expect (found - wanted).length() < 0.71
    } else if found != start.vector() and (found - wanted).length() >= 0.71 {
      way = wanted - start.vector()
      expect (found - start.vector()).cross(way).abs() < 0.71 * way.length()
      expect 0 < (found - start.vector()).dot(way) < way.length_squared() / 2 + way.length()
      expect model.distance_to(outline, found) > radius + 9.99
    }
  }
}

// --- The other way, for an entry that's close ---

test "a close entry gives way to one that halves the lap's corner, if that isn't close" {
  triangle = "hole, 0 0, 40 0, 40 30"
  expect entry_in(triangle, 2.5) == "11.3715 3.7905"
  expect entry_in(triangle, 0.3) == "8.9998 2.9999"  // It would be 0.095 mm from both walls.

  // The cutter would meet the far wall 29.5 mm along, and halfway there is between two steps.
  expect entry_in(triangle, each(15.0, 29.0)) == "23.0003 7.6667"
  expect entry_in(triangle, 100) == "23.0002 7.6667"

  // The lap turns right round at the end of a slot that the cutter just fits.
  keyhole = "hole, 0 0, 5 0, 5 -9, 30 -9, 30 40, 5 40, 5 6, 0 6"
  expect entry_in(keyhole, 6) == "9 3"
  expect entry_in(keyhole, 2) == "3 3"
}

test "a window whose middle is on a wall gets a lead that halves its lap's corner" with scenarios {
  drawing = "hole, 0 0, 40 0, 40 30"
  stdout = """
    # radius 3 mm, tolerance 0.001 mm
    # hole at line 1
    # 6.4866 mm is left in the inside corner at line 2 (0, 0)
    # 1.2426 mm is left in the inside corner at line 3 (40, 0)
    # 3.7081 mm is left in the inside corner at line 4 (40, 30)
    line 11.3715 3.7905 8.9998 2.9999
    line 8.9998 2.9999 37 3
    line 37 3 37.0001 24.0001
    line 37.0001 24.0001 8.9998 2.9999
    line 8.9998 2.9999 11.3715 3.7905

    """
  expect_output("path - --radius 3 --lead 2.5", drawing, stdout)
}

test "a window whose entry would only just clear a wall gets a lead that halves its lap's corner"
    with scenarios {
  drawing = "hole, 0 30, 0 42, 42 42, 42 0, 30 0, 30 30"
  stdout = """
    # radius 3 mm, tolerance 0.001 mm
    # hole at line 1
    # 1.2426 mm is left in the inside corner at line 2 (0, 30)
    # 1.2426 mm is left in the inside corner at line 3 (0, 42)
    # 1.2426 mm is left in the inside corner at line 4 (42, 42)
    # 1.2426 mm is left in the inside corner at line 5 (42, 0)
    # 1.2426 mm is left in the inside corner at line 6 (30, 0)
    line 4.4142 34.4142 3 33
    line 3 33 30 33
    arc 30 33 33 30 30 30
    line 33 30 33 3
    line 33 3 39 3
    line 39 3 39 39
    line 39 39 3 39
    line 3 39 3 33
    line 3 33 4.4142 34.4142

    """
  expect_output("path - --radius 3 --lead 2", drawing, stdout)
}

test "there's no lead if both ways go straight into a wall" {
  expect entry_in("hole, 0 0, 40 0, 40 40, 34 40, 34 6, 0 6", each(0.01, 5.0, 100.0)) == "3 3"
}

fn halving_degrees(departures: [path.Departure]) -> F64 {
  way = corner_bisector(Path.through(departures)) else panic("the lap goes somewhere")
  way.y.atan2(way.x).to_degrees().round_to(2)
}

test "a lap's corner is halved between its moves' directions at the start" {
  departures = [(0, 0), (1_000, 0), (1_000, 1_000)].map(((x, y)) => path.Departure {
    from: Point { x, y },
    center: none,
  })

  expect halving_degrees(departures) == 22.5

  // An arc sets off square to its radius, and not along its chord.
  arc = path.Departure { ..departures[0], center: Point { x: 500, y: -500 * 3 } }
  expect halving_degrees([arc] + departures[1..]) == 31.72

  // A move of one step is just rounding.
  blip = path.Departure { from: Point { x: 0, y: -1 }, center: none }
  expect halving_degrees([departures[0], blip] + departures[1..]) == 22.5

  // With no corner, the way is square to the lap.
  straight_on = path.Departure { from: Point { x: -1_000, y: 0 }, center: none }
  expect halving_degrees(departures + [straight_on]) == 90
}

test "a hole's entry only changes if it's close, and then just as the model says" (seed: u32) {
  var rng = random.new(seed)
  for _ in 0..10 {
    hole = draw.tangle(edit rng, 3, 7 * rng.float()).as_hole(0)
    (radius, lead) = (F64(rng.between(100, 30_000)), 1_000_000 * rng.float().powi(3))
    lap = (rolling.roll(hole, radius) else continue).path
    usual = toward_middle(lap.moves[0].from, hole, radius, lead).vector()
    chosen = find(lap, hole, radius, lead).vector()
    usual_gap = model.distance_to(hole, usual) - radius
    if usual_gap > 1_010 { expect chosen == usual }
    if chosen != usual { expect model.distance_to(hole, chosen) - radius > 990 }

    // The model can't tell the direction of a move that's only a few steps long.
    ends = [lap.moves[0], lap.moves[lap.moves.size - 1]]
    if usual_gap > 990 or ends.any(move => move.to.minus(move.from).vector().length() < 100) {
      continue
    }

    // Where the cutter grazes a wall, a step or two of clearance moves the meeting a long way.
    [nearest, farthest] = [5.0, 9.0].map(
      slack => model.other_entry(lap, hole, radius - slack, lead)
    ) else panic("there are two")
    gaps = [nearest, farthest].map(place => model.distance_to(hole, place) - radius)
    if gaps.all(gap => gap > 1_010) {
      expect (chosen - measure.nearest_between(chosen, nearest, farthest)).length() < 3
    } else if gaps.all(gap => gap < 990) {
      expect chosen == usual
    }
  }
}
