// The whole path: its laps and lifts, what a lead adds to it, and when it's withheld.
import random
import vectors { vec2 }
import server/scenarios
import ./draw
import ./main { blank_lap, expect_output, run_on, with_tool }
import ./model

// --- Laps and lifts ---

test "a window is cut first, and a lift leads to the outside" with scenarios {
  drawing = "{draw.blank}, hole, 10 10, 30 10, 30 30, 10 30"
  stdout = """
    # radius 3 mm, tolerance 0.001 mm
    # hole at line 5
    # 1.2426 mm is left in the inside corner at line 6 (10, 10)
    # 1.2426 mm is left in the inside corner at line 7 (30, 10)
    # 1.2426 mm is left in the inside corner at line 8 (30, 30)
    # 1.2426 mm is left in the inside corner at line 9 (10, 30)
    line 13 13 27 13
    line 27 13 27 27
    line 27 27 13 27
    line 13 27 13 13
    lift 13 13 -3 0
    # outside
    {blank_lap}

    """
  expect_output("path - --radius 3", drawing, stdout)
}

test "a hole in an endless sheet is the only lap" with scenarios {
  drawing = "hole # an L that's drawn clockwise, 40 10, 10 10, 10 40, 20 40, 20 20, 40 20"
  stdout = """
    # radius 2 mm, tolerance 0.001 mm
    # hole at line 1
    # 0.8284 mm is left in the inside corner at line 2 (40, 10)
    # 0.8284 mm is left in the inside corner at line 3 (10, 10)
    # 0.8284 mm is left in the inside corner at line 4 (10, 40)
    # 0.8284 mm is left in the inside corner at line 5 (20, 40)
    # 0.8284 mm is left in the inside corner at line 7 (40, 20)
    line 12 12 38 12
    line 38 12 38 18
    line 38 18 20 18
    arc 20 18 18 20 20 20
    line 18 20 18 38
    line 18 38 12 38
    line 12 38 12 12

    """
  expect_output("path - --radius 2", drawing, stdout)
}

test "holes that the cutter just fits are cut in the file's order" with scenarios {
  drawing = "{draw.blank}, hole, 50 20, 56 20, 56 26, 50 26, , hole, 10 0.5, 10 6.5, 30 6.5, 30 0.5"
  stdout = """
    # radius 3 mm, tolerance 0.001 mm
    # hole at line 5
    # 1.2426 mm is left in the inside corner at line 6 (50, 20)
    # 1.2426 mm is left in the inside corner at line 7 (56, 20)
    # 1.2426 mm is left in the inside corner at line 8 (56, 26)
    # 1.2426 mm is left in the inside corner at line 9 (50, 26)
    line 53 23 53 23
    lift 53 23 13 3.5
    # hole at line 11
    # 1.2426 mm is left in the inside corner at line 12 (10, 0.5)
    # 1.2426 mm is left in the inside corner at line 13 (10, 6.5)
    # 1.2426 mm is left in the inside corner at line 14 (30, 6.5)
    # 1.2426 mm is left in the inside corner at line 15 (30, 0.5)
    line 13 3.5 27 3.5
    line 27 3.5 13 3.5
    lift 13 3.5 -3 0
    # outside
    {blank_lap}

    """
  expect_output("path - --radius 3", drawing, stdout)
}

test "each hole of an accepted part has its own right lap, and lifts join them" (seed: u32) {
  var rng = random.new(seed)
  (workpiece, radius) = (draw.perforated(edit rng), F64(rng.between(100, 30_000)))
  plan = Plan.around(workpiece, radius) catch _ { return }
  for i, outline in workpiece.outlines {
    path = plan.cuts[i].path
    if outline.is_hole() {
      expect model.is_right_inside(path, outline, radius)
    } else {
      expect model.is_right(path, outline, radius)
    }
  }

  moves =
    plan.text().lines().filter(line => not line.starts_with("#")).map(line => line.words().list())
  expect moves.count(move => move[0] == "lift") == workpiece.outlines.size - 1
  for i in 1..moves.size { expect moves[i][1..3] == moves[i - 1][3..5] }
}

test "a hole doesn't change the outside's lap or its verdict, however thin the metal is" {
  solid = "0 0, 0 20, 10 20, 10 19.5, 13.2 19.5, 15.7 22, 15.7 30, 40 30, 40 0"

  // The slot's far wall is looked at behind its foot, at a place that's in this hole.
  holed = "{solid}, hole, 15 5, 15 21, 30 21, 30 5"
  for radius in [20_000.0, 30_000.0] {
    outcomes = [solid, holed].map(drawing => {
      workpiece = draw.part(drawing)
      plan = Plan.around(workpiece, radius) catch e {
        return e.refusals.map(refusal => refusal.message())
      }

      plan.cuts[plan.cuts.size - 1].path.moves.map(move => move.text())
    })

    expect outcomes[0] == outcomes[1]
  }
}

// --- Refusals ---

test "a hole that can't be cut withholds the whole path" with scenarios {
  with_tool(() => {
    for (drawing, exit_code, message) in [
      (
        "{draw.blank}, hole, 10 10, 20 10, 20 20, 10 20, hole, 30 10, 50 10, 50 15.9, 30 15.9",
        1,
        "the hole at line 10 is too small for the cutter",
      ),
      (
        "{draw.blank}, hole, 18 35, 18 30, 10 30, 10 10, 30 10, 30 30, 22 30, 22 35",
        1,
        "in the hole at line 5, the slot between lines 12 and 7 is too narrow",
      ),
      (
        "hole, 0 0, 20 0, 20 8, 24 8, 24 0, 44 0, 44 20, 24 20, 24 12, 20 12, 20 20, 0 20",
        1,
        "in the hole at line 1, the slot between lines ",
      ),
      (
        "{draw.blank}, hole, 5 5, 55 5, 55 35, 5 35, hole, 20 15, 40 15, 40 25, 20 25",
        2,
        "the hole at line 10 is inside the hole at line 5",
      ),
    ] {
      result = run_on("path - --radius 3", drawing)
      expect result.exit_code == exit_code and result.stdout == ""
      expect result.stderr.starts_with("cutter: {message}") and result.stderr.lines().size == 1
    }
  })
}

test "every outline's refusals are given, in the order of the laps" with scenarios {
  holes = "hole, 30 2, 58 2, 58 16, hole, 14 2, 22 2, 22 10, 14 10, hole, 2 2, 4 2, 2 4"
  drawing = "{draw.plate("10 20, 11 19, 12 20")}, {holes}"
  with_tool(() => {
    result = run_on("path - -r 3", drawing)
    expect result.exit_code == 1 and result.stdout == ""
    expect result.stderr.lines().map(line => Text(line.cut_text(" is too").0)) == [
      "cutter: in the hole at line 8, the slot at line 9",
      "cutter: the hole at line 17",
      "cutter: the notch between lines 3 and 5",
    ]
  })
}

// --- Leads ---

test "a hole's entry is toward its middle, and a lift goes from one entry to the next"
    with scenarios {
  drawing = "{draw.blank}, hole, 10 10, 30 10, 30 30, 10 30"
  stdout = """
    # radius 3 mm, tolerance 0.001 mm
    # hole at line 5
    # 1.2426 mm is left in the inside corner at line 6 (10, 10)
    # 1.2426 mm is left in the inside corner at line 7 (30, 10)
    # 1.2426 mm is left in the inside corner at line 8 (30, 30)
    # 1.2426 mm is left in the inside corner at line 9 (10, 30)
    line 14.4142 14.4142 13 13
    line 13 13 27 13
    line 27 13 27 27
    line 27 27 13 27
    line 13 27 13 13
    line 13 13 14.4142 14.4142
    lift 14.4142 14.4142 -5 0
    # outside
    line -5 0 -3 0
    {blank_lap}
    line -3 0 -5 0

    """
  expect_output("path - --radius 3 --lead 2", drawing, stdout)
}

test "a lap that starts at its entry gets no extra moves" with scenarios {
  drawing = "hole, 50 20, 56 20, 56 26, 50 26, hole, 10 10, 30 10, 30 16, 10 16"
  stdout = """
    # radius 3 mm, tolerance 0.001 mm
    # hole at line 1
    # 1.2426 mm is left in the inside corner at line 2 (50, 20)
    # 1.2426 mm is left in the inside corner at line 3 (56, 20)
    # 1.2426 mm is left in the inside corner at line 4 (56, 26)
    # 1.2426 mm is left in the inside corner at line 5 (50, 26)
    # the cutter goes down close to the wall
    line 53 23 53 23
    lift 53 23 14.5 13
    # hole at line 6
    # 1.2426 mm is left in the inside corner at line 7 (10, 10)
    # 1.2426 mm is left in the inside corner at line 8 (30, 10)
    # 1.2426 mm is left in the inside corner at line 9 (30, 16)
    # 1.2426 mm is left in the inside corner at line 10 (10, 16)
    # the cutter goes down close to the wall
    line 14.5 13 13 13
    line 13 13 27 13
    line 27 13 13 13
    line 13 13 14.5 13

    """
  expect_output("path - --radius 3 --lead 1.5", drawing, stdout)
}

test "a lead of 0 is no lead" with scenarios {
  drawing = "hole, 10 10, 30 10, 30 30, 10 30"
  stdout = """
    # radius 3 mm, tolerance 0.001 mm
    # hole at line 1
    # 1.2426 mm is left in the inside corner at line 2 (10, 10)
    # 1.2426 mm is left in the inside corner at line 3 (30, 10)
    # 1.2426 mm is left in the inside corner at line 4 (30, 30)
    # 1.2426 mm is left in the inside corner at line 5 (10, 30)
    line 13 13 27 13
    line 27 13 27 27
    line 27 27 13 27
    line 13 27 13 13

    """
  expect_output("path - --radius 3 --lead 0", drawing, stdout)
}

test "a lead adds a line at each end of a lap, and changes nothing else" (seed: u32) {
  var rng = random.new(seed)
  workpiece = if rng.chance(0.5) {
    draw.perforated(edit rng)
  } else {
    draw.alone(draw.tangle(edit rng, 3, 0).as_hole(0))
  }

  (radius, lead) = (100 + 30_000 * rng.float().powi(3), 1_000_000 * rng.float().powi(3))
  plain = Plan.around(workpiece, radius) catch _ {
    expect Plan.around(workpiece, radius, lead) fails TooNarrow { .. }
    return
  }

  plan = Plan.around(workpiece, radius, lead)
  for i, cut in plan.cuts {
    (moves, without) = (cut.path.moves, plain.cuts[i].path.moves)
    expect cut.inside_corners == plain.cuts[i].inside_corners
    expect moves == without or moves[1..moves.size - 1] == without
    if moves != without {
      expect model.approach_to_part(workpiece, moves[0].from.vector(), moves[0].to.vector())
        >= radius - 10
    }
  }

  moves =
    plan.text().lines().filter(line => not line.starts_with("#")).map(line => line.words().list())
  for i in 1..moves.size { expect moves[i][1..3] == moves[i - 1][3..5] }
}

// --- The comment on a close entry ---

test "a lap with no room for its entry says that the cutter goes down close" with scenarios {
  drawing = "{draw.blank}, hole, 10 10, 30 10, 30 16.1, 10 16.1"
  stdout = """
    # radius 3 mm, tolerance 0.001 mm
    # hole at line 5
    # 1.2426 mm is left in the inside corner at line 6 (10, 10)
    # 1.2426 mm is left in the inside corner at line 7 (30, 10)
    # 1.2426 mm is left in the inside corner at line 8 (30, 16.1)
    # 1.2426 mm is left in the inside corner at line 9 (10, 16.1)
    # the cutter goes down close to the wall
    line 14.9999 13.0143 13 13
    line 13 13 27 13
    line 27 13 27 13.1
    line 27 13.1 13 13.1
    line 13 13.1 13 13
    line 13 13 14.9999 13.0143
    lift 14.9999 13.0143 -5 0
    # outside
    line -5 0 -3 0
    {blank_lap}
    line -3 0 -5 0

    """
  expect_output("path - --radius 3 --lead 2", drawing, stdout)
}

test "a lead of 0.05 mm is still added to the outside's lap, below the comment" with scenarios {
  stdout = """
    # radius 3 mm, tolerance 0.001 mm
    # the cutter goes down close to the wall
    line -3.05 0 -3 0
    {blank_lap}
    line -3 0 -3.05 0

    """
  expect_output("path - --radius 3 --lead 0.05", draw.blank, stdout)
}

test "the outside's lap says that the cutter goes down close, with any lead under 0.1 mm"
    with scenarios {
  with_tool(() => {
    for (lead, first_line) in [
      ("0", "line -3 0 -3 40"),
      ("1e-20", "# the cutter goes down close to the wall"),
      ("0.098", "# the cutter goes down close to the wall"),
      ("0.1", "line -3.1 0 -3 0"),
    ] {
      expect run_on("path - -r 3 --lead {lead}", draw.blank).stdout.lines()[1] == first_line
    }
  })
}

// How far the cutter is from the part where it goes down for each lap, and whether the line above
// says that it's close. This goes by the printed text alone.
fn entries(workpiece: Workpiece, plan: Plan) -> List<(F64, Bool)> {
  text = plan.text()
  lines = text.lines()
  var found = List<(F64, Bool)>()
  for i, line in lines {
    [kind, x, y, ..] = line.words().list() else continue
    if not (kind is "line" | "arc" and lines[i - 1].starts_with("#")) { continue }

    [at_x, at_y] =
      [x, y].map(word => word.to_float() else panic("it's a number")) else panic("there are two")
    place = vec2(at_x, at_y) * 10_000
    gap = model.approach_to_part(workpiece, place, place) - plan.radius
    found.push((gap, lines[i - 1] == "# the cutter goes down close to the wall"))
  }

  expect found.size == workpiece.outlines.size
  expect text.count("goes down") == found.count(entry => entry.1)
  found
}

// This is about the harm, and knows nothing of where an entry should be.
test "with a lead, the output warns of just those entries that are close to a wall" (seed: u32) {
  var rng = random.new(seed)
  for _ in 0..5 {
    workpiece = if rng.chance(0.7) {
      draw.perforated(edit rng)
    } else {
      draw.alone(draw.tangle(edit rng, 3, 0).as_hole(0))
    }

    (radius, lead) = (100 + 30_000 * rng.float().powi(3), 10.0.pow(2 + 4 * rng.float()))
    plain = Plan.around(workpiece, radius) catch _ { continue }
    expect entries(workpiece, plain).all(entry => not entry.1)
    for (gap, is_pointed_out) in entries(workpiece, Plan.around(workpiece, radius, lead)) {
      expect if is_pointed_out { gap < 1_010 } else { gap > 990 }
    }
  }
}

// This knows only that it made the window far larger than the cutter.
test "a roomy window gets an entry that's clear of its walls, wherever its middle is" (seed: u32) {
  var rng = random.new(seed)
  (wide, tall) = (40 + 15 * rng.float(), 40 + 15 * rng.float())
  for shape in [
    [(0.0, 0.0), (wide, 0.0), (wide, tall)][..],
    [(0.0, 0.0), (wide, 0.0), (wide, 12.0), (12.0, 12.0), (12.0, tall), (0.0, tall)][..],
    [(0.0, 0.0), (wide, 0.0), (wide, tall), (0.0, tall), (0.0, tall - 12), (25.0, 20.0)][..],
  ] {
    drawing = draw.redrawn(draw.points(shape), edit rng)
    window = draw.alone(draw.hole(drawing) catch _ { continue })
    plan = Plan.around(window, 30_000, 10.0.pow(4 + 2 * rng.float()))
    [(gap, is_pointed_out)] = entries(window, plan) else panic("there's one lap")

    // On a wall that's upright but for rounding, a lap may start just beside a corner. The way
    // that's square to the lap then runs along the corner's other wall.
    lap = Plan.around(window, 30_000).cuts[0].path.moves
    starts_on_an_upright = [lap[0], lap[lap.size - 1]].all(move => {
      way = move.to.minus(move.from)
      way.x.abs() <= 2 + way.y.abs() / 100
    })

    expect gap > 990 or (starts_on_an_upright and is_pointed_out)
  }
}
