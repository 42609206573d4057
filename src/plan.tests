import random
import vectors { vec2 }
import ./draw
import ./model

test "a hole doesn't change the outside's lap or its verdict, however thin the metal is" {
  solid = "0 0, 0 20, 10 20, 10 19.5, 13.2 19.5, 15.7 22, 15.7 30, 40 30, 40 0"

  // The slot's far wall is looked at behind its foot, at a place that's in this hole.
  holed = "{solid}, hole, 15 5, 15 21, 30 21, 30 5"
  for radius in [20_000.0, 30_000.0] {
    outcomes = [solid, holed].map(drawing => {
      workpiece = draw.part(drawing)
      plan = Plan.around(workpiece, radius) catch e {
        return e.refusals.map(refusal => refusal.message())
      }

      plan.cuts[plan.cuts.size - 1].path.moves.map(move => move.text())
    })

    expect outcomes[0] == outcomes[1]
  }
}

test "each hole of an accepted part has its own right lap, and lifts join them" (seed: u32) {
  var rng = random.new(seed)
  (workpiece, radius) = (draw.perforated(edit rng), F64(rng.between(100, 30_000)))
  plan = Plan.around(workpiece, radius) catch _ { return }
  for i, outline in workpiece.outlines {
    path = plan.cuts[i].path
    if outline.hole is none {
      expect model.is_right(path, outline, radius)
    } else {
      expect model.is_right_inside(path, outline, radius)
    }
  }

  moves =
    plan.text().lines().filter(line => not line.starts_with("#")).map(line => line.words().list())
  expect moves.count(move => move[0] == "lift") == workpiece.outlines.size - 1
  for i in 1..moves.size { expect moves[i][1..3] == moves[i - 1][3..5] }
}

test "a lead adds a line at each end of a lap, and changes nothing else" (seed: u32) {
  var rng = random.new(seed)
  workpiece = if rng.chance(0.5) {
    draw.perforated(edit rng)
  } else {
    draw.alone(draw.tangle(edit rng, 3, 0).as_hole(0))
  }

  (radius, lead) = (100 + 30_000 * rng.float().powi(3), 1_000_000 * rng.float().powi(3))
  plain = Plan.around(workpiece, radius) catch _ {
    expect Plan.around(workpiece, radius, lead) fails TooNarrow { .. }
    return
  }

  plan = Plan.around(workpiece, radius, lead)
  for i, cut in plan.cuts {
    (moves, without) = (cut.path.moves, plain.cuts[i].path.moves)
    expect cut.inside_corners == plain.cuts[i].inside_corners
    expect moves == without or moves[1..moves.size - 1] == without
    if moves != without {
      expect model.approach_to_part(workpiece, moves[0].from.vector(), moves[0].to.vector())
        >= radius - 10
    }
  }

  moves =
    plan.text().lines().filter(line => not line.starts_with("#")).map(line => line.words().list())
  for i in 1..moves.size { expect moves[i][1..3] == moves[i - 1][3..5] }
}

// How far the cutter is from the part where it goes down for each lap, and whether the line above
// says that it's close. This goes by the printed text alone.
fn entries(workpiece: Workpiece, plan: Plan) -> List<(F64, Bool)> {
  text = plan.text()
  lines = text.lines()
  var found = List<(F64, Bool)>()
  for i, line in lines {
    [kind, x, y, ..] = line.words().list() else continue
    if not (kind is "line" | "arc" and lines[i - 1].starts_with("#")) { continue }

    [at_x, at_y] =
      [x, y].map(word => word.to_float() else panic("it's a number")) else panic("there are two")
    place = vec2(at_x, at_y) * 10_000
    gap = model.approach_to_part(workpiece, place, place) - plan.radius
    found.push((gap, lines[i - 1] == "# the cutter goes down close to the wall"))
  }

  expect found.size == workpiece.outlines.size
  expect text.count("goes down") == found.count(entry => entry.1)
  found
}

// This is about the harm, and knows nothing of where an entry should be.
test "with a lead, the output says so just where the cutter goes down close to a wall" (seed: u32) {
  var rng = random.new(seed)
  for _ in 0..5 {
    workpiece = if rng.chance(0.7) {
      draw.perforated(edit rng)
    } else {
      draw.alone(draw.tangle(edit rng, 3, 0).as_hole(0))
    }

    (radius, lead) = (100 + 30_000 * rng.float().powi(3), 10.0.pow(2 + 4 * rng.float()))
    plain = Plan.around(workpiece, radius) catch _ { continue }
    expect entries(workpiece, plain).all(entry => not entry.1)
    for (gap, is_pointed_out) in entries(workpiece, Plan.around(workpiece, radius, lead)) {
      expect if is_pointed_out { gap < 1_010 } else { gap > 990 }
    }
  }
}

// And this knows only that it made the window far larger than the cutter.
test "a roomy window gets an entry that's clear of its walls, wherever its middle is" (seed: u32) {
  var rng = random.new(seed)
  (wide, tall) = (40 + 15 * rng.float(), 40 + 15 * rng.float())
  for shape in [
    [(0.0, 0.0), (wide, 0.0), (wide, tall)][..],
    [(0.0, 0.0), (wide, 0.0), (wide, 12.0), (12.0, 12.0), (12.0, tall), (0.0, tall)][..],
    [(0.0, 0.0), (wide, 0.0), (wide, tall), (0.0, tall), (0.0, tall - 12), (25.0, 20.0)][..],
  ] {
    drawing = draw.redrawn(draw.points(shape), edit rng)
    window = draw.alone(draw.hole(drawing) catch _ { continue })
    plan = Plan.around(window, 30_000, 10.0.pow(4 + 2 * rng.float()))
    [(gap, is_pointed_out)] = entries(window, plan) else panic("there's one lap")

    // On a wall that's upright but for rounding, a lap may start just beside a corner. The way
    // that's square to the lap then runs along the corner's other wall.
    lap = Plan.around(window, 30_000).cuts[0].path.moves
    starts_on_an_upright = [lap[0], lap[lap.size - 1]].all(move => {
      way = move.to.minus(move.from)
      way.x.abs() <= 2 + way.y.abs() / 100
    })

    expect gap > 990 or (starts_on_an_upright and is_pointed_out)
  }
}
