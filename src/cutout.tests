// A round cutout that the cutter fits isn't a slot.
import math { pi }
import random
import server/scenarios { CommandResult }
import ./draw
import ./main { run_on, with_tool }
import ./verdicts { expect_however_drawn, plate_verdict }

// A plate's top with a bite out of it, by a circle that's drawn with equal sides. Those are `reach`
// from its center, which is `height` above the top. It's turned by `phase` of one side.
fn bite(sides: Int, reach: F64, height: F64, phase: F64) -> Text {
  (step, radius) = (2 * pi / F64(sides), reach / (pi / F64(sides)).cos())
  circle =
    draw.arc(vec2(0.0, height), radius, pi / 2 + step * (phase - 1), 2 * pi + step, sides + 1)

  var corners = List<Vector>()
  for i in 1..circle.size {
    (from, to) = (circle[i - 1], circle[i])
    if (from.y < 0) != (to.y < 0) { corners.push(from.mix(to, from.y / (from.y - to.y))) }
    if to.y < 0 { corners.push(to) }
  }

  draw.through(corners.map(corner => corner + vec2(30.0, 20.0)))
}

// --- Cutouts that are cut ---

test "a round cutout is cut though its lips are closer than the cutter's width" with scenarios {
  on_plate = draw.plate(
    "27.0239 20, 27.0667 19.785, 27.7549 18.7549, 28.785 18.0667, 30 17.825, 31.215 18.0667, "
      + "32.2451 18.7549, 32.9333 19.785, 32.9761 20"
  )
  in_hole = "hole, 0 40, 0 20, 27.0179 20, 27.1854 19.375, 28.375 18.1854, 30 17.75, "
    + "31.625 18.1854, 32.8146 19.375, 32.9821 20, 60 20, 60 40"
  with_tool(() => {
    expect run_on("path - --radius 3", on_plate).stdout.contains("# 0.0588 mm is left")
    for (drawing, rows) in [
      (on_plate, "old     3.000     4.243  187.412\nnew     3.000     3.000  180.672\n"),
      (in_hole, "old     3.000     3.781  139.229\nnew     3.000     3.000  137.877\n"),
    ] {
      stdout = "# radius 3 mm, tolerance 0.001 mm\npath  closest  farthest   length\n{rows}"
      expect run_on("compare - --radius 3", drawing) == CommandResult { stdout }
    }
  })
}

// This knows only that the cutter fits the circle, and can get to its center.
test "a round cutout that the cutter fits is never a slot, however it's drawn" (seed: u32) {
  var rng = random.new(seed)
  for _ in 0..4 {
    (sides, reach) = (rng.between(5, 72), 3.0001 + 0.25 * rng.float().powi(3))
    phase = rng.choice([0.0, 0.5, rng.float()]) else panic("there are phases")
    expect_however_drawn(bite(sides, reach, 1.2 * rng.float(), phase), "accepted", edit rng)
  }
}

// This knows only that the whole circle is clear of the wall.
test "a round cutout that's right beside a wall isn't a slot, however near its other lip is" (
  seed: u32,
) {
  var rng = random.new(seed)
  (sides, reach) = (rng.between(12, 72), 3.001 + 0.15 * rng.float())
  wall = 30 - reach / (pi / F64(sides)).cos() - 0.01 - 0.1 * rng.float()
  cutout = bite(sides, reach, 0.8 + 0.8 * rng.float(), rng.float())
  expect_however_drawn("0 40, {wall} 40, {wall} 20, {cutout}", "accepted", edit rng)
}

test "a round cutout isn't a slot though its lip leaves just a sliver of its top side" {
  // The corners that are 5 degrees below the center are up to 0.003 mm below the plate's top.
  corner = 3.0001 / (pi / 72).cos() * (pi / 36).sin()
  expect plate_verdict(bite(72, 3.0001, corner - F64(each(0..30)) / 10_000, 0)) == "accepted"
}

// --- Slots that only look like one ---

// This knows only how far apart it put the walls.
test "a round floor doesn't excuse upright walls that are too close, however low" (seed: u32) {
  var rng = random.new(seed)
  width = rng.choice([5.5, 5.9, 5.95, 5.99]) else panic("there are widths")
  (edges, radius) = (rng.between(2, 24), 3 + 0.3 * rng.float().powi(2))
  (sweep, foot) = ((width / 2 / radius).asin(), 20 - 0.1 * 20.0.pow(rng.float()))
  center = vec2(30.0, foot + radius * sweep.cos())
  floor = draw.arc(center, radius, -pi / 2 - sweep, 2 * sweep, edges)
  top = "{30 - width / 2} 20, {draw.through(floor)}, {30 + width / 2} 20"
  expect_however_drawn(top, "slot", edit rng)
}

test "a shallow taper isn't taken for a round cutout" {
  for top in [
    "10 20, 10.2 19, 12.95 18.9, 15.7 19, 15.9 20",                        // with a dished floor
    "10 20, 10.1 19.5, 10.6 19, 12.95 18.9, 15.3 19, 15.8 19.5, 15.9 20",  // and with chamfers too
  ] {
    expect (top, plate_verdict(top)) == (top, "slot")
  }
}
