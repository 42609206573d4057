// A wall that ends in a ceiling, in a pocket or a window, is judged as any other is.
import random
import server/scenarios
import ./main { run_on, with_tool }
import ./verdicts { expect_however_drawn, expect_of_hole_however_drawn }

// This knows only how far it put the step from the pocket's back wall.
test "a groove at the back of a C-shaped pocket is judged by its width, however low the pocket is" {
  (width, floor) = (each(5.0, 5.9, 6.0, 6.1), each(18.0, 19.5))
  (ceiling, chamfer) = (each(28.1, 45.0), each(0.0, 2.0))
  top = "0 60, 40 60, 40 {ceiling}, {10 + chamfer} {ceiling}, 10 {ceiling - chamfer}, "
    + "10 {floor}, {10 + width} {floor}, {10 + width} 20"
  var rng = random.new(1)
  expect_however_drawn(top, if width < 6 { "slot" } else { "accepted" }, edit rng)
}

test "a groove at the back of a C-shaped pocket is refused with its width" with scenarios {
  drawing = "0 0, 0 40, 60 40, 60 25, 10 25, 10 9.5, 15 9.5, 15 10, 60 10, 60 0"
  with_tool(() => {
    result = run_on("path - --radius 3", drawing)
    expect result.exit_code == 1 and result.stdout == ""
    expect result.stderr.ends_with("; its walls are 5 mm apart\n")
  })
}

// This knows only how far it put the step from the wall.
test "a groove beside a window's wall is judged by its width, however low the window is" (
  seed: u32,
) {
  var rng = random.new(seed)
  width = rng.choice([5.0, 5.9, 6.0, 6.1]) else panic("there are widths")
  (step, height) = (0.05 + 2 * rng.float(), 8.1 + 20 * rng.float().powi(2))
  chamfer = rng.choice([0.0, 0.5, 2.0]) else panic("there are sizes")
  window = "0 0, {width} 0, {width} {step}, 20 {step}, 20 {height}, "
    + "{chamfer} {height}, 0 {height - chamfer}"
  expect_of_hole_however_drawn(window, if width < 6 { "slot" } else { "accepted" }, edit rng)
}

// The slot runs down from the pocket's back wall, so that wall ends in the ceiling and has no lip.
test "a slot below a pocket's ceiling isn't refused for a low foot" {
  (ceiling, chamfer) = (each(26.5, 28.0, 45.0), each(0.0, 2.0))
  top = "0 60, 40 60, 40 {ceiling}, {10 + chamfer / 3} {ceiling}, 10 {ceiling - chamfer}, "
    + "10 17.9, 10.5 15, 16 15, 16 20"
  var rng = random.new(1)
  expect_however_drawn(top, "accepted", edit rng)
}

test "a small pocket that the cutter turns round in isn't taken for a shallow slot" {
  // The ceiling is close to a burr on the back wall, but the cutter gets to the end of the pocket.
  top = "0 40, 40 40, 40 26.87, 21.35 26.87, 21.35 27.04, 9.82 26.34, 9.82 20.46, 10 20.69, "
    + "10 19.01, 21.35 20"
  var rng = random.new(1)
  expect_however_drawn(top, "accepted", edit rng)
}
