import math { tau }
import random
import ./circuit
import ./clearance
import ./draw
import ./grid { whole_steps }
import ./made_up { Shape }
import ./model

fn moves_around(corners: Str, radius: Radius) -> List<Text> { moves(draw.outline(corners), radius) }

fn moves_inside(corners: Str, radius: Radius) -> List<Text> { moves(draw.hole(corners), radius) }

fn moves(outline: Outline, radius: Radius) -> List<Text> {
  lap = roll(outline, radius) else return []
  lap.path.moves.map(move => move.text())
}

test "outside corners get arcs, and an inside corner is trimmed" {
  expect moves_around("0 0, 0 20, 10 20, 10 10, 20 10, 20 0", 30_000) == [
    "line -3 0 -3 20",
    "arc -3 20 0 23 0 20",
    "line 0 23 10 23",
    "arc 10 23 13 20 10 20",
    "line 13 20 13 13",
    "line 13 13 20 13",
    "arc 20 13 23 10 20 10",
    "line 23 10 23 0",
    "arc 23 0 20 -3 20 0",
    "line 20 -3 0 -3",
    "arc 0 -3 -3 0 0 0",
  ]
}

test "a radius that's midway between two steps leaves straight moves square to the axes" {
  expect moves_around("0 0, 0 20, 10 20, 10 10, 20 10, 20 0", 23_812.5)[4..6]
    == ["line 12.3813 20 12.3813 12.3813", "line 12.3813 12.3813 20 12.3813"]
}

test "a sharp corner gets an arc, and not a spike" {
  expect moves_around("0 -9, 0 9, 40 0", 41_000).has("arc 40.9 4 40.9 -4 40 0")
}

test "a step that's lower than the radius trims the arc over it" {
  moves = moves_around("0 0, 0 10, 20 10, 20 12, 40 12, 40 0", 50_000)
  expect moves[2..4] == ["line 0 15 16 15", "arc 16 15 20 17 20 12"]
}

test "a chamfer that's too small to reach is passed over" {
  moves = moves_around("0 0, 0 20, 10 20, 10 11, 11 10, 20 10, 20 0", 30_000)
  expect moves[4..6] == ["line 13 20 13 13", "line 13 13 20 13"]
}

test "the cutter goes down the middle of a slot of exactly its width, and back" {
  moves = moves_around("0 0, 0 20, 10 20, 10 5, 16 5, 16 20, 30 20, 30 0", 30_000)
  expect moves[4..6] == ["line 13 20 13 8", "line 13 8 13 20"]
}

test "the cutter rides on the lips of a slot that's narrower than it is" {
  moves = moves_around("0 0, 0 20, 10 20, 10 5, 16 5, 16 20, 30 20, 30 0", 50_000)
  expect moves[3..5] == ["arc 10 25 13 24 10 20", "arc 13 24 16 25 16 20"]
}

fn expect_right_lap(outline: Outline, radius: Radius) {
  path = roll(outline, radius)?.path else panic("there's always room outside a part")
  expect model.is_right(path, outline, radius)
  expect path.moves.all(move => clearance.is_clear(move, outline.tree, whole_steps(radius)))
  expect circuit.is_circuit(path, outline)
}

test "the lap of a made-up outline is right" (shape: Shape, seed: u32) {
  var rng = random.new(seed)
  expect_right_lap(draw.outline_in(made_up.outline_text(shape, seed)), 100 + 149_900 * rng.float())
}

test "the lap of a tangle is right when gaps are exactly the cutter's width" (seed: u32) {
  var rng = random.new(seed)
  angle = if rng.chance(0.5) { 0.0 } else { rng.float() }
  outline = draw.tangle(edit rng, 1, angle)
  for radius in [
    2_500.0, 5_000.0, 5_000.01, 5_000.87, 5_001.0, 7_071.0, 10_000.0, 15_000.0, 25_000.0,
  ] {
    expect_right_lap(outline, radius)
  }
}

test "the lap of a tangle is right at any scale" (seed: u32) {
  var rng = random.new(seed)
  (cell, angle) = ((10.0.pow(6.3 * rng.float())).round() / 10_000, rng.float())
  radius = 10.0.pow(2 + 5 * rng.float())
  expect_right_lap(draw.tangle(edit rng, cell, angle), radius)
}

// Rounding to the grid makes such edges zigzag, with inside and outside corners that barely turn.
test "the lap of a finely divided outline is right" (seed: u32) {
  var rng = random.new(seed), lines = List<Text>()
  (cell, angle) = (10.0.pow(4 * rng.float() - 2), rng.float())
  for edge in draw.tangle(edit rng, cell, angle).tree.edges {
    for share in [0.0, 0.003, 0.006, 0.3, 0.7, 0.997] {
      lines.push(Point.nearest(edge.from.vector().mix(edge.to.vector(), share)).fields())
    }
  }

  outline = draw.outline(lines.join(", ")) catch _ { return }  // A sliver may touch itself.
  expect_right_lap(outline, (cell * 5_000).clamp(100, 10_000_000))
}

test "a hole's lap runs counterclockwise from its leftmost end, with clockwise arcs" {
  expect moves_inside("40 10, 10 10, 10 40, 20 40, 20 20, 40 20", 20_000) == [
    "line 12 12 38 12",
    "line 38 12 38 18",
    "line 38 18 20 18",
    "arc 20 18 18 20 20 20",
    "line 18 20 18 38",
    "line 18 38 12 38",
    "line 12 38 12 12",
  ]
}

test "a hole of exactly the cutter's width is cut there and back, and a narrower one has no lap" {
  expect moves_inside("0 0, 0 6, 20 6, 20 0", 30_000) == ["line 3 3 17 3", "line 17 3 3 3"]
  expect moves_inside("0 0, 0 5.9998, 20 5.9998, 20 0", 30_000) == []
}

test "room is found where the cutter can touch nothing but corners" {
  cross = "-3 -3, -3 -9, 3 -9, 3 -3, 9 -3, 9 3, 3 3, 3 9, -3 9, -3 3, -9 3, -9 -3"
  expect moves_inside(cross, 42_000).map(move => Text(move[..3])) == ["arc", "arc", "arc", "arc"]
  expect moves_inside(cross, 42_430) == []
}

test "no room is found in the metal beyond a sliver" {
  expect moves_inside("0 0, 9000 0.0001, 9000 0", each(100.0, 30_000.0, 10_000_000.0)) == []
}

test "a lap isn't cut short by a corner that barely turns, just after it begins" {
  corners = each("40.0001 40, 80.0001 79.9999", "40 40.0001, 79.9999 80.0001")
  hole = draw.hole("0 0, {corners}, 0 95")
  expect roll(hole, 30_000)?.path.moves.any(move => move.to.y > 800_000) == true
}

fn expect_right_lap_inside(hole: Outline, radius: Radius) {
  lap = roll(hole, radius) else {
    expect model.rooms(hole, radius).is_empty()
    return
  }

  expect model.is_right_inside(lap.path, hole, radius)
  expect lap.path.moves.all(move => clearance.is_clear(move, hole.tree, whole_steps(radius)))
}

test "the lap of a made-up hole is right, and there's one if the cutter fits" (
  shape: Shape,
  seed: u32,
) {
  var rng = random.new(seed)
  hole = draw.outline_in(made_up.outline_text(shape, seed)).as_hole(1)
  expect_right_lap_inside(hole, 100 + 299_900 * rng.float().powi(2))
}

test "the lap of a tangled hole is right at any scale, and there's one if the cutter fits" (
  seed: u32,
) {
  var rng = random.new(seed)
  (cell, angle) = (10.0.pow(3 * rng.float() - 1), rng.float())
  hole = draw.tangle(edit rng, cell, angle).as_hole(1)
  expect_right_lap_inside(hole, cell * (1_000 + 30_000 * rng.float().powi(2)))
}

test "a cutter that fits but can't move gets one line that ends where it begins" {
  expect moves_inside("0 0, 0 6, 6 6, 6 0", 30_000) == ["line 3 3 3 3"]

  // Sharp corners give an undersize cutter the most play.
  expect moves_inside("0 0, 12 0, 0 9", 30_000) == ["line 3 3 3 3"]

  // These centers are midway between points of the grid.
  expect moves_inside("0 0, 0 6, 5.9999 6, 5.9999 0", 30_000).size == 1
  expect moves_inside("0 0, 0 4.7625, 4.7625 4.7625, 4.7625 0", 23_812.5).size == 1
}

test "a cutter that can move by just one step in a hole goes there and back" {
  expect moves_inside("0 0, 0 6, 6.0001 6, 6.0001 0", 30_000)
    == ["line 3 3 3.0001 3", "line 3.0001 3 3 3"]
}

fn expect_regular_hole_holds_cutter(seed: u32) {
  var rng = random.new(seed)
  count = rng.choice([3, 5, 6, 7, 8, 64, 500]) else panic("there are counts")
  (radius, start) = (10.0.pow(4 * rng.float() - 1), rng.float())
  hole = draw.hole(draw.through(draw.circle(count, radius / (tau / 2 / F64(count)).cos(), start)))
  lap = roll(hole, radius * 10_000) else panic("the cutter fits")
  expect lap.path.moves.all(move => move.from.vector().length() <= 3)
  expect_right_lap_inside(hole, radius * 10_000)
}

test "a regular hole that's drawn around the cutter holds it at its center" (seed: u32) {
  expect_regular_hole_holds_cutter(seed)
}

test "a regular hole holds a cutter that can move a step, between places that round to one point" {
  expect_regular_hole_holds_cutter(2_826_104_771)
}

test "the lap is right for the largest cutter that fits, whose room is next to nothing" (
  seed: u32,
) {
  var rng = random.new(seed), fits = 100.0, too_large = 1_000_000.0
  angle = if rng.chance(0.5) { 0.0 } else { rng.float() }
  hole = draw.tangle(edit rng, 1, angle).as_hole(1)
  for _ in 0..45 {
    radius = (fits + too_large) / 2
    if roll(hole, radius) is none { too_large = radius } else { fits = radius }
  }

  for less in [0.0, 0.001, 0.5, 0.8731, 1.5, 4.0] { expect_right_lap_inside(hole, fits - less) }
  expect_right_lap_inside(hole, too_large)
}
