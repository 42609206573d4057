// Makes outlines for the tests. model.tests judges what the program makes of them.
//
// A *drawing* is a file that's written on one line, with a comma between its lines, as in
// "hole, 0 0, 9 0, 0 9". Drawings, and lists of corners, are in millimeters.
import math { pi, tau }
import random { Rng }
import vectors { vec2 }
import ./grid { Vector }
import ./outline { Outline }
import ./workpiece { Workpiece }

// --- Drawings ---

// A plain rectangle, on lines 1 to 4, with room for holes.
pub const blank = "0 0, 0 40, 60 40, 60 0"

// A plate whose top edge, at y = 20, has these corners in it. The first of them is on line 3.
pub fn plate(top: Str) -> Text { "0 0, 0 20, {top}, 60 20, 60 0" }

pub fn file(drawing: Str) -> Text { "{drawing.replace(", ", "\n")}\n" }
pub fn part(drawing: Str) -> Workpiece { Workpiece.parse(file(drawing)) }
pub fn outline(drawing: Str) -> Outline { outline_in(file(drawing)) }

// The hole with these corners, which keep their own lines.
pub fn hole(drawing: Str) -> Outline { outline(drawing).as_hole(0) }

// Reads a file that has just one outline.
pub fn outline_in(text: Str) -> Outline {
  [only] = Workpiece.parse(text).outlines else panic("the file has one outline")
  only
}

// --- Corners ---

// The drawing with these corners.
pub fn through(corners: [Vector]) -> Text {
  corners.map(corner => "{corner.x} {corner.y}").join(", ")
}

pub fn through_rounded(corners: [Vector], decimals: u8) -> Text {
  corners.map(corner => "{corner.x.to_fixed(decimals)} {corner.y.to_fixed(decimals)}").join(", ")
}

pub fn corners_in(drawing: Str) -> List<Vector> {
  drawing.split_text(", ").map(pair => {
    numbers = pair.words().map(word => word.to_float() else panic("it's a number"))
    vec2(numbers[0], numbers[1])
  })
}

pub fn corners_of(shape: Outline) -> List<Vector> {
  shape.corners.map(corner => corner.point.vector() / 10_000)
}

pub fn points(pairs: [(F64, F64)]) -> List<Vector> { pairs.map(((x, y)) => vec2(x, y)) }

// Angles are in radians, counterclockwise from the x axis.
pub fn polar(length: F64, angle: F64) -> Vector { vec2(angle.cos(), angle.sin()) * length }

pub fn turned(corners: [Vector], angle: F64) -> List<Vector> {
  corners.map(corner => corner.rotate(polar(1, angle)))
}

// Corners that are evenly spaced around the origin, from the angle `start`.
pub fn circle(count: Size, radius: F64, start: F64 = 0) -> List<Vector> {
  List.filled_by(count, i => polar(radius, start + tau * F64(i) / F64(count)))
}

// The corners of an arc that's drawn as equal edges, including both of its ends.
pub fn arc(center: Vector, radius: F64, start: F64, sweep: F64, edges: Size) -> List<Vector> {
  List.filled_by(edges + 1, i => center + polar(radius, start + sweep * F64(i) / F64(edges)))
}

// The part that has just this outline.
pub fn alone(only: Outline) -> Workpiece {
  Workpiece.of([only]) catch _ { panic("one outline can't clash with another") }
}

// --- Awkward outlines ---

// A tangled outline whose corners are whole multiples of `cell`, so that it's full of ties: edges
// that are parallel, and gaps that are exactly as wide as each other.
pub fn tangle(edit rng: Rng, cell: F64, angle: F64) -> Outline {
  side = rng.between(4, 12)
  var cells: List<(Int, Int)> = [(0, 0), (0, side), (side, side), (side, 0)]
  for _ in 0..rng.between(1, 150) {
    var grown = copy cells
    at = rng.below(cells.size)
    grown.insert(at, (cells[at].0 + rng.between(-3, 3), cells[at].1 + rng.between(-3, 3)))
    if drawn(grown, 1, 0) is not none { cells = grown }
  }

  // Rounding can make a sliver touch itself.
  drawn(cells, cell, angle) else drawn(cells, cell, 0) else panic("scaling keeps it valid")
}

// A plate or an endless sheet, with holes in no order. Each is a few corners around the middle of
// its own square, and may come very close to the next.
pub fn perforated(edit rng: Rng) -> Workpiece {
  var outlines: List<Text> = if rng.chance(0.7) { ["0 0, 0 60, 60 60, 60 0"] } else { [] }
  var squares = List.filled_by(9, i => vec2(F64(i % 3), F64(i / 3)) * 20 + vec2(10.0, 10.0))
  rng.shuffle(edit squares)
  dent = rng.float().powi(2) * 0.9
  for middle in squares[..rng.between(1, 9)] {
    (count, start) = (rng.between(3, 10), rng.float())
    corners = circle(count, 1, start).map(way => middle + way * (9.999 * (1 - dent * rng.float())))
    outlines.push("hole, {through(corners)}")
  }

  part(outlines.join(", ")) catch _ { panic("the holes are apart") }
}

fn drawn(cells: [(Int, Int)], cell: F64, angle: F64) -> Outline? {
  corners = turned(cells.map(((x, y)) => vec2(F64(x), F64(y))), angle).map(corner => corner * cell)
  outline(through(corners)) catch _ { none }
}

// Another drawing of the same part. It's turned and moved, and may be mirrored,
// listed backward or from another corner, and drawn with more points along its edges. Some of those
// are only a step or two from a corner, as they are when a drawing program repeats a point.
pub fn redrawn(corners: [Vector], edit rng: Rng) -> Text {
  var placed = List<Vector>()
  (most_added, start) =
    (rng.choice([0, 1, 3, 40]) else panic("there are counts"), rng.below(corners.size))
  for i in start..start + corners.size {
    (from, to) = (corners[i % corners.size], corners[(i + 1) % corners.size])
    (pieces, near_end) =
      (rng.between(1, most_added + 1), 0.0003 * rng.float() / (to - from).length())
    placed.push(from)
    if most_added > 0 and rng.chance(0.1) { placed.push(from.mix(to, near_end)) }
    for piece in 1..pieces {
      placed.push(from.mix(to, (F64(piece) + rng.float() - 0.5) / F64(pieces)))
    }

    if most_added > 0 and rng.chance(0.1) { placed.push(from.mix(to, 1 - near_end)) }
  }

  if rng.chance(0.5) { placed.reverse() }
  (angle, flip) = (tau * rng.float(), if rng.chance(0.5) { -1.0 } else { 1.0 })
  shift = vec2(rng.float(), rng.float()) * 1_000
  through(turned(placed.map(point => vec2(point.x * flip, point.y)), angle).map(at => at + shift))
}

// --- Slots ---

// A quarter circle that's drawn as some number of edges. One edge makes a chamfer, and a size of 0
// a sharp corner. It begins at the origin, going along x, and bends toward y.
pub fn quarter(size: F64, edit rng: Rng) -> List<Vector> {
  edges = rng.choice([1, 2, 3, 4, 8, 16, 100]) else panic("there are counts")
  arc(vec2(0.0, 0.0), 1, 0, pi / 2, edges).map(corner => vec2(corner.y, 1 - corner.x) * size)
}

// An upright wall at x = 0, from a floor at y = 0 on its left to the plate's top on its right.
pub fn upright_wall(edit rng: Rng) -> List<Vector> {
  foot = if rng.chance(0.3) { 0.0 } else { 0.2 + 2.1 * rng.float() }
  lip = if rng.chance(0.3) { 0.0 } else { 0.2 + 2.8 * rng.float() }
  top = foot + 0.5 + 4 * rng.float().powi(2)
  quarter(foot, edit rng).map(point => point - vec2(foot, 0.0))
    + quarter(lip, edit rng).map(point => vec2(point.y, top + point.x))
    + [vec2(12.0, top + lip)]
}

// A chamfer, a quarter of an ellipse, or a few edges of any length that get steadily steeper. It
// runs from a floor at y = 0 to the wall's bottom at (0, height).
pub fn any_foot(height: F64, edit rng: Rng) -> List<Vector> {
  var corners: List<Vector> = [vec2(0.0, 0.0)]
  if rng.chance(0.6) {
    corners = quarter(1, edit rng)
  } else {
    for angle in List.filled_by(rng.between(2, 5), _ => 0.35 + 1.2 * rng.float()).sorted() {
      edge = polar(0.2 + rng.float(), angle)
      corners.push(corners[corners.size - 1] + edge)
    }
  }

  end = corners[corners.size - 1]
  run = min(height * (0.02 + rng.float().powi(2)), 2.4)
  corners.map(corner => vec2(run * (corner.x / end.x - 1), height * corner.y / end.y))
}

// An upright wall at x = 0, as for `upright_wall`, whose foot may be as tall as the cutter's
// radius.
pub fn wall_on_any_foot(edit rng: Rng) -> List<Vector> {
  height =
    rng.choice([0.0, 3.0, 3 - rng.float(), 3 - 2.5 * rng.float()]) else panic("there are heights")
  top = height + 0.5 + 8 * rng.float().powi(2)
  any_foot(height, edit rng) + [vec2(0.0, top), vec2(12.0, top)]
}

// The top of a plate, with a slot between two walls. The floor climbs by `rise` to the right.
pub fn slot_between(left: [Vector], right: [Vector], width: F64, rise: F64 = 0) -> Text {
  var corners = left.reversed().map(point => vec2(27 - point.x, 15 + point.y))
    + right.map(point => vec2(27 + width + point.x, 15 + rise + point.y))
  corners.dedup()
  through(corners)
}
