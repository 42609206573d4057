// Makes outlines for the tests. model.tests judges what the program makes of them.
import math { tau }
import random { Rng }
import vectors { vec2 }
import ./grid { Vector }
import ./outline { Outline }
import ./workpiece { Workpiece }

// Reads a file that has just one outline.
pub fn outline_of(file: Str) -> Outline {
  [only] = Workpiece.parse(file).outlines else panic("the file has one outline")
  only
}

// The part that has just this outline.
pub fn alone(outline: Outline) -> Workpiece {
  Workpiece.of([outline]) catch _ { panic("one outline can't clash with another") }
}

// A tangled outline whose corners are whole multiples of `cell`, so that it's full of ties: edges
// that are parallel, and gaps that are exactly as wide as each other.
pub fn tangle(edit rng: Rng, cell: F64, angle: F64) -> Outline {
  side = rng.between(4, 12)
  var cells: List<(Int, Int)> = [(0, 0), (0, side), (side, side), (side, 0)]
  for _ in 0..rng.between(1, 150) {
    var grown = copy cells
    at = rng.below(cells.size)
    grown.insert(at, (cells[at].0 + rng.between(-3, 3), cells[at].1 + rng.between(-3, 3)))
    if drawn(grown, 1, 0) is not none { cells = grown }
  }

  // Rounding can make a sliver touch itself.
  drawn(cells, cell, angle) else drawn(cells, cell, 0) else panic("scaling keeps it valid")
}

// A plate or an endless sheet, with holes in no order. Each is a few corners around the middle of
// its own square, and may come very close to the next.
pub fn perforated(edit rng: Rng) -> Workpiece {
  var file = Text(if rng.chance(0.7) { "0 0\n0 60\n60 60\n60 0\n" } else { "" })
  var squares = List.filled_by(9, i => vec2(F64(i % 3), F64(i / 3)) * 20 + vec2(10.0, 10.0))
  rng.shuffle(edit squares)
  dent = rng.float().powi(2) * 0.9
  for middle in squares[..rng.between(1, 9)] {
    file.add("hole\n")
    (count, start) = (rng.between(3, 10), rng.float())
    for i in 0..count {
      angle = start + tau * F64(i) / F64(count)
      corner = middle + vec2(angle.cos(), angle.sin()) * (9.999 * (1 - dent * rng.float()))
      file.add("{corner.x} {corner.y}\n")
    }
  }

  Workpiece.parse(file) catch _ { panic("the holes are apart") }
}

fn drawn(cells: [(Int, Int)], cell: F64, angle: F64) -> Outline? {
  corners =
    cells.map(((x, y)) => vec2(F64(x), F64(y)).rotate(vec2(angle.cos(), angle.sin())) * cell)
  outline_of(corners.map(corner => "{corner.x} {corner.y}").join("\n")) catch _ { none }
}

// The file of the same part, drawn in another way. It's turned and moved, and may be mirrored,
// listed backward or from another corner, and drawn with more points along its edges. Some of those
// are only a step or two from a corner, as they are when a drawing program repeats a point.
pub fn redrawn(corners: [Vector], edit rng: Rng) -> Text {
  var points = List<Vector>()
  (most_added, start) =
    (rng.choice([0, 1, 3, 40]) else panic("there are counts"), rng.below(corners.size))
  for i in start..start + corners.size {
    (from, to) = (corners[i % corners.size], corners[(i + 1) % corners.size])
    (pieces, near_end) =
      (rng.between(1, most_added + 1), 0.0003 * rng.float() / (to - from).length())
    points.push(from)
    if most_added > 0 and rng.chance(0.1) { points.push(from.mix(to, near_end)) }
    for piece in 1..pieces {
      points.push(from.mix(to, (F64(piece) + rng.float() - 0.5) / F64(pieces)))
    }

    if most_added > 0 and rng.chance(0.1) { points.push(from.mix(to, 1 - near_end)) }
  }

  if rng.chance(0.5) { points.reverse() }
  (angle, flip) = (tau * rng.float(), if rng.chance(0.5) { -1.0 } else { 1.0 })
  shift = vec2(rng.float(), rng.float()) * 1_000
  placed = points.map(
    point => vec2(point.x * flip, point.y).rotate(vec2(angle.cos(), angle.sin())) + shift
  )
  placed.map(point => "{point.x} {point.y}").join("\n")
}
