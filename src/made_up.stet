// Made-up outlines to try the two routines on. Each is about 100 mm across, and its details suit a
// cutter whose radius is a few millimeters.
import math { tau }
import random { Rng }
import vectors { vec2 }
import ./grid { Point, Vector, steps_per_mm }

pub table Shape | description: Str {
  wedge         | "a thin triangle"
  star          | "a star with uneven points"
  bracket       | "an L with a chamfer in its inside corner"
  claw          | "a sharp claw that points at a wall"
  clover        | "round lobes, drawn as many short edges"
  comb          | "a plate with slots of several widths"
  keyhole       | "a plate with a round chamber behind a neck"
}

// Returns the text of an outline's file. The seed chooses its sizes, and the angle that it lies at.
pub fn outline_text(shape: Shape, seed: Int) -> Text {
  var rng = random.stream(seed, Int(shape))
  corners = match shape {
    :wedge => wedge(edit rng)
    :star => star(edit rng)
    :bracket => bracket(edit rng)
    :claw => claw(edit rng)
    :clover => clover(edit rng)
    :comb => comb(edit rng)
    :keyhole => keyhole(edit rng)
  }

  rotation = polar(1, tau * rng.float())
  var text = "# {shape.name} {seed}: {shape.description}\n"
  for corner in corners {
    text.add("{Point.nearest(corner.rotate(rotation) * steps_per_mm).fields()}\n")
  }

  text
}

fn wedge(edit rng: Rng) -> List<Vector> {
  half_width = draw(edit rng, 3, 30)
  points([(0, -half_width), (0, half_width), (100, 0)])
}

fn star(edit rng: Rng) -> List<Vector> {
  count = 2 * rng.between(5, 9)
  List.filled_by(count, i => {
    reach = if i % 2 == 0 { draw(edit rng, 35, 55) } else { draw(edit rng, 12, 25) }
    polar(reach, tau * F64(i) / F64(count))
  })
}

fn bracket(edit rng: Rng) -> List<Vector> {
  (arm, chamfer) = (draw(edit rng, 15, 40), draw(edit rng, 0.3, 3))
  points([
    (0, 0),
    (0, 100),
    (arm, 100),
    (arm, arm + chamfer),
    (arm + chamfer, arm),
    (100, arm),
    (100, 0),
  ])
}

fn claw(edit rng: Rng) -> List<Vector> {
  (tip, root) = (draw(edit rng, 55, 75), draw(edit rng, 4, 12))
  points([
    (0, 0),
    (0, 50),
    (15, 50),
    (tip, 50 - root / 2),
    (15, 50 - root),
    (15, 15),
    (85, 15),
    (85, 70),
    (100, 70),
    (100, 0),
  ])
}

fn clover(edit rng: Rng) -> List<Vector> {
  (lobes, height) = (rng.between(3, 6), draw(edit rng, 8, 20))
  count = 30 * lobes
  List.filled_by(count, i => {
    angle = tau * F64(i) / F64(count)
    polar(30 + height * (angle * F64(lobes) / 2).sin().abs(), angle)
  })
}

fn comb(edit rng: Rng) -> List<Vector> {
  var corners = points([(0, 0), (0, 40)]), left = 10.0
  for _ in 0..rng.between(2, 5) {
    (right, floor) = (left + F64(rng.between(3, 14)), draw(edit rng, 10, 35))
    corners.append(points([(left, 40), (left, floor), (right, floor), (right, 40)]))
    left = right + 10
  }

  corners + points([(left, 40), (left, 0)])
}

fn keyhole(edit rng: Rng) -> List<Vector> {
  half_neck = draw(edit rng, 1.5, 5)
  opening = (half_neck / 15).asin()
  chamber =
    List.filled_by(41, i => polar(15, tau / 4 + opening + (tau - 2 * opening) * F64(i) / 40))
  points([(-50, -30), (-50, 30), (-half_neck, 30)])
    + chamber
    + points([(half_neck, 30), (50, 30), (50, -30)])
}

fn draw(edit rng: Rng, low: F64, high: F64) -> F64 { low + (high - low) * rng.float() }
fn polar(length: F64, angle: F64) -> Vector { vec2(angle.cos(), angle.sin()) * length }
fn points(pairs: [(F64, F64)]) -> List<Vector> { pairs.map(((x, y)) => vec2(x, y)) }
