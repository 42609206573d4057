import random
import vectors { vec2 }
import ./draw
import ./grid { Point }
import ./model

fn approach_of(stroke: Stroke) -> F64 {
  square = draw.part("0 0, 0 0.01, 0.01 0.01, 0.01 0") catch _ { panic("it's a square") }
  stroke.approach(Gauge.of(square)).round_to(6)
}

test "a line is measured at its nearest point" {
  expect approach_of(Stroke { from: vec2(-50.0, 130.0), to: vec2(1e15, 130.0) }) == 30
  expect approach_of(Stroke { from: vec2(-30.0, -40.0), to: vec2(-30.0, -40.0) }) == 50
}

test "a line through the part, or inside it, has no clearance" {
  expect approach_of(Stroke { from: vec2(-50.0, 50.0), to: vec2(150.0, 50.0) }) == 0
  expect approach_of(Stroke { from: vec2(40.0, 50.0), to: vec2(60.0, 50.0) }) == 0
}

test "an arc is measured on the side that it takes" {
  (top, bottom, center) = (vec2(-40.0, 80.0), vec2(-40.0, 20.0), vec2(-40.0, 50.0))
  expect approach_of(Stroke { from: top, to: bottom, center }) == 10
  expect approach_of(Stroke { from: bottom, to: top, center }) == 40
  expect Stroke { from: top, to: bottom, center }.length().is_near(15 * tau, 1e-9)
}

test "a move's closest approach agrees with samples along it" (seed: u32, is_arc: Bool) {
  var rng = random.new(seed)
  outline = draw.tangle(edit rng, 1, 0.3)
  workpiece = draw.alone(outline)
  gauge = Gauge.of(workpiece)
  center = Point { x: rng.between(-90_000, 150_000), y: rng.between(-90_000, 150_000) }
  radius = 1_000 + 40_000 * rng.float()
  ends =
    List.filled_by(2, _ => Point.nearest(center.vector() + draw.polar(radius, tau * rng.float())))

  move = Move { from: ends[0], to: ends[1], center: if is_arc { center } else { none } }
  var sampled = F64.infinity()
  for i in 0..=200 {
    place = model.place_along(move, F64(i) / 200)
    distance = if model.is_inside(outline, place) { 0.0 } else { model.distance_to(outline, place) }
    expect distance_from_part(place, gauge).is_near(distance, 1e-6)
    sampled = min(sampled, distance)
  }

  // Rounding may leave an arc's ends at radii that differ by a step and a half.
  stroke = Stroke.of(move)
  expect sampled - stroke.length() / 400 - 1.5 <= stroke.approach(gauge) <= sampled + 1.5
}

// Paths turn level with a corner, where floats can't tell which of its two edges is the nearer.
test "a place that's level with a corner is measured on the right side of the outline" (seed: u32) {
  var rng = random.new(seed)
  cell = 10.0.pow(2.3 * rng.float())
  corners = draw.corners_of(draw.tangle(edit rng, cell, 0))

  // It may touch itself.
  outline = draw.outline(draw.redrawn(corners, edit rng)) catch _ { return }
  workpiece = draw.alone(outline)
  gauge = Gauge.of(workpiece)
  for _ in 0..200 {
    edge = outline.edge(rng.below(outline.size()))
    corner = if rng.chance(0.5) { edge.from } else { edge.to }
    along = edge.delta().vector() / edge.delta().vector().length()
    out = 10.0.pow(2 + 5 * rng.float()) * if rng.chance(0.5) { 1.0 } else { -1.0 }
    place = corner.vector() + along.perpendicular() * out + along * (rng.float() - 0.5).powi(5)

    distance = if model.is_inside(outline, place) { 0.0 } else { model.distance_to(outline, place) }
    expect distance_from_part(place, gauge).is_near(distance, 1e-6)
  }
}
