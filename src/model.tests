// A slow, plain judge of paths, written from the rules and not from the code.
import math { pi, tau }
import vectors { vec2 }
import ./grid { Vector }
import ./outline { Outline }
import ./path { Move, Path }
import ./workpiece { Workpiece }

// The distance from a place to the nearest point of the outline.
pub fn distance_to(outline: Outline, place: Vector) -> F64 {
  var nearest = F64.infinity()
  for i, corner in outline.corners {
    (from, to) =
      (corner.point.vector(), outline.corners[(i + 1) % outline.corners.size].point.vector())
    share = ((place - from).dot(to - from) / (to - from).length_squared()).clamp(0, 1)
    nearest = min(nearest, (place - from.mix(to, share)).length())
  }

  nearest
}

// Counts the edges that a ray from the place crosses.
pub fn is_inside(outline: Outline, place: Vector) -> Bool {
  crossings = outline.tree.edges.count(edge => {
    (from, to) = (edge.from.vector(), edge.to.vector())
    (from.y > place.y) != (to.y > place.y)
      and from.x + (to.x - from.x) * (place.y - from.y) / (to.y - from.y) > place.x
  })

  crossings % 2 == 1
}

// How near a straight move comes to a part. It's 0 in the metal.
pub fn approach_to_part(workpiece: Workpiece, from: Vector, to: Vector) -> F64 {
  if workpiece.outlines.all(outline => is_inside(outline, from) != outline.is_hole()) { return 0 }

  workpiece.outlines.map(outline => approach_to_edges(outline, from, to)).min()
    else panic("a part has an outline")
}

// If a move crosses no edge, it's nearest at one of its own ends, or across from a corner.
fn approach_to_edges(outline: Outline, from: Vector, to: Vector) -> F64 {
  var nearest = min(distance_to(outline, from), distance_to(outline, to))
  for edge in outline.tree.edges {
    (a, b, along) = (edge.from.vector(), edge.to.vector(), to - from)
    crosses = along.cross(a - from) * along.cross(b - from) < 0
      and (b - a).cross(from - a) * (b - a).cross(to - a) < 0
    if crosses { return 0 }

    share = ((a - from).dot(along) / max(along.length_squared(), 1e-9)).clamp(0, 1)
    nearest = min(nearest, (a - from.mix(to, share)).length())
  }

  nearest
}

// The place that's `share` of the way along a move.
pub fn place_along(move: Move, share: F64) -> Vector {
  center = move.center?.vector() else return move.from.vector().mix(move.to.vector(), share)
  (from, to) = (move.from.vector() - center, move.to.vector() - center)
  angle = from.y.atan2(from.x) - share * (from.y.atan2(from.x) - to.y.atan2(to.x)).floor_mod(tau)
  center + vec2(angle.cos(), angle.sin()) * (from.length() * (1 - share) + to.length() * share)
}

// Places along the path, in order.
pub fn samples(path: Path) -> List<Vector> {
  path.moves.flat_map(move => List.filled_by(8, i => place_along(move, F64(i) / 8)))
}

// Only one closed path stays a radius from the part and goes once around it, so this is a whole
// description of the right answer.
pub fn is_right(path: Path, outline: Outline, radius: F64) -> Bool {
  (places, inside) = (samples(path), outline.corners[0].point.vector())
  var turned = 0.0
  for i, place in places {
    if (distance_to(outline, place) - radius).abs() > 10 { return false }
    (from, to) = (place - inside, places[(i + 1) % places.size] - inside)
    turned += from.cross(to).atan2(from.dot(to))
  }

  (turned + tau).abs() < pi / 100
}

// The same for a hole, where the lap is a radius from the edges and doesn't go clockwise. That
// leaves open which room it's in, if necks divide the hole.
pub fn is_right_inside(path: Path, hole: Outline, radius: F64) -> Bool {
  (places, start) = (samples(path), path.moves[0].from)
  var area = 0.0, length = 0.0
  for i, place in places {
    if not is_inside(hole, place) or (distance_to(hole, place) - radius).abs() > 10 { return false }
    next = places[(i + 1) % places.size]
    area += (place - places[0]).cross(next - places[0]) / 2
    length += (next - place).length()
  }

  // Eight samples cut across an arc, but always on the metal's side, which only adds to the area.
  area >= -2 * length and path.moves.all(move => (start.x, start.y) <= (move.to.x, move.to.y))
}

// Where a lead would have the cutter go down, before that's rounded, if nothing were in its way.
pub fn entry(start: Vector, outline: Outline, lead: F64) -> Vector {
  if not outline.is_hole() { return vec2(start.x - lead, start.y) }

  xs = outline.corners.map(corner => corner.point.x).sorted()
  ys = outline.corners.map(corner => corner.point.y).sorted()
  middle = vec2(F64(xs[0] + xs[xs.size - 1]), F64(ys[0] + ys[ys.size - 1])) / 2
  distance = (middle - start).length()
  if distance <= lead { middle } else { start.mix(middle, lead / distance) }
}

// Where it would go down on the way that halves the corner at the start of a hole's lap.
pub fn other_entry(lap: Path, hole: Outline, radius: F64, lead: F64) -> Vector {
  (first, last) = (lap.moves[0], lap.moves[lap.moves.size - 1])
  start = first.from.vector()
  ahead =
    first.center.map(center => center.minus(first.from).left()) else first.to.minus(first.from)
  behind = last.center.map(center => last.to.minus(center).left()) else last.from.minus(last.to)
  corner = F64(ahead.cross(behind)).atan2(F64(ahead.dot(behind)))
  angle = F64(ahead.y).atan2(F64(ahead.x)) + (if corner < -1 { corner + tau } else { corner }) / 2

  way = vec2(angle.cos(), angle.sin())
  var run = 0.0
  for halvings in 0..30 {
    longer = run + lead / 2.0.powi(halvings)
    if approach_to_edges(hole, start, start + way * longer) >= radius { run = longer }
  }

  start + way * (run / 2)
}

// Places in a hole where the cutter's center can be while it touches an edge.
pub fn rooms(hole: Outline, radius: F64) -> List<Vector> {
  places = hole.tree.edges.flat_map(edge => {
    (from, to) = (edge.from.vector(), edge.to.vector())
    side = (to - from).perpendicular() * (radius / (to - from).length())
    List.filled_by(9, i => from.mix(to, F64(i) / 8) + side)
  })

  places.filter(place => distance_to(hole, place) > radius - 0.01 and is_inside(hole, place))
}
