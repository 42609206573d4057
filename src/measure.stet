// Measures how near the cutter's center comes to the part. It works in floats, since the old
// routine's points aren't on the grid, and its spikes can be far longer than the grid is wide.
import math { tau }
import vectors { Vec2 }
import ./edge_tree { EdgeTree, Nearest }
import ./grid { Bounds, Segment, Vector }
import ./path { Move }
import ./workpiece { Workpiece }

// A move of either routine. One with a center is a clockwise arc.
pub data Stroke { from: Vector, to: Vector, center: Vector? = none }

pub fn Stroke.of(move: Move) -> Stroke {
  Stroke { from: move.from.vector(), to: move.to.vector(), center: move.center?.vector() }
}

pub fn Stroke.length(self) -> F64 {
  center = @center else return (@to - @from).length()
  (@from - center).length() * @swing(center, @to)
}

// A part, with its edges in a tree that's sorted by place, and so quick to measure from anywhere.
pub type Gauge { pub readonly workpiece: read Workpiece, tree: EdgeTree }

pub fn Gauge.of(workpiece: Workpiece) -> Gauge {
  Gauge { workpiece, tree: EdgeTree.by_place(workpiece.tree.edges) }
}

// The stroke's closest approach to the part, which is 0 if it touches it or is in the metal.
pub fn Stroke.approach(self, gauge: Gauge) -> F64 {
  if gauge.workpiece.has_metal_at(@from) { 0 } else { @nearest_in(gauge.tree).distance }
}

// The position in the workpiece's tree of the nearest edge. Several are often equally near, as when
// a stroke crosses two, and that tree's order settles which is named. It can be slow to search with
// no limit, so the gauge's tree first says how far to look.
pub fn Stroke.nearest_edge(self, gauge: Gauge) -> Size {
  distance = @nearest_in(gauge.tree).distance

  // A search only finds what's nearer than its limit, so this has to be a little further.
  one_step_further = distance + 1
  @nearest_in(gauge.workpiece.tree, limit: one_step_further).edge
}

fn Stroke.nearest_in(self, tree: EdgeTree, limit: F64 = F64.infinity()) -> Nearest {
  (low, high, bulge) = (@from.min(@to), @from.max(@to), @bulge())
  tree.nearest(
    edge => @distance_to(edge),
    bounds => max(gap(low, high, bounds) - bulge, 0.0),
    limit,
  )
}

// This is 0 for a place in the metal.
pub fn distance_from_part(place: Vector, gauge: Gauge) -> F64 {
  // The side of the nearest edge wouldn't do, since floats can't always tell which edge that is.
  if gauge.workpiece.has_metal_at(place) { 0 } else { distance_to_edges(place, gauge.tree) }
}

pub fn distance_to_edges(place: Vector, tree: EdgeTree) -> F64 {
  tree.nearest(edge => distance_to_edge(place, edge), bounds => gap(place, place, bounds)).distance
}

pub fn distance_to_edge(place: Vector, edge: Segment) -> F64 {
  (place - nearest_between(place, edge.from.vector(), edge.to.vector())).length()
}

pub fn distance_to_bounds(place: Vector, bounds: Bounds) -> F64 { gap(place, place, bounds) }

fn Stroke.distance_to(self, edge: Segment) -> F64 {
  (a, b) = (edge.from.vector(), edge.to.vector())
  from_ends = min(distance_to_edge(@from, edge), distance_to_edge(@to, edge))
  if @center is some(center) { return min(from_ends, @distance_from_arc(center, a, b)) }
  if straddles(@from, @to, a, b) and straddles(a, b, @from, @to) { return 0 }

  (to_a, to_b) = (a - nearest_between(a, @from, @to), b - nearest_between(b, @from, @to))
  min(from_ends, min(to_a.length(), to_b.length()))
}

// The distance from the edge between a and b to the arc, leaving out the arc's ends.
fn Stroke.distance_from_arc(self, center: Vector, a: Vector, b: Vector) -> F64 {
  radius = (@from - center).length()
  direction = (b - a) / (b - a).length()
  foot = a + direction * (center - a).dot(direction)

  // The nearest point is an end of the edge, the foot of the perpendicular from the center, or a
  // crossing of the circle.
  half_chord = max(radius * radius - (foot - center).length_squared(), 0.0).sqrt()
  var least = F64.infinity()
  for on_line in [a, b, foot, foot - direction * half_chord, foot + direction * half_chord] {
    place = nearest_between(on_line, a, b)
    if @swing(center, place) <= @swing(center, @to) {
      least = min(least, ((place - center).length() - radius).abs())
    }
  }

  least
}

// The clockwise angle from the start of an arc to a place.
fn Stroke.swing(self, center: Vector, place: Vector) -> F64 {
  (start, end) = (@from - center, place - center)
  end.cross(start).atan2(end.dot(start)).floor_mod(tau)
}

// How far the stroke strays from the straight line between its ends.
fn Stroke.bulge(self) -> F64 {
  center = @center else return 0
  (@from - center).length() * (1 - (@swing(center, @to) / 2).cos())
}

// Whether c and d are on opposite sides of the line through a and b.
fn straddles(a: Vector, b: Vector, c: Vector, d: Vector) -> Bool {
  (b - a).cross(c - a) * (b - a).cross(d - a) < 0
}

pub fn nearest_between(place: Vector, from: Vector, to: Vector) -> Vector {
  if from == to { return from }

  share = (place - from).dot(to - from) / (to - from).length_squared()
  from + (to - from) * share.clamp(0, 1)
}

// The distance between the rectangle from `low` to `high`, and `bounds`.
fn gap(low: Vector, high: Vector, bounds: Bounds) -> F64 {
  (low - bounds.high.vector()).max(bounds.low.vector() - high).max(Vec2.zero()).length()
}
