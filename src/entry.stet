// Where the cutter goes down for a lap. A lead puts that in the waste, so that it leaves no mark on
// the finished wall. Nothing here is trusted: the lap is checked afterward, with its lead.
import vectors { vec2 }
import ./clearance
import ./grid { Point, Radius, tolerance, whole_steps }
import ./measure { distance_to_edges }
import ./outline { Outline }
import ./path { Move }

// From 0, which is no lead, to 100 mm. Like a radius, it needn't be a whole number of steps.
pub type Lead = F64 where 0 <= it <= 1_000_000

// The entry for an outline's lap, which would begin at `start` if it had no lead.
pub fn find(start: Point, outline: Outline, radius: Radius, lead: Lead) -> Point {
  claim if lead == 0 { result == start }

  if lead == 0 { return start }
  if outline.hole is none { return Point.nearest(start.vector() - vec2(lead, 0.0)) }

  wanted = toward_middle(start, outline, lead)
  if has_clear_way(wanted, start, outline, radius) { return wanted }

  // Going as far as it could would lower the cutter against the wall that's in the way.
  halfway = toward_middle(start, outline, clear_run(start, outline, radius, lead) / 2)
  is_in_waste = distance_to_edges(halfway.vector(), outline.tree) > radius + tolerance
  if is_in_waste and has_clear_way(halfway, start, outline, radius) { halfway } else { start }
}

// The point that's `distance` from `start` toward a hole's middle, or the middle if that's nearer.
fn toward_middle(start: Point, hole: Outline, distance: F64) -> Point {
  bounds = hole.tree.bounds()
  middle = (bounds.low.vector() + bounds.high.vector()) / 2
  way = middle - start.vector()
  if way.length() <= distance { return Point.nearest(middle) }

  Point.nearest(start.vector() + way * distance / way.length())
}

// Every other outline is beyond the hole's own edges, so only those can be in the way.
fn has_clear_way(entry: Point, start: Point, hole: Outline, radius: Radius) -> Bool {
  clearance.is_clear(Move { from: entry, to: start, center: none }, hole.tree, whole_steps(radius))
}

// How far the cutter can go toward the middle, to within a step, if the whole lead is too far.
fn clear_run(start: Point, hole: Outline, radius: Radius, lead: Lead) -> F64 {
  var clear = 0.0, blocked: F64 = lead
  while blocked - clear > 1 {
    run = (clear + blocked) / 2
    if has_clear_way(toward_middle(start, hole, run), start, hole, radius) {
      clear = run
    } else {
      blocked = run
    }
  }

  clear
}
