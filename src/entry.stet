// Where the cutter goes down for a lap. A lead puts that in the waste, so that it leaves no mark on
// the finished wall. No entry is trusted: the lap is checked afterward, with its lead.
import vectors { vec2 }
import ./clearance { stays_apart }
import ./edge_tree { EdgeTree }
import ./grid { Point, Radius, Segment, Vector, tolerance, whole_steps, width_rounding }
import ./measure { distance_to_edges }
import ./outline { Outline }
import ./path { Move, Path }

// From 0, which is no lead, to 100 mm. Like a radius, it needn't be a whole number of steps.
pub type Lead = F64 where 0 <= it <= 1_000_000

// An entry is close if the cutter is less than 0.1 mm from the part. Allowing for rounding lets a
// lead of just that length do, whatever the radius.
const least_gap = 1_000 - width_rounding

// The entry for an outline's lap, which has no lead yet.
pub fn find(lap: Path, outline: Outline, radius: Radius, lead: Lead) -> Point {
  claim if lead == 0 { result == lap.moves[0].from }

  start = lap.moves[0].from
  if lead == 0 { return start }
  if not outline.is_hole() { return Point.nearest(start.vector() - vec2(lead, 0.0)) }

  usual = toward_middle(start, outline, radius, lead)
  if not is_close(usual, outline.tree, radius) { return usual }

  other = out_of_corner(lap, outline, radius, lead) else return usual
  if is_close(other, outline.tree, radius) { usual } else { other }
}

pub fn is_close(entry: Point, tree: EdgeTree, radius: Radius) -> Bool {
  claim result or every edge in tree.edges {
    stays_apart(Segment { from: entry, to: entry }, edge, whole_steps(radius) + 997)
  }

  spot = Segment { from: entry, to: entry }
  not clearance.is_chord_clear(spot, tree, whole_steps(radius) + least_gap)
}

// The entry on the way to a hole's middle, and never past it. It's `start` if there's no room.
fn toward_middle(start: Point, hole: Outline, radius: Radius, lead: Lead) -> Point {
  bounds = hole.tree.bounds()
  middle = (bounds.low.vector() + bounds.high.vector()) / 2
  wanted = toward(start, middle, lead)
  if has_clear_way(wanted, start, hole, radius) { return wanted }

  // Going as far as it could would lower the cutter against the wall that's in the way.
  halfway = toward(start, middle, clear_run(start, middle, lead, hole, radius) / 2)
  is_in_waste = distance_to_edges(halfway.vector(), hole.tree) > radius + tolerance
  if is_in_waste and has_clear_way(halfway, start, hole, radius) { halfway } else { start }
}

// The entry on the way that halves the lap's corner at its start. It's the lead's length along, or
// halfway to where the cutter would meet the part if that's nearer.
fn out_of_corner(lap: Path, hole: Outline, radius: Radius, lead: Lead) -> Point? {
  start = lap.moves[0].from
  way = try corner_bisector(lap)
  goal = start.vector() + way * (2 * lead)
  run = if has_clear_way(Point.nearest(goal), start, hole, radius) {
    2 * lead
  } else {
    clear_run(start, goal, 2 * lead, hole, radius)
  }

  entry = toward(start, goal, run / 2)
  if has_clear_way(entry, start, hole, radius) { entry } else { none }
}

// The unit vector that halves a lap's corner at its start, and points away from the metal. Moves
// within the tolerance of the start point almost anywhere, and some laps have no others.
fn corner_bisector(lap: Path) -> Vector? {
  start = lap.moves[0].from.vector()
  first = try lap.moves.first_where(move => (move.to.vector() - start).length() > tolerance)
  last = try lap.moves.last_where(move => (move.from.vector() - start).length() > tolerance)
  leaving = try direction_at(start, first, first.to.vector() - start)
  arriving = try direction_at(start, last, start - last.from.vector())

  // Both terms halve it. The first vanishes if there's no corner, and the second at a U-turn.
  (leaving - arriving + (leaving + arriving).perpendicular()).normalize()
}

// Which way the cutter is going at a place on a move, which is along `chord` if that's straight.
fn direction_at(place: Vector, move: Move, chord: Vector) -> Vector? {
  center = move.center else return chord.normalize()
  (center.vector() - place).perpendicular().normalize()
}

// The point that's `distance` from `start` toward `goal`, or the goal if that's nearer.
fn toward(start: Point, goal: Vector, distance: F64) -> Point {
  way = goal - start.vector()
  if way.length() <= distance { return Point.nearest(goal) }

  Point.nearest(start.vector() + way * distance / way.length())
}

// Every other outline is beyond the hole's own edges, so only those can be in the way.
fn has_clear_way(entry: Point, start: Point, hole: Outline, radius: Radius) -> Bool {
  clearance.is_clear(Move { from: entry, to: start, center: none }, hole.tree, whole_steps(radius))
}

// How far the cutter can go toward `goal`, to within a step, if it can't go as far as `too_far`.
fn clear_run(start: Point, goal: Vector, too_far: F64, hole: Outline, radius: Radius) -> F64 {
  var clear = 0.0, blocked = too_far
  while blocked - clear > 1 {
    run = (clear + blocked) / 2
    if has_clear_way(toward(start, goal, run), start, hole, radius) {
      clear = run
    } else {
      blocked = run
    }
  }

  clear
}
