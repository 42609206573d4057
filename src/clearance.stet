// The check that a path has to pass before it's accepted. It's exact, and shares no arithmetic with
// the code that works out the path.
import ./edge_tree { EdgeTree }
import ./grid { Coordinate, Delta, Point, WholeRadius, Segment, tolerance }
import ./path { Move, is_chain }

part proofs/arcs, proofs/clearance

// The part of the tolerance that a straight move can't spend, and that an arc's chords can't. A
// corner may have moved by 0.71 steps when it was read, and an arc may stray from its chords.
const line_reserve = 3
const arc_reserve = 1 + stray

// How many steps an arc may be from its chords. Its ends' radii may differ by 2.3, the check rounds
// them by up to 1, and a chord may be 1.6 inside them.
const stray = 5

// The coordinate of the point that's `share` / `whole` of the way along, multiplied by `whole`.
spec fn between(from: Int, to: Int, share: Int, whole: Int) -> Int {
  from * (whole - share) + to * share
}

// The point that's s / k of the way along a is at least `gap` from the point t / k along b.
spec fn is_apart_at(a: Segment, b: Segment, gap: Int, s: Int, t: Int, k: Int) -> Bool {
  x = between(a.from.x, a.to.x, s, k) - between(b.from.x, b.to.x, t, k)
  y = between(a.from.y, a.to.y, s, k) - between(b.from.y, b.to.y, t, k)
  x * x + y * y >= (gap * k) * (gap * k)
}

// Two fractions, s / k and t / k. Unlike an Int in code, these numbers can be of any size.
spec data Shares { s: Int, t: Int, k: Int }

// Every point of a is at least `gap` from every point of b.
pub spec fn stays_apart(a: Segment, b: Segment, gap: Int) -> Bool {
  every at: Shares {
    if 0 <= at.s <= at.k and 0 <= at.t <= at.k { is_apart_at(a, b, gap, at.s, at.t, at.k) }
  }
}

// The points (x / k, y / k) from an arc's center, and t / k of the way along an edge.
spec data Pair { x: Int, y: Int, t: Int, k: Int }

// A clockwise sweep from one direction to another passes the direction (x, y).
spec fn is_swept(start: Delta, end: Delta, x: Int, y: Int) -> Bool {
  (is_after_start, is_before_end) = (start.x * y - start.y * x <= 0, x * end.y - y * end.x <= 0)
  if start.cross(end) < 0 {
    is_after_start and is_before_end
  } else {
    is_after_start or is_before_end
  }
}

// Rounding leaves an arc's ends at slightly different radii, and machines differ in what they make
// of that. So this takes in every point that's swept, at either of those radii or any between.
spec fn is_on_arc(start: Delta, end: Delta, at: Pair) -> Bool {
  is_swept(start, end, at.x, at.y)
    and min(start.dot(start), end.dot(end)) * (at.k * at.k) <= at.x * at.x + at.y * at.y
    and at.x * at.x + at.y * at.y <= max(start.dot(start), end.dot(end)) * (at.k * at.k)
}

// That isn't empty, and doesn't go the wrong way. An arc has both of its ends, and one that's less
// than half a circle has the direction between them, and not the opposite one.
pub proof fn an_arc_has_its_ends_and_its_middle(start: Delta, end: Delta) {
  claim is_on_arc(start, end, Pair { x: start.x, y: start.y, t: 0, k: 1 })
  claim is_on_arc(start, end, Pair { x: end.x, y: end.y, t: 0, k: 1 })
  claim if start.cross(end) < 0 {
    is_swept(start, end, start.x + end.x, start.y + end.y)
      and not is_swept(start, end, -start.x - end.x, -start.y - end.y)
  }
}

spec fn is_pair_apart(center: Point, edge: Segment, gap: Int, at: Pair) -> Bool {
  x = center.x * at.k + at.x - between(edge.from.x, edge.to.x, at.t, at.k)
  y = center.y * at.k + at.y - between(edge.from.y, edge.to.y, at.t, at.k)
  x * x + y * y >= (gap * at.k) * (gap * at.k)
}

// Every point of the clockwise arc is at least `gap` from every point of the edge.
pub spec fn arc_stays_apart(
  from: Point,
  to: Point,
  center: Point,
  edge: Segment,
  gap: Int,
) -> Bool {
  every at: Pair {
    if at.k > 0 and 0 <= at.t <= at.k and is_on_arc(from.minus(center), to.minus(center), at) {
      is_pair_apart(center, edge, gap, at)
    }
  }
}

// Whether a move stays at least `radius` from every edge of a tree, within the tolerance.
pub fn is_clear(move: Move, tree: EdgeTree, radius: WholeRadius) -> Bool {
  claim if result {
    every chord in move.chords() {
      every edge in tree.edges { stays_apart(chord, edge, radius - 7) }
    }
  }

  claim if result and move.center is some(center) {
    every edge in tree.edges {
      arc_stays_apart(move.from, move.to, center, edge, radius - 9)
    }
  }

  chords = move.chords()
  center = move.center
    else return chords.all(chord => is_chord_clear(chord, tree, radius - tolerance + line_reserve))

  gap = radius - tolerance + arc_reserve
  if not follows_arc(chords, move.from, move.to, center) { return false }
  if not chords.all(chord => is_chord_clear(chord, tree, gap)) { return false }

  prove every edge in tree.edges {
    arc_stays_apart(move.from, move.to, center, edge, radius - 9)
  } by {
    clear_chords_clear_the_arc(chords, move.from, move.to, center, edge, gap)
  }

  prove every chord in chords {
    every edge in tree.edges { stays_apart(chord, edge, radius - 7) }
  } by {
    keeps_a_smaller_gap(chord, edge, gap, radius - 7)
  }

  true
}

// The chords were worked out in floats. This checks exactly that they can stand in for the arc:
// each goes clockwise, and is never more than `stray` from either end's radius.
fn follows_arc(chords: [Segment], from: Point, to: Point, center: Point) -> Bool {
  require chords.size > 0
  claim if result { stands_in(chords, from, to, center) }

  (start, end) = (from.minus(center), to.minus(center))
  (low, high) = radii(start, end)
  inner = Coordinate.of(high - stray) else return false
  low > 0
    and inner > 0
    and is_less_than_a_circle(start, chords[chords.size / 2].from.minus(center), end)
    and chords.all(chord => is_in_ring(chord, center, inner, low + stray))
}

// Whole numbers below and above the radii of both ends.
fn radii(start: Delta, end: Delta) -> (Int, Int) {
  (min(start.dot(start), end.dot(end)).isqrt(), max(start.dot(start), end.dot(end)).isqrt() + 1)
}

// Whether the sweep is less than half a circle, or each of its halves is.
fn is_less_than_a_circle(start: Delta, middle: Delta, end: Delta) -> Bool {
  start.cross(end) < 0 or (start.cross(middle) < 0 and middle.cross(end) < 0)
}

fn is_in_ring(chord: Segment, center: Point, inner: Coordinate, outer: Int) -> Bool {
  claim if result { runs_in_ring(chord, center, inner, outer) }

  (from, to) = (chord.from.minus(center), chord.to.minus(center))
  from.cross(to) < 0
    and max(from.dot(from), to.dot(to)) <= outer * outer
    and is_apart(chord, Segment { from: center, to: center }, inner)
}

// Whether a segment, which may be a single point, is at least `gap` from every edge of a tree.
pub fn is_chord_clear(chord: Segment, tree: EdgeTree, gap: Coordinate) -> Bool {
  claim if result {
    every edge in tree.edges { stays_apart(chord, edge, gap) }
  }

  prove every edge in tree.edges {
    if chord.bounds().is_beyond(edge.bounds(), gap) { stays_apart(chord, edge, gap) }
  } by {
    distant_bounds_stay_apart(chord, edge, gap)
  }

  tree.near(chord.bounds(), gap).all(i => is_apart(chord, tree.edges[i], gap))
}

// The shortest way between two segments is at right angles to one of them, or joins two of their
// ends. So if they're far enough apart, one of these directions shows it.
fn is_apart(a: Segment, b: Segment, gap: Coordinate) -> Bool {
  claim if result { stays_apart(a, b, gap) }

  separates(b.delta().left(), a, b, gap)
    or separates(a.delta().left(), a, b, gap)
    or separates(a.from.minus(b.from), a, b, gap)
    or separates(a.from.minus(b.to), a, b, gap)
    or separates(a.to.minus(b.from), a, b, gap)
    or separates(a.to.minus(b.to), a, b, gap)
}

// Whether the shadows of the two segments, on a line in this direction, are at least `gap` apart.
fn separates(direction: Delta, a: Segment, b: Segment, gap: Coordinate) -> Bool {
  claim if result { stays_apart(a, b, gap) }

  (a_low, a_high) = shadow(direction, a)
  (b_low, b_high) = shadow(direction, b)
  width = max(a_low - b_high, b_low - a_high)
  if width <= 0 or i128(width) * width < i128(gap * gap) * direction.dot(direction) { return false }

  proof distant_shadows_stay_apart(direction.x, direction.y, a, b, gap, width)
  true
}

// The ends of a segment's shadow, multiplied by the length of `direction`.
fn shadow(direction: Delta, segment: Segment) -> (Int, Int) {
  from = direction.x * segment.from.x + direction.y * segment.from.y
  to = direction.x * segment.to.x + direction.y * segment.to.y
  (min(from, to), max(from, to))
}
