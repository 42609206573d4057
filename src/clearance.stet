// The check that a path has to pass before it's accepted. It's exact, and shares no arithmetic with
// the code that works out the path.
import ./edge_tree { EdgeTree }
import ./grid { Coordinate, Delta, Radius, Segment, tolerance }
import ./path { Move }

part proofs/clearance

// The part of the tolerance that the check can't spend. An arc may be 2.25 steps from its chords,
// and a corner may have moved by 0.71 steps when it was read.
const reserve = 3

// The coordinate of the point that's `share` / `whole` of the way along, multiplied by `whole`.
spec fn between(from: Int, to: Int, share: Int, whole: Int) -> Int {
  from * (whole - share) + to * share
}

// The point that's s / k of the way along a is at least `gap` from the point t / k along b.
spec fn is_apart_at(a: Segment, b: Segment, gap: Int, s: Int, t: Int, k: Int) -> Bool {
  x = between(a.from.x, a.to.x, s, k) - between(b.from.x, b.to.x, t, k)
  y = between(a.from.y, a.to.y, s, k) - between(b.from.y, b.to.y, t, k)
  x * x + y * y >= (gap * k) * (gap * k)
}

// Two fractions, s / k and t / k. Unlike an Int in code, these numbers can be of any size.
spec data Shares { s: Int, t: Int, k: Int }

// Every point of a is at least `gap` from every point of b.
pub spec fn stays_apart(a: Segment, b: Segment, gap: Int) -> Bool {
  every at: Shares {
    if 0 <= at.s <= at.k and 0 <= at.t <= at.k { is_apart_at(a, b, gap, at.s, at.t, at.k) }
  }
}

// Whether a move stays at least `radius` from every edge, within the tolerance.
pub fn is_clear(move: Move, outline: EdgeTree, radius: Radius) -> Bool {
  claim if result {
    every chord in move.chords() {
      every edge in outline.edges { stays_apart(chord, edge, radius - 7) }
    }
  }

  move.chords().all(chord => is_chord_clear(chord, outline, radius - tolerance + reserve))
}

fn is_chord_clear(chord: Segment, outline: EdgeTree, gap: Coordinate) -> Bool {
  claim if result {
    every edge in outline.edges { stays_apart(chord, edge, gap) }
  }

  prove every edge in outline.edges {
    if chord.bounds().is_beyond(edge.bounds(), gap) { stays_apart(chord, edge, gap) }
  } by {
    distant_bounds_stay_apart(chord, edge, gap)
  }

  outline.near(chord.bounds(), gap).all(i => is_apart(chord, outline.edges[i], gap))
}

// The shortest way between two segments is at right angles to one of them, or joins two of their
// ends. So if they're far enough apart, one of these directions shows it.
fn is_apart(a: Segment, b: Segment, gap: Coordinate) -> Bool {
  claim if result { stays_apart(a, b, gap) }

  separates(b.delta().left(), a, b, gap)
    or separates(a.delta().left(), a, b, gap)
    or separates(a.from.minus(b.from), a, b, gap)
    or separates(a.from.minus(b.to), a, b, gap)
    or separates(a.to.minus(b.from), a, b, gap)
    or separates(a.to.minus(b.to), a, b, gap)
}

// Whether the shadows of the two segments, on a line in this direction, are at least `gap` apart.
fn separates(direction: Delta, a: Segment, b: Segment, gap: Coordinate) -> Bool {
  claim if result { stays_apart(a, b, gap) }

  (a_low, a_high) = shadow(direction, a)
  (b_low, b_high) = shadow(direction, b)
  width = max(a_low - b_high, b_low - a_high)
  if width <= 0 or i128(width) * width < i128(gap * gap) * direction.dot(direction) { return false }

  proof distant_shadows_stay_apart(direction.x, direction.y, a, b, gap, width)
  true
}

// The ends of a segment's shadow, multiplied by the length of `direction`.
fn shadow(direction: Delta, segment: Segment) -> (Int, Int) {
  from = direction.x * segment.from.x + direction.y * segment.from.y
  to = direction.x * segment.to.x + direction.y * segment.to.y
  (min(from, to), max(from, to))
}
