part of clearance

// A point of an arc lies in the direction of some point of a chord, and within `stray` of it. So if
// the chord is clear of an edge, the arc is too, less that much.

spec fn cross(ax: Int, ay: Int, bx: Int, by: Int) -> Int { ax * by - ay * bx }
spec fn norm(x: Int, y: Int) -> Int { x * x + y * y }
spec fn square(n: Int) -> Int { n * n }

// The chord goes clockwise around the center, and all of it is between the two radii.
spec fn runs_in_ring(chord: Segment, center: Point, inner: Int, outer: Int) -> Bool {
  (from, to) = (chord.from.minus(center), chord.to.minus(center))
  from.cross(to) < 0
    and max(from.dot(from), to.dot(to)) <= outer * outer
    and stays_apart(chord, Segment { from: center, to: center }, inner)
}

spec fn stands_in(chords: [Segment], from: Point, to: Point, center: Point) -> Bool {
  (start, end) = (from.minus(center), to.minus(center))
  (low, high) = radii(start, end)
  chords.size > 0
    and high > stray
    and low > 0
    and is_less_than_a_circle(start, chords[chords.size / 2].from.minus(center), end)
    and every chord in chords { runs_in_ring(chord, center, high - stray, low + stray) }
}

// Positive if the direction (x, y) is counterclockwise from the point, as seen from the center.
spec fn skew(point: Point, center: Point, x: Int, y: Int) -> Int {
  cross(point.x - center.x, point.y - center.y, x, y)
}

proof fn clear_chords_clear_the_arc(
  chords: [Segment],
  from: Point,
  to: Point,
  center: Point,
  edge: Segment,
  gap: Int,
) {
  require is_chain(chords, from, to), stands_in(chords, from, to, center), gap >= stray
  require every chord in chords { stays_apart(chord, edge, gap) }
  claim arc_stays_apart(from, to, center, edge, gap - stray)

  (start, end) = (from.minus(center), to.minus(center))
  (low, high) = radii(start, end)
  prove every at: Pair {
    if at.k > 0 and 0 <= at.t <= at.k and is_on_arc(start, end, at) {
      is_pair_apart(center, edge, gap - stray, at)
    }
  } by {
    chord = chords[chord_toward(chords, from, to, center, at.x, at.y)]
    is_between_radii(start, end, at)
    point_is_clear(chord, center, edge, gap, low, high, at)
  }
}

proof fn is_between_radii(start: Delta, end: Delta, at: Pair) {
  require is_on_arc(start, end, at)
  claim square(radii(start, end).0 * at.k) <= norm(at.x, at.y) <= square(radii(start, end).1 * at.k)

  (low, high) = radii(start, end)
  mul_monotonic(low * low, min(start.dot(start), end.dot(end)), at.k * at.k)
}

// Finds a chord that lies across a direction that the arc sweeps.
spec fn chord_toward(
  chords: [Segment],
  from: Point,
  to: Point,
  center: Point,
  x: Int,
  y: Int,
) -> Int {
  require is_chain(chords, from, to)
  require is_less_than_a_circle(
    from.minus(center),
    chords[chords.size / 2].from.minus(center),
    to.minus(center),
  )
  require is_swept(from.minus(center), to.minus(center), x, y)
  claim 0 <= result < chords.size
  claim skew(chords[result].from, center, x, y) <= 0 <= skew(chords[result].to, center, x, y)

  half = chords.size / 2
  proof is_in_a_half(from.minus(center), chords[half].from.minus(center), to.minus(center), x, y)
  if skew(from, center, x, y) <= 0 <= skew(to, center, x, y) {
    chord_between(chords, from, to, center, x, y, 0, chords.size - 1)
  } else if skew(chords[half].from, center, x, y) <= 0 <= skew(to, center, x, y) {
    chord_between(chords, from, to, center, x, y, half, chords.size - 1)
  } else {
    chord_between(chords, from, to, center, x, y, 0, half - 1)
  }
}

spec fn chord_between(
  chords: [Segment],
  from: Point,
  to: Point,
  center: Point,
  x: Int,
  y: Int,
  first: Int,
  last: Int,
) -> Int {
  require is_chain(chords, from, to), 0 <= first <= last < chords.size
  require skew(chords[first].from, center, x, y) <= 0 <= skew(chords[last].to, center, x, y)
  claim first <= result <= last
  claim skew(chords[result].from, center, x, y) <= 0 <= skew(chords[result].to, center, x, y)
  decreases last - first

  if skew(chords[first].to, center, x, y) >= 0 { return first }
  chord_between(chords, from, to, center, x, y, first + 1, last)
}

proof fn is_in_a_half(start: Delta, middle: Delta, end: Delta, x: Int, y: Int) {
  require is_less_than_a_circle(start, middle, end), is_swept(start, end, x, y)
  claim if start.cross(end) >= 0 {
    cross(start.x, start.y, x, y) <= 0 <= cross(middle.x, middle.y, x, y)
      or cross(middle.x, middle.y, x, y) <= 0 <= cross(end.x, end.y, x, y)
  }
}

proof fn point_is_clear(
  chord: Segment,
  center: Point,
  edge: Segment,
  gap: Int,
  low: Int,
  high: Int,
  at: Pair,
) {
  require at.k > 0, 0 <= at.t <= at.k, gap >= stray, high > stray, low > 0
  require square(low * at.k) <= norm(at.x, at.y) <= square(high * at.k)
  require skew(chord.from, center, at.x, at.y) <= 0 <= skew(chord.to, center, at.x, at.y)
  require runs_in_ring(chord, center, high - stray, low + stray), stays_apart(chord, edge, gap)
  claim is_pair_apart(center, edge, gap - stray, at)

  // The chord's point in this direction is v / w of the way along it, at (x, y) * area / w.
  (x, y, k) = (at.x, at.y, at.k)
  (ax, ay, bx, by) =
    (chord.from.x - center.x, chord.from.y - center.y, chord.to.x - center.x, chord.to.y - center.y)
  (u, v, area) = (cross(bx, by, x, y), -cross(ax, ay, x, y), -cross(ax, ay, bx, by))
  w = u + v

  // This is Cramer's rule.
  prove between(ax, bx, v, w) == area * x and between(ay, by, v, w) == area * y
  is_positive(low, k, x, y, area, ax, ay, bx, by, u, v)

  // That point is in the ring.
  hub = Segment { from: center, to: center }
  measures(chord, hub, high - stray, Shares { s: v, t: 0, k: w }, area * x, area * y)
  stays_in_circle(ax, ay, bx, by, u, v, low + stray)
  is_near_the_chord(x, y, k, area, w, low, high)

  // And it's clear of the edge.
  (ex, ey) = (
    between(edge.from.x, edge.to.x, at.t, k) - center.x * k,
    between(edge.from.y, edge.to.y, at.t, k) - center.y * k,
  )
  shares = Shares { s: v * k, t: at.t * w, k: w * k }
  measures(chord, edge, gap, shares, k * area * x - w * ex, k * area * y - w * ey)
  loses_at_most_stray(x, y, ex, ey, k, area, w, gap)
}

// Applies `stays_apart` to two points whose difference is (x, y) / k.
proof fn measures(a: Segment, b: Segment, gap: Int, at: Shares, x: Int, y: Int) {
  require stays_apart(a, b, gap), 0 <= at.s <= at.k, 0 <= at.t <= at.k
  require x == between(a.from.x, a.to.x, at.s, at.k) - between(b.from.x, b.to.x, at.t, at.k)
  require y == between(a.from.y, a.to.y, at.s, at.k) - between(b.from.y, b.to.y, at.t, at.k)
  claim norm(x, y) >= square(gap * at.k)
}

proof fn is_positive(
  low: Int,
  k: Int,
  x: Int,
  y: Int,
  area: Int,
  ax: Int,
  ay: Int,
  bx: Int,
  by: Int,
  u: Int,
  v: Int,
) {
  require low > 0, k > 0, square(low * k) <= norm(x, y), area > 0, u >= 0, v >= 0
  require between(ax, bx, v, u + v) == area * x, between(ay, by, v, u + v) == area * y
  claim u + v > 0 and norm(x, y) > 0
}

proof fn stays_in_circle(ax: Int, ay: Int, bx: Int, by: Int, u: Int, v: Int, radius: Int) {
  require u >= 0, v >= 0, norm(ax, ay) <= radius * radius, norm(bx, by) <= radius * radius
  claim norm(between(ax, bx, v, u + v), between(ay, by, v, u + v)) <= square(radius * (u + v))

  prove norm(between(ax, bx, v, u + v), between(ay, by, v, u + v)) + u * v * norm(ax - bx, ay - by)
    == norm(ax, ay) * (u * (u + v)) + norm(bx, by) * (v * (u + v))
}

proof fn is_near_the_chord(x: Int, y: Int, k: Int, area: Int, w: Int, low: Int, high: Int) {
  require k > 0, w > 0, area > 0, low > 0, high > stray, norm(x, y) > 0
  require square(low * k) <= norm(x, y) <= square(high * k)
  require square((high - stray) * w) <= norm(area * x, area * y) <= square((low + stray) * w)
  claim square(k * area - w) * norm(x, y) <= square(stray * w * k)

  if k * area >= w {
    mul_monotonic(norm(area * x, area * y), square((low + stray) * w), k * k)
    mul_monotonic(square(low * k), norm(x, y), w * w)
    lengths_differ_by(k * area, w, norm(x, y), (low + stray) * w * k, low * w * k)
  } else {
    mul_monotonic(square((high - stray) * w), norm(area * x, area * y), k * k)
    mul_monotonic(norm(x, y), square(high * k), w * w)
    lengths_differ_by(w, k * area, norm(x, y), high * w * k, (high - stray) * w * k)
  }
}

// Two multiples of one vector differ by no more than the limits on their lengths do.
proof fn lengths_differ_by(a: Int, b: Int, n: Int, most: Int, least: Int) {
  require a >= b, b >= 0, n > 0, most > 0, least >= 0
  require square(a) * n <= square(most), square(b) * n >= square(least)
  claim square(a - b) * n <= square(most - least)

  mul_monotonic(square(a) * n, square(most), square(b))
  mul_monotonic(square(least), square(b) * n, square(a))
  square_grows((a - b) * most, a * (most - least))
  mul_monotonic(square(a) * n, square(most), square(most - least))
  cancels(square(a - b) * n, square(most - least), square(most))
}

proof fn loses_at_most_stray(
  x: Int,
  y: Int,
  ex: Int,
  ey: Int,
  k: Int,
  area: Int,
  w: Int,
  gap: Int,
) {
  require k > 0, w > 0, gap >= stray
  require square(k * area - w) * norm(x, y) <= square(stray * w * k)
  require norm(k * area * x - w * ex, k * area * y - w * ey) >= square(gap * (w * k))
  claim norm(x - ex, y - ey) >= square((gap - stray) * k)

  triangle(
    w * (x - ex),
    w * (y - ey),
    (k * area - w) * x,
    (k * area - w) * y,
    (gap - stray) * w * k,
    stray * w * k,
  )
  cancels(square((gap - stray) * k), norm(x - ex, y - ey), w * w)
}

// The triangle inequality.
proof fn triangle(ax: Int, ay: Int, bx: Int, by: Int, a: Int, b: Int) {
  require a >= 0, b >= 0, norm(bx, by) <= square(b), norm(ax + bx, ay + by) >= square(a + b)
  claim norm(ax, ay) >= square(a)

  if norm(ax, ay) < square(a) {
    dot = ax * bx + ay * by
    prove square(dot) + square(cross(ax, ay, bx, by)) == norm(ax, ay) * norm(bx, by)
    mul_monotonic(norm(bx, by), square(b), square(a))
    root_grows(dot, a * b)
  }
}

proof fn keeps_a_smaller_gap(a: Segment, b: Segment, gap: Int, smaller: Int) {
  require stays_apart(a, b, gap), 0 <= smaller <= gap
  claim stays_apart(a, b, smaller)
}

proof fn root_grows(small: Int, large: Int) {
  require large >= 0, square(small) <= square(large)
  claim small <= large
}

proof fn cancels(a: Int, b: Int, factor: Int) {
  require factor > 0, a * factor <= b * factor
  claim a <= b
}
