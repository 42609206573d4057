part of clearance

// Each end of a is at least `width` ahead of each end of b, in the direction (x, y).
spec fn is_ahead(x: Int, y: Int, a: Segment, b: Segment, width: Int) -> Bool {
  min(x * a.from.x + y * a.from.y, x * a.to.x + y * a.to.y)
    >= max(x * b.from.x + y * b.from.y, x * b.to.x + y * b.to.y) + width
}

proof fn distant_shadows_stay_apart(x: Int, y: Int, a: Segment, b: Segment, gap: Int, width: Int) {
  require width > 0, width * width >= gap * gap * (x * x + y * y)
  require is_ahead(x, y, a, b, width) or is_ahead(x, y, b, a, width)
  claim stays_apart(a, b, gap)

  if is_ahead(x, y, a, b, width) {
    ahead_stays_apart(x, y, a, b, gap, width)
  } else {
    ahead_stays_apart(-x, -y, a, b, gap, width)
  }
}

proof fn ahead_stays_apart(x: Int, y: Int, a: Segment, b: Segment, gap: Int, width: Int) {
  require width > 0, width * width >= gap * gap * (x * x + y * y), is_ahead(x, y, a, b, width)
  claim stays_apart(a, b, gap)

  prove x * x + y * y > 0
  prove every at: Shares {
    if 0 <= at.s <= at.k and 0 <= at.t <= at.k { is_apart_at(a, b, gap, at.s, at.t, at.k) }
  } by {
    (s, t, k) = (at.s, at.t, at.k)
    dx = between(a.from.x, a.to.x, s, k) - between(b.from.x, b.to.x, t, k)
    dy = between(a.from.y, a.to.y, s, k) - between(b.from.y, b.to.y, t, k)
    stays_between(x * a.from.x + y * a.from.y, x * a.to.x + y * a.to.y, s, k)
    stays_between(x * b.from.x + y * b.from.y, x * b.to.x + y * b.to.y, t, k)
    is_as_long_as_its_shadow(x, y, dx, dy, width, gap, k)
  }
}

// This is the Cauchy-Schwarz inequality.
proof fn is_as_long_as_its_shadow(x: Int, y: Int, dx: Int, dy: Int, width: Int, gap: Int, k: Int) {
  require k >= 0, width >= 0, x * x + y * y > 0
  require x * dx + y * dy >= width * k, width * width >= gap * gap * (x * x + y * y)
  claim dx * dx + dy * dy >= (gap * k) * (gap * k)

  (scale, along, across) = (x * x + y * y, x * dx + y * dy, x * dy - y * dx)

  // By Pythagoras, a length is its shadow's and something more.
  prove scale * (dx * dx + dy * dy) == along * along + across * across
  square_grows(0, across)
  square_grows(width * k, along)
  mul_monotonic(gap * gap * scale, width * width, k * k)
}

proof fn distant_bounds_stay_apart(a: Segment, b: Segment, gap: Coordinate) {
  require a.bounds().is_beyond(b.bounds(), gap)
  claim stays_apart(a, b, gap)

  prove every at: Shares {
    if 0 <= at.s <= at.k and 0 <= at.t <= at.k { is_apart_at(a, b, gap, at.s, at.t, at.k) }
  } by {
    (s, t, k) = (at.s, at.t, at.k)
    x = gap_between(a.from.x, a.to.x, b.from.x, b.to.x)
    y = gap_between(a.from.y, a.to.y, b.from.y, b.to.y)
    keeps_gap(a.from.x, a.to.x, b.from.x, b.to.x, s, t, k)
    keeps_gap(a.from.y, a.to.y, b.from.y, b.to.y, s, t, k)
    mul_monotonic(gap * gap, x * x + y * y, k * k)
  }
}

// The gap between the range from a to b and the range from c to d.
spec fn gap_between(a: Int, b: Int, c: Int, d: Int) -> Int {
  max(0, max(min(a, b) - max(c, d), min(c, d) - max(a, b)))
}

proof fn keeps_gap(a: Int, b: Int, c: Int, d: Int, s: Int, t: Int, k: Int) {
  require 0 <= s <= k, 0 <= t <= k
  claim (between(a, b, s, k) - between(c, d, t, k)) * (between(a, b, s, k) - between(c, d, t, k))
    >= (gap_between(a, b, c, d) * k) * (gap_between(a, b, c, d) * k)

  square_grows(gap_between(a, b, c, d) * k, between(a, b, s, k) - between(c, d, t, k))
}

proof fn stays_between(from: Int, to: Int, s: Int, k: Int) {
  require 0 <= s <= k
  claim min(from, to) * k <= between(from, to, s, k) <= max(from, to) * k
}

proof fn square_grows(small: Int, large: Int) {
  require small >= 0, large >= small or -large >= small
  claim large * large >= small * small
}
