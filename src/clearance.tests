import random
import ./draw

// A square whose sides are 10 mm.
fn square() -> EdgeTree {
  corners = [at(0, 0), at(0, 100_000), at(100_000, 100_000), at(100_000, 0)]
  EdgeTree(List.filled_by(4, i => Segment { from: corners[i], to: corners[(i + 1) % 4] }))
}

fn at(x: Int, y: Int) -> Point { Point { x, y } }

fn passes(from: Point, to: Point, center: Point? = none) -> Bool {
  is_clear(Move { from, to, center }, square(), 30_000)
}

test "a straight move may be seven steps too close, and no more" {
  expect passes(at(-29_993, 0), at(-29_993, 100_000))
  expect not passes(at(-29_993, 0), at(-29_992, 100_000))
}

test "a move whose ends are clear can still graze a corner or cross the part" {
  expect not passes(at(-30_000, 100_000), at(0, 130_000))
  expect not passes(at(-90_000, 50_000), at(190_000, 50_000))
}

test "an arc is judged by its middle too" {
  expect passes(at(-30_000, 100_000), at(0, 130_000), at(0, 100_000))
  expect not passes(at(0, 130_000), at(-30_000, 100_000), at(0, 100_000))
  expect not passes(at(-40_000, 70_000), at(-40_000, 30_000), at(-40_000, 50_000))
}

test "an arc's chords may be four steps too close, and no more" {
  expect passes(at(-29_998, 100_000), at(0, 129_998), at(0, 100_000))
  expect not passes(at(-29_995, 100_000), at(0, 129_995), at(0, 100_000))
}

test "chords can't stand in for an arc if they cut it short, swing wide or go backward" {
  (from, to, center) = (at(-1_000, 0), at(0, 1_000), at(0, 0))
  chords = Move { from, to, center }.chords()
  expect follows_arc(chords, from, to, center)

  outside = at(-1_000, 1_000)
  expect not follows_arc([Segment { from, to }], from, to, center)
  expect not follows_arc(
    [Segment { from, to: outside }, Segment { from: outside, to }],
    from,
    to,
    center,
  )
  backward = chords.reversed().map(chord => Segment { from: chord.to, to: chord.from })
  expect not follows_arc(backward, to, from, center)
}

// The proof says that chords which pass are safe. This says that the real ones do pass.
test "the chords of any arc that the cutter could make stand in for it" (seed: u32) {
  var rng = random.new(seed)
  radius = 10.0.pow(2 + 5 * rng.float().powi(2))
  (start, sweep) = (7 * rng.float(), 21 / radius + 3.2 * rng.float().powi(3))

  // In a sharp wedge, one end is left as much as 0.8731 steps short before it's rounded.
  (first, last) = if rng.chance(0.5) {
    (radius - 0.8731, radius)
  } else {
    (radius, radius - 0.8731)
  }

  from = Point.nearest(draw.polar(first, start))
  to = Point.nearest(draw.polar(last, start - sweep))
  expect follows_arc(Move { from, to, center: at(0, 0) }.chords(), from, to, at(0, 0))
}

test "the largest coordinates don't overflow the check of clearance" {
  far = 200_000_000
  diagonal = Segment { from: at(-far, -far), to: at(far, far) }
  expect is_apart(diagonal, Segment { from: at(-far, far), to: at(0, far) }, 10_000_000)
}

// The proof says that the check is safe. This says that it isn't too strict.
test "the check of clearance agrees with a search along both segments" (seed: u32) {
  var rng = random.new(seed)
  ends = List.filled_by(4, _ => at(rng.below(40), rng.below(40)))
  (a, b) = (Segment { from: ends[0], to: ends[1] }, Segment { from: ends[2], to: ends[3] })

  var closest = F64.infinity()
  for s in 0..=60 {
    for t in 0..=60 {
      on_a = a.from.vector().mix(a.to.vector(), F64(s) / 60)
      closest = min(closest, (on_a - b.from.vector().mix(b.to.vector(), F64(t) / 60)).length())
    }
  }

  // The search may miss the closest points by a step in all.
  for gap in 1..50 {
    if F64(gap) <= closest - 1 { expect is_apart(a, b, gap) }
    if F64(gap) > closest + 1e-9 { expect not is_apart(a, b, gap) }
  }
}
