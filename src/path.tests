import random
import ./draw
import ./grid { Vector }

const origin = Point { x: 0, y: 0 }

test "a path joins its departures, and returns to the first" {
  (west, north) = (Point { x: -25_000, y: 0 }, Point { x: 0, y: 25_000 })
  path = Path.through([
    Departure { from: west, center: origin },
    Departure { from: north, center: none },
  ])
  expect path.moves.map(move => move.text()) == ["arc -2.5 0 0 2.5 0 0", "line 0 2.5 -2.5 0"]
}

fn distance_to(place: Vector, chord: Segment) -> F64 {
  (along, offset) = (chord.delta().vector(), place - chord.from.vector())
  (offset - along * (offset.dot(along) / max(along.length_squared(), 1.0)).clamp(0, 1)).length()
}

test "every point of an arc is within 2.25 steps of a chord" (seed: u32) {
  var rng = random.new(seed)
  radius = 100.0 * 10.0.pow(5 * rng.float())
  (start, sweep) = (tau * rng.float(), 0.1 + 6 * rng.float())
  (from, to) = (draw.polar(radius, start), draw.polar(radius, start - sweep))
  move = Move { from: Point.nearest(from), to: Point.nearest(to), center: origin }

  // The arc that's tested is the one through the rounded ends.
  (first, last) = (move.from.vector(), move.to.vector())
  real_sweep = (first.y.atan2(first.x) - last.y.atan2(last.x)).floor_mod(tau)
  chords = move.chords()
  for _ in 0..20 {
    share = rng.float()
    turned = first.rotate(vec2((real_sweep * share).cos(), -(real_sweep * share).sin()))
    place = turned * (1 + share * (last.length() / first.length() - 1))
    expect chords.any(chord => distance_to(place, chord) <= 2.25)
  }
}

test "an arc that ends at its start, or just behind it, goes all the way around" {
  from = Point { x: 1000, y: 0 }
  for to in [from, Point { x: 1000, y: 1 }] {
    expect Move { from, to, center: origin }.chords().any(chord => chord.to.x < -990)
  }
}
