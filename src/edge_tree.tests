import random
import ./grid { Point }

fn random_segment(edit rng: random.Rng) -> Segment {
  from = Point { x: rng.below(100), y: rng.below(100) }
  Segment { from, to: Point { x: from.x + rng.between(-9, 9), y: from.y + rng.between(-9, 9) } }
}

test "the tree finds the same edges as a look at each one" (seed: u32) {
  var rng = random.new(seed), edges = List<Segment>()
  for _ in 0..rng.between(1, 60) { edges.push(random_segment(edit rng)) }
  (place, reach) = (random_segment(edit rng).bounds(), rng.below(30))

  var expected = List<Size>()
  for i, edge in edges {
    if not place.is_beyond(edge.bounds(), reach) { expected.push(i) }
  }

  expect EdgeTree(edges).near(place, reach) == expected
}
