import random
import vectors { vec2 }
import ./draw
import ./grid { Point }
import ./measure { distance_to_bounds, distance_to_edge }

fn random_segment(edit rng: random.Rng) -> Segment {
  from = Point { x: rng.below(100), y: rng.below(100) }
  Segment { from, to: Point { x: from.x + rng.between(-9, 9), y: from.y + rng.between(-9, 9) } }
}

test "the tree finds the same edges as a look at each one" (seed: u32) {
  var rng = random.new(seed), edges = List<Segment>()
  for _ in 0..rng.between(1, 60) { edges.push(random_segment(edit rng)) }
  (place, reach) = (random_segment(edit rng).bounds(), rng.below(30))

  var expected = List<Size>()
  for i, edge in edges {
    if not place.is_beyond(edge.bounds(), reach) { expected.push(i) }
  }

  expect EdgeTree(edges).near(place, reach) == expected
}

// Closed rings around the origin, in any order, so that their rectangles hold each other.
fn rings(edit rng: random.Rng) -> List<Segment> {
  var radii = List.filled_by(rng.between(1, 40), i => 1_000 * F64(i + 1))
  if rng.chance(0.5) { rng.shuffle(edit radii) }
  radii.flat_map(radius => {
    corners = draw.circle(100, radius).map(corner => Point.nearest(corner))
    List.filled_by(100, i => Segment { from: corners[i], to: corners[(i + 1) % 100] })
  })
}

// This counts work, so it doesn't depend on the machine.
test "the nearest edge is found without measuring those that are much further off" (seed: u32) {
  var rng = random.new(seed)
  tree = EdgeTree.by_place(rings(edit rng))
  var measured = 0, needed = 0
  for _ in 0..20 {
    place = vec2(rng.float() - 0.5, rng.float() - 0.5) * 60_000
    found = tree.nearest(
      edge => {
        measured += 1
        distance_to_edge(place, edge)
      },
      bounds => distance_to_bounds(place, bounds),
    )

    expect found.distance == tree.edges.map(edge => distance_to_edge(place, edge)).min()
    expect found.distance == distance_to_edge(place, tree.edges[found.edge])

    // No search by rectangles can pass over a leaf whose own is as near as the answer.
    needed += items_per_leaf * leaves_within(tree.root, place, found.distance + 1) + 1
  }

  expect measured <= 2 * needed
}

fn leaves_within(node: Node, place: Vector, reach: F64) -> Int {
  match node.halves {
    :leaf => if distance_to_bounds(place, node.bounds) <= reach { 1 } else { 0 }
    :split(before, after) =>
      leaves_within(before, place, reach) + leaves_within(after, place, reach)
  }
}

test "a tree by place has the same edges, and a limit settles no tie differently" (seed: u32) {
  var rng = random.new(seed)
  tree = EdgeTree(List.filled_by(rng.between(1, 60), _ => random_segment(edit rng)))
  edges = [tree, EdgeTree.by_place(tree.edges)].map(each => {
    each.edges.map(edge => (edge.from.x, edge.from.y, edge.to.x, edge.to.y)).sorted()
  })

  expect edges[0] == edges[1]

  // Whole tens make many ties.
  place = vec2(F64(rng.below(100)), F64(rng.below(100)))
  limited = [F64.infinity(), measure.distance_to_edges(place, tree) + 1].map(limit => {
    tree.nearest(
      edge => (distance_to_edge(place, edge) / 10).floor() * 10,
      bounds => (distance_to_bounds(place, bounds) / 10).floor() * 10,
      limit,
    )
  })

  expect limited[0] == limited[1]
}
