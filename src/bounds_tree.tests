import random

test "a tree of rectangles finds the same ones as a look at each" (seed: u32) {
  var rng = random.new(seed)
  rectangles = List.filled_by(rng.between(1, 200), i => {
    Marked { bounds: random_segment(edit rng).bounds(), position: 2 * i }
  })

  tree = BoundsTree(rectangles)
  for _ in 0..20 {
    point = random_segment(edit rng).from
    expected = rectangles.filter(each => {
      (low, high) = (each.bounds.low, each.bounds.high)
      low.x <= point.x <= high.x and low.y <= point.y <= high.y
    })

    expect tree.holding(point) == expected.map(each => each.position)
  }
}
