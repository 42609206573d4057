// The two orders that put neighbors in a tree's list close together. Neither can do the other's
// job. Sorting edges by `outline_key` makes `compare` up to four times as slow. And the outlines'
// order shows in what `compare` prints, since it settles which of two equally near edges is named.
import ./grid { Bounds, Point, Segment }

// Puts each half of the list, and each half of those, on its own side of a line, down to
// `per_leaf`.
pub fn sort_edges(edit edges: [Segment], per_leaf: Size) {
  if edges.size <= per_leaf { return }

  var spread = Bounds.of(edges[0].from)
  for edge in edges { spread = spread.joined(Bounds.of(edge.from)) }
  span = spread.high.minus(spread.low)
  edges.sort_by_int(edge => if span.x > span.y { edge.from.x } else { edge.from.y })

  middle = edges.size / 2
  sort_edges(edit edges[..middle], per_leaf)
  sort_edges(edit edges[middle..], per_leaf)
}

// The key that whole outlines are sorted by. It's a corner's place on a curve that fills each
// quarter of the table before it goes on to the next.
pub fn outline_key(corner: Point) -> Int {
  (x, y) = (corner.x + (1 << 28), corner.y + (1 << 28))
  var order = 0
  for bit in reverse 0..29 { order = 4 * order + 2 * ((x >> bit) & 1) + ((y >> bit) & 1) }
  order
}
