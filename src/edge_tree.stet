// Finds the edges that are near a place without looking at them all. A tree halves its list again
// and again, and keeps a rectangle around each half. So it's right for edges in any order, but only
// quick if neighbors in the list are close together. by_place.stet has the orders that are used.
//
// There are three trees of edges.
// - Use `Outline.tree` to ask about one outline. A position in it is that edge's number.
// - Use `Workpiece.tree` to check or to name edges of the whole part. It's proved to have them all.
// - Use a `Gauge`, in measure.stet, to measure how far the whole part is from many places. Its tree
//   takes longer to build, but stays quick where outlines wind around each other.
import ./by_place
import ./grid { Bounds, Coordinate, Point, Segment, Vector }

part bounds_tree

const items_per_leaf = 4

// What a tree can hold.
pub trait Bounded { rectangle(self) -> Bounds }

pub Segment is Bounded {
  fn rectangle(self) -> Bounds { @bounds() }
}

pub type EdgeTree { pub readonly edges: List<Segment>, root: Node }
  claim @root.first == 0 and @root.end == @edges.size and is_sound(@root, @edges)

// The items from `first` up to `end`, and a rectangle around them.
type Node { first: Size, end: Size, bounds: Bounds, halves: Halves }
type Halves = leaf | split(Node, Node)

// Each rectangle holds its items, and each pair of halves leaves none out.
spec fn is_sound<T: Bounded>(node: Node, items: [T]) -> Bool {
  node.first <= node.end <= items.size
    and (every i in node.first..node.end { node.bounds.holds(items[i].rectangle()) })
    and match node.halves {
      :leaf => true
      :split(before, after) => before.first == node.first
        and before.end == after.first
        and after.end == node.end
        and is_sound(before, items)
        and is_sound(after, items)
    }
}

pub fn EdgeTree.new(take edges: List<Segment>) -> EdgeTree {
  require edges.size > 0
  claim result.edges == old edges

  root = build(edges, 0, edges.size)
  EdgeTree { edges, root }
}

// A tree of the same edges, in the order that's quickest to search.
pub fn EdgeTree.by_place(take edges: List<Segment>) -> EdgeTree {
  require edges.size > 0

  by_place.sort_edges(edit edges, items_per_leaf)
  EdgeTree(edges)
}

fn build<T: Bounded>(items: [T], first: Size, end: Size) -> Node {
  require first < end <= items.size
  claim result.first == first and result.end == end and is_sound(result, items)

  if end - first <= items_per_leaf {
    var bounds = items[first].rectangle()
    for i in first..end { bounds = bounds.joined(items[i].rectangle()) }

    return Node { first, end, bounds, halves: :leaf }
  }

  middle = (first + end) / 2
  (before, after) = (build(items, first, middle), build(items, middle, end))
  Node { first, end, bounds: before.bounds.joined(after.bounds), halves: :split(before, after) }
}

pub fn EdgeTree.bounds(self) -> Bounds { @root.bounds }

// Returns the positions, in order, of the edges whose rectangles are within `reach` of `place`.
pub fn EdgeTree.near(self, place: Bounds, reach: Coordinate) -> List<Size> {
  claim every i in 0..@edges.size { result.has(i) or place.is_beyond(@edges[i].bounds(), reach) }

  var found = List<Size>()
  collect(@root, @edges, place, reach, edit found)
  found
}

fn collect<T: Bounded>(
  node: Node,
  items: [T],
  place: Bounds,
  reach: Coordinate,
  edit found: List<Size>,
) {
  proved require is_sound(node, items)
  claim every i in old found { found.has(i) }
  claim every i in node.first..node.end {
    found.has(i) or place.is_beyond(items[i].rectangle(), reach)
  }

  if place.is_beyond(node.bounds, reach) { return }
  match node.halves {
    :leaf => for i in node.first..node.end {
      if not place.is_beyond(items[i].rectangle(), reach) { found.push(i) }
    }
    :split(before, after) => {
      collect(before, items, place, reach, edit found)
      collect(after, items, place, reach, edit found)
    }
  }
}

// Whether any edge `is_wanted`. `may_hold` has to be true of each rectangle that holds such an
// edge.
pub fn EdgeTree.any(self, is_wanted: fn(Segment) -> Bool, may_hold: fn(Bounds) -> Bool) -> Bool {
  has_any(@root, @edges, is_wanted, may_hold)
}

fn has_any(
  node: Node,
  edges: [Segment],
  is_wanted: fn(Segment) -> Bool,
  may_hold: fn(Bounds) -> Bool,
) -> Bool {
  if not may_hold(node.bounds) { return false }
  match node.halves {
    :leaf => edges[node.first..node.end].any(is_wanted)
    :split(before, after) =>
      has_any(before, edges, is_wanted, may_hold) or has_any(after, edges, is_wanted, may_hold)
  }
}

// Splits the list into runs, and adds up a number for each. A run is either one edge, or several
// whose rectangle misses the place.
pub fn EdgeTree.sum_of_runs(self, place: Vector, count: fn([Segment]) -> Int) -> Int {
  add_runs(@root, @edges, place, count)
}

fn add_runs(node: Node, edges: [Segment], place: Vector, count: fn([Segment]) -> Int) -> Int {
  (low, high) = (node.bounds.low.vector(), node.bounds.high.vector())
  if not (low.x <= place.x <= high.x and low.y <= place.y <= high.y) {
    return count(edges[node.first..node.end])
  }

  match node.halves {
    :leaf => {
      var sum = 0
      for i in node.first..node.end { sum += count(edges[i..i + 1]) }
      sum
    }
    :split(before, after) =>
      add_runs(before, edges, place, count) + add_runs(after, edges, place, count)
  }
}

pub data Nearest { edge: Size, distance: F64 }

// Finds the edge for which `distance` is least. `at_least` has to be no more than the distance of
// any edge inside the rectangle that it's given. If there's a `limit`, some edge has to be nearer
// than that. It saves time, and doesn't change which is found.
pub fn EdgeTree.nearest(
  self,
  distance: fn(Segment) -> F64,
  at_least: fn(Bounds) -> F64,
  limit: F64 = F64.infinity(),
) -> Nearest {
  var best = Nearest { edge: 0, distance: min(distance(@edges[0]), limit) }
  improve(@root, @edges, distance, at_least, edit best)
  best
}

fn improve(
  node: Node,
  edges: [Segment],
  distance: fn(Segment) -> F64,
  at_least: fn(Bounds) -> F64,
  edit best: Nearest,
) {
  if at_least(node.bounds) >= best.distance { return }
  match node.halves {
    :leaf => for edge in node.first..node.end {
      found = distance(edges[edge])
      if found < best.distance { best = Nearest { edge, distance: found } }
    }
    :split(before, after) => {
      // The nearer half goes first, since what's found there may rule out the other.
      is_in_order = at_least(before.bounds) <= at_least(after.bounds)
      near = if is_in_order { before } else { after }
      far = if is_in_order { after } else { before }
      improve(near, edges, distance, at_least, edit best)
      improve(far, edges, distance, at_least, edit best)
    }
  }
}
