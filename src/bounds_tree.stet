// Finds the rectangles that hold a point, in the way that an EdgeTree finds edges.
part of edge_tree

// A rectangle, and the position of what it's around in some list of the caller's.
pub data Marked { bounds: Bounds, position: Size }

Marked is Bounded {
  fn rectangle(self) -> Bounds { @bounds }
}

pub type BoundsTree { rectangles: List<Marked>, root: Node }
  claim is_sound(@root, @rectangles)

pub fn BoundsTree.new(take rectangles: List<Marked>) -> BoundsTree {
  require rectangles.size > 0

  root = build(rectangles, 0, rectangles.size)
  BoundsTree { rectangles, root }
}

// Returns the position that each such rectangle is marked with.
pub fn BoundsTree.holding(self, point: Point) -> List<Size> {
  var found = List<Size>()
  collect(@root, @rectangles, Bounds.of(point), 0, edit found)
  found.map(i => @rectangles[i].position)
}
