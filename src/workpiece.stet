// The whole part: its outside, unless it's an endless sheet, and its holes.
import ./by_place
import ./edge_tree { BoundsTree, EdgeTree, Marked }
import ./grid { Point, Segment, Vector }
import ./outline { BadOutline, Outline }

pub type Workpiece {
  pub readonly outlines: List<Outline>,  // In the order of their laps: the holes, then the outside.
  pub readonly tree: EdgeTree,
  pub readonly edge_lines: List<(Int, Int)>,  // For each edge of that tree.
  outline_bounds: BoundsTree,                 // The rectangle around each outline.
}
  // The tree has every edge of every outline.
  claim @outlines.size > 0
  claim every outline in @outlines {
    every edge in outline.tree.edges { @tree.edges.has(edge) }
  }

pub fn Workpiece.parse(text: Str) -> Workpiece {
  Workpiece.of(outline.listings(text).map(listing => Outline.of(listing)))
}

// Takes the outlines in the order of the file.
pub fn Workpiece.of(take outlines: List<Outline>) -> Workpiece {
  if not outlines[0].is_hole() { outlines.push(outlines.remove(0)) }

  workpiece = Workpiece.indexing(outlines)
  if workpiece.has_holes() {
    workpiece.fail_if_outlines_touch()
    workpiece.fail_if_a_hole_is_astray()
  }

  workpiece
}

fn Workpiece.indexing(take outlines: List<Outline>) -> Workpiece {
  require outlines.size > 0

  // A file may list its holes at random, which would make slow trees.
  var positions: List<Size> = List.filled_by(outlines.size, i => i)
  positions.sort_by_int(i => by_place.outline_key(outlines[i].corners[0].point))
  prove every i in 0..outlines.size { positions.has(i) }

  var edges = List<Segment>(), edge_lines = List<(Int, Int)>()
  for at, i in positions {
    invariant every done in positions[..at] {
      every edge in outlines[done].tree.edges { edges.has(edge) }
    }

    edges.extend(outlines[i].tree.edges)
    for edge in 0..outlines[i].size() { edge_lines.push(outlines[i].edge_lines(edge)) }
  }

  rectangles = positions.map(i => Marked { bounds: outlines[i].tree.bounds(), position: i })
  Workpiece { outlines, tree: EdgeTree(edges), edge_lines, outline_bounds: BoundsTree(rectangles) }
}

pub fn Workpiece.has_holes(self) -> Bool { @outlines[0].is_hole() }

fn Workpiece.outside(self) -> read Outline? {
  if @outlines[@outlines.size - 1].is_hole() { none } else { @outlines[@outlines.size - 1] }
}

pub fn Workpiece.has_metal_at(self, place: Vector) -> Bool {
  if @outside() is some(outside) and not outside.has_metal_at(place) { return false }

  // The old path's spikes can end far off the grid, where there are no holes.
  (low, high) = (@tree.bounds().low.vector(), @tree.bounds().high.vector())
  if place.max(low).min(high) != place { return true }

  @holes_near(Point.nearest(place)).all(i => @outlines[i].has_metal_at(place))
}

// The positions, in order, of the holes whose rectangles hold the point.
fn Workpiece.holes_near(self, point: Point) -> List<Size> {
  @outline_bounds.holding(point).filter(i => @outlines[i].is_hole()).sorted()
}

// Names the first outline in the file that touches a later one.
fn Workpiece.fail_if_outlines_touch(self) {
  if @outside() is some(outside) { @fail_if_a_later_one_touches(outside) }
  for outline in @outlines {
    if outline.is_hole() { @fail_if_a_later_one_touches(outline) }
  }
}

fn Workpiece.fail_if_a_later_one_touches(self, earlier: Outline) {
  last_line = earlier.corners.map(corner => corner.line).max() else panic("an outline has corners")
  for i, edge in earlier.tree.edges {
    touched = @tree.near(edge.bounds(), 0)
      .filter(j => @edge_lines[j].0 > last_line and edge.touches(@tree.edges[j]))
    if touched.map(j => @edge_lines[j]).min() is some(lines) {
      fail BadOutline.touches_itself(earlier.edge_lines(i), lines)
    }
  }
}

// No two outlines touch, so one corner of a hole tells where all of it is.
fn Workpiece.fail_if_a_hole_is_astray(self) {
  for hole in @outlines {
    line = hole.hole_line else continue
    if @outside() is some(outside) and not outside.encloses(hole.corners[0].point) {
      fail BadOutline.hole_outside(line)
    }
  }

  for i, hole in @outlines {
    (line, corner) = (hole.hole_line else continue, hole.corners[0].point)
    for j in @holes_near(corner) {
      if j != i and @outlines[j].encloses(corner) and @outlines[j].hole_line is some(outer) {
        fail BadOutline.hole_in_hole(line, outer)
      }
    }
  }
}
