// The check that a lap goes around the outside of the part, or is inside its hole. The check of its
// clearance can't tell, since a lap that runs in the metal, or circles somewhere else, can be clear
// of every edge.
import ./grid { Point, Segment }
import ./outline { Corner, Outline }
import ./path { Path }

// No point of the part is further left than all of its corners. So an unbroken path that begins
// there, and never touches an edge, is outside the part all the way.
pub spec fn starts_outside(path: Path, corners: [Corner]) -> Bool {
  every corner in corners { path.moves[0].from.x < corner.point.x }
}

// A hole's edges go once counterclockwise around the path's start. So if it's unbroken and never
// touches an edge, it's inside that hole all the way.
pub fn starts_inside(path: Path, hole: Outline) -> Bool {
  hole.tree.edges.sum(edge => crossing(edge, path.moves[0].from)) == -1
}

// Whether the path begins inside its hole, or begins outside the part and goes clockwise around it
// just once. A path that never touches an edge can't go around one corner without going around them
// all.
pub fn is_circuit(path: Path, outline: Outline) -> Bool {
  claim if outline.is_hole() { result == starts_inside(path, outline) }
  claim if not outline.is_hole() {
    result
      == (starts_outside(path, outline.corners)
        and winding_number(path, outline.corners[0].point) == 1)
  }

  if outline.is_hole() { return starts_inside(path, outline) }

  outline.corners.all(corner => path.moves[0].from.x < corner.point.x)
    and winding_number(path, outline.corners[0].point) == 1
}

// How many times the path goes clockwise around a point.
pub fn winding_number(path: Path, point: Point) -> Int {
  path.moves.sum(move => move.chords().sum(chord => crossing(chord, point)))
}

// 1 if the chord goes up across the ray that runs left from the point, and -1 if it goes down.
fn crossing(chord: Segment, point: Point) -> Int {
  side = chord.delta().cross(point.minus(chord.from))
  if chord.from.y <= point.y < chord.to.y and side < 0 { return 1 }
  if chord.to.y <= point.y < chord.from.y and side > 0 { return -1 }
  0
}
