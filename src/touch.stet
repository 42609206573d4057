// Which sides of an outline the cutter touches where it's wedged, and which way it's going there.
import ./grid { Point, Vector, tolerance, width_rounding }
import ./rolling { Wedge }
import ./sides { Side, Sides }

// The side that the cutter leaves, or the one before the lip that it rests on. Near a lip, rounding
// can decide which edge is touched, so there this asks whether the center is really out over it.
pub fn first_side(wedge: Wedge, sides: Sides) -> Int {
  side = sides.find(wedge.first_edge)
  inner = [side + 1, side].first_where(i => is_at_outside_corner(wedge.touches.0, i, sides))
    else return side
  wall = sides.at(inner).segment
  if is_past(wedge.center, wall.to, wall.from) { inner - 1 } else { inner }
}

// The same for the side that the cutter goes on to.
pub fn last_side(wedge: Wedge, sides: Sides) -> Int {
  side = sides.find(wedge.last_edge)
  outer = [side, side + 1].first_where(i => is_at_outside_corner(wedge.touches.1, i, sides))
    else return side
  wall = sides.at(outer - 1).segment
  if is_past(wedge.center, wall.from, wall.to) { outer } else { outer - 1 }
}

// Whether a side begins with an outside corner, and the touch is at that corner.
fn is_at_outside_corner(touch: Vector, side: Int, sides: Sides) -> Bool {
  sides.turn(side) < 0 and (touch - sides.at(side).segment.from.vector()).length() <= tolerance
}

// Whether a place is beyond the top of a wall, by more than rounding could put it.
fn is_past(place: Vector, foot: Point, top: Point) -> Bool {
  up = top.minus(foot).vector()
  (place - top.vector()).dot(up) > width_rounding * up.length()
}

// The cutter's headings as it arrives and as it leaves, which count as a side's does. It moves
// square to each touch. The first is on `side`, or on the lip that ends it.
pub fn cutter_headings(wedge: Wedge, side: Side) -> (F64, F64) {
  (before, after) = (wedge.center - wedge.touches.0, wedge.center - wedge.touches.1)
  arriving = side.heading + degrees_between(side.direction(), before) - 90
  (arriving, arriving + degrees_between(before, after).abs())
}

fn degrees_between(from: Vector, to: Vector) -> F64 {
  from.cross(to).atan2(from.dot(to)).to_degrees()
}
