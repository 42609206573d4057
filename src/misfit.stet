// Whether the cutter fits between two walls, when it touches their floor or rests on a foot.
part of leftover

// Why it doesn't fit.
type Misfit =
  | too_close(width: F64)
  | held_out  // The walls are far enough apart, but something else keeps it from the floor.

fn Misfit.width(self) -> F64? {
  if self is :too_close(width) { width } else { none }
}

// The opening between two walls, if they're too close. A cutter that touches both walls and the
// floor fits, even if the slot tapers below its widest part.
fn narrow_opening(near: Wall, far: Wall, outline: Outline, radius: Radius) -> Opening? {
  face_each_other = far.heading - near.heading > 180 - slot_taper
  if not (face_each_other and (near.is_below_a_lip or far.is_below_a_lip)) { return none }

  gap = opening(near, far, outline, radius)
  if gap.widest < 2 * radius - width_rounding { gap } else { none }
}

// What seem to be the walls between two touches, if either touch is really on a foot.
fn walls_on_a_foot(first: Int, last: Int, sides: Sides, radius: Radius) -> (Wall, Wall)? {
  (low_near, low_far) =
    (Wall.steepest(first, last, sides, radius), Wall.steepest(last, first, sides, radius))
  (near, far) = above_feet(low_near, low_far, sides, radius)
  if near.rim < first or far.rim > last { (low_near, low_far) } else { none }
}

// Judges a slot that seems too narrow again, without the feet that belong to its floor. This is
// none if the cutter then fits.
fn misfit_above_feet(
  low_near: Wall,
  low_far: Wall,
  outline: Outline,
  sides: Sides,
  radius: Radius,
) -> Misfit? {
  (near, far) = above_feet(low_near, low_far, sides, radius)
  if narrow_opening(near, far, outline, radius) is some(gap) { return :too_close(gap.width) }

  near_floor = low_near.floor(far, sides) else return :held_out
  far_floor = low_far.floor(near, sides) else return :held_out
  if hides_a_feature((low_near.rim, low_far.rim), (near_floor, far_floor), sides) {
    return :held_out
  }

  // Below a lip, the width has settled it.
  if near.is_below_a_lip or far.is_below_a_lip { return none }
  if has_room(sides.at(near.rim), sides.at(near_floor), sides.at(far.rim), radius) { return none }
  :held_out
}

// A foot doesn't excuse a narrow feature in the floor, or between the floor and a wall. Each wall
// has its own side for the floor, and these differ if there's something between them.
fn hides_a_feature(rims: (Int, Int), floors: (Int, Int), sides: Sides) -> Bool {
  (first, last) = (min(floors.0, floors.1), max(floors.0, floors.1))
  stretches: List<(Int, Int)> = if is_scratched_floor(first, last, sides) {
    [(rims.0, first), (last, rims.1)]
  } else {
    [(rims.0, last), (first, last), (first, rims.1)]
  }

  stretches.any(((from, to)) => kind_of(sides.turns(from, to)) is not :inside_corner)
}
