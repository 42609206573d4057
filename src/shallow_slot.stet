// A slot can be so shallow that a cutter which won't fit between its walls still touches its floor.
// The cutter is then wedged at each wall, as if by a low step, and wherever the floor bends upward.
// Each of those recesses passes for an inside corner, so the slot only shows when they're paired.
part of leftover

// A recess that may be at one end of a shallow slot, and its wall that would be the slot's.
data End { recess: read Recess, wall: read Wall }

// If the last recess ends a shallow slot that's too narrow, this returns the one that begins it,
// and why it's refused.
fn start_of_shallow_slot(
  recesses: [Recess],
  outline: Outline,
  sides: Sides,
  radius: Radius,
) -> (Size, Misfit)? {
  last = try recesses.last()
  far = End { recess: last, wall: try last.far_wall }
  for start, recess in reverse recesses[..recesses.size - 1] {
    if not may_share_a_slot(recess, last, radius) { break }
    if recess.near_wall is some(wall)
        and misfit_between(End { recess, wall }, far, outline, sides, radius) is some(misfit) {
      return (start, misfit)
    }
  }

  none
}

// Whether two recesses could lie in one slot that's too narrow. If not, the search goes no further.
fn may_share_a_slot(near: Recess, far: Recess, radius: Radius) -> Bool {
  is_a_feature_of_its_own = near.leftover.is_too_narrow() or far.leftover.is_too_narrow()
  has_room_to_move = (far.center - near.center).length() > 2 * radius
  has_gone_round_a_hole = turn_between(near, far) >= 360
  not (is_a_feature_of_its_own or has_room_to_move or has_gone_round_a_hole)
}

// The degrees that the cutter turns by, from arriving at one recess to leaving the other.
fn turn_between(near: Recess, far: Recess) -> F64 { far.headings.1 - near.headings.0 }

// Why the cutter doesn't fit between two ends. This is none if it does, or if they make no slot.
fn misfit_between(near: End, far: End, outline: Outline, sides: Sides, radius: Radius) -> Misfit? {
  if is_either_a_foot(near, far) or is_within_tolerance(near, far) { return none }

  gap = try narrow_opening(near.wall, far.wall, outline, radius)
  if has_turned_round_inside(near, far, gap) { return none }
  if is_round_cutout(near.wall, far.wall, sides, radius) { return none }

  misfit_above_feet(near.wall, far.wall, outline, sides, radius)
}

// A foot isn't the slot's wall. That's the side above it.
fn is_either_a_foot(near: End, far: End) -> Bool { is_either_below(:real_wall, near, far) }

fn is_either_below(above: Above, near: End, far: End) -> Bool {
  near.wall.above(far.wall) == above or far.wall.above(near.wall) == above
}

// A slot isn't refused if it leaves no more than the tolerance at each wall.
fn is_within_tolerance(near: End, far: End) -> Bool {
  max(near.recess.leftover.depth, far.recess.leftover.depth) <= tolerance
}

// A cutter that has turned right round may have been between the walls, though they're close. One
// may be below a pocket's ceiling, or they may be close the other way round a small hole, as the
// two sides of a tab are.
fn has_turned_round_inside(near: End, far: End, gap: Opening) -> Bool {
  is_pocket = is_either_below(:ceiling, near, far)
  is_shut_in = not (gap.keeps_out(near.recess.center) and gap.keeps_out(far.recess.center))
  turn_between(near.recess, far.recess) >= 180 and (is_pocket or is_shut_in)
}

// Makes one slot of all the recesses from its start to its end.
fn joined(recesses: [Recess], misfit: Misfit) -> Recess {
  (near, far) = (recesses[0].leftover, recesses[recesses.size - 1].leftover)
  worst = recesses.max_by(recess => recess.leftover.depth) else panic("a slot has two ends")
  leftover = Leftover {
    ..worst.leftover,
    kind: :slot,
    corners: (near.corners.0, far.corners.1),
    touches: (near.touches.0, far.touches.1),
    width: misfit.width(),
  }

  Recess { ..worst, leftover }
}
