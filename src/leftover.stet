// What's left uncut wherever the cutter is wedged, and whether that's just an inside corner, which
// no round cutter can empty, or a feature that's too narrow for this one.
part recess, scratch, wording

import ./grid { Point, Radius, Vector, mm, tolerance, width_rounding }
import ./outline { Corner, Outline }
import ./rolling { Wedge }
import ./sides { Side, Sides, angle_rounding, lip_bend }
import ./touch
import ./wall { Opening, Wall, above_feet, has_room, is_round_cutout, opening, slot_taper }

pub type Kind =
  | inside_corner
  | slot   // Its walls face each other. A neck with a chamber behind it is one too.
  | notch  // The cutter rides over it on two lips.

pub data Leftover {
  kind: Kind,
  corners: (Corner, Corner),  // The first and the last between the two touches, as the cutter goes.
  is_listed_forward: Bool,    // If not, the file has them the other way round.
  touches: (Point, Point),
  deepest: Corner,
  depth: F64,  // From the cutter's rim to the deepest corner.
  // Between a slot's walls, if it's refused for that though the cutter touches its floor.
  width: F64?,
}

// How the cutter fits a slot whose floor it touches, where a low foot counts as floor.
type Fit =
  | fits
  | too_close(width: F64)
  | held_out  // It's refused for something other than that width.

fn Fit.width(self) -> F64? {
  if self is :too_close(width) { width } else { none }
}

// Returns what the wedges of a lap leave, apart from what's within the tolerance.
pub fn find_all(wedges: [Wedge], outline: Outline, radius: Radius) -> List<Leftover> {
  sides = Sides.of(outline)

  // A hole's lap may begin in the middle of a shallow slot. So this goes around a hole twice, and
  // keeps what ends on the second lap.
  lap_count = if outline.hole is none { 1 } else { 2 }
  var recesses = List<Recess>(), first_kept = 0
  for lap in 0..lap_count {
    first_kept = recesses.size
    for wedge in wedges {
      shift = lap * outline.size()
      met = Wedge {
        ..wedge,
        first_edge: wedge.first_edge + shift,
        last_edge: wedge.last_edge + shift,
      }

      recesses.push(Recess.behind(met, outline, sides, radius) else continue)
      if start_of_shallow_slot(recesses, outline, sides, radius) is some((start, fit)) {
        slot = joined(recesses.split_off(start), fit)
        recesses.push(slot)
        first_kept = min(first_kept, start)
      }
    }
  }

  leftovers =
    recesses[first_kept..].map(recess => recess.leftover).filter(each => each.depth > tolerance)
  if outline.hole is none { leftovers } else { leftovers.sorted_by(each => each.deepest.line) }
}

// A slot can be so shallow that a cutter which won't fit between its walls still touches its floor.
// The cutter is then wedged at each wall, as if by a low step, and wherever the floor bends upward.
// If the last recess ends such a slot, this returns the one that begins it, and why it's refused.
fn start_of_shallow_slot(
  recesses: [Recess],
  outline: Outline,
  sides: Sides,
  radius: Radius,
) -> (Size, Fit)? {
  far = try recesses.last()
  if far.leftover.is_too_narrow() { return none }  // That's a feature of its own.

  far_wall = try far.far_wall
  for start, near in reverse recesses[..recesses.size - 1] {
    if near.leftover.is_too_narrow() or (far.center - near.center).length() > 2 * radius {
      return none
    }

    turn = far.headings.1 - near.headings.0
    if turn >= 360 { return none }  // That's all the way round a small hole.

    near_wall = near.near_wall else continue
    above = [near_wall.above(far_wall), far_wall.above(near_wall)]
    if above.has(:real_wall) { continue }

    if max(near.leftover.depth, far.leftover.depth) <= tolerance { continue }
    gap = narrow_opening(near_wall, far_wall, outline, radius) else continue

    // A cutter that has turned right round may have been between these walls, though they're close.
    // One may be below a pocket's ceiling, or they may be close the other way round a small hole,
    // as the two sides of a tab are.
    is_pocket = above.has(:ceiling)
    is_shut_in = not (gap.keeps_out(near.center) and gap.keeps_out(far.center))
    if turn >= 180 and (is_pocket or is_shut_in) { continue }

    if is_round_cutout(near_wall, far_wall, sides, radius) { continue }

    fit = fit_above_feet(near_wall, far_wall, outline, sides, radius)
    if fit is not :fits { return (start, fit) }
  }

  none
}

// The opening between two walls, if they're too close. A cutter that touches both walls and the
// floor fits, even if the slot tapers below its widest part.
fn narrow_opening(near: Wall, far: Wall, outline: Outline, radius: Radius) -> Opening? {
  face_each_other = far.heading - near.heading > 180 - slot_taper
  if not (face_each_other and (near.is_below_a_lip or far.is_below_a_lip)) { return none }

  gap = opening(near, far, outline, radius)
  if gap.widest < 2 * radius - width_rounding { gap } else { none }
}

// Judges a slot that seems too narrow again, without the feet that belong to its floor.
fn fit_above_feet(
  low_near: Wall,
  low_far: Wall,
  outline: Outline,
  sides: Sides,
  radius: Radius,
) -> Fit {
  (near, far) = above_feet(low_near, low_far, sides, radius)
  if narrow_opening(near, far, outline, radius) is some(gap) { return :too_close(gap.width) }

  // A foot doesn't excuse a narrow feature in the floor, or between the floor and a wall.
  near_floor = low_near.floor(far, sides) else return :held_out
  far_floor = low_far.floor(near, sides) else return :held_out
  (first, last) = (min(near_floor, far_floor), max(near_floor, far_floor))
  stretches: List<(Int, Int)> = if is_scratched_floor(first, last, sides) {
    [(low_near.rim, first), (last, low_far.rim)]
  } else {
    [(low_near.rim, last), (first, last), (first, low_far.rim)]
  }

  for (from, to) in stretches {
    if kind_of(sides.turns(from, to)) is not :inside_corner { return :held_out }
  }

  // Below a lip, the width has settled it.
  if near.is_below_a_lip or far.is_below_a_lip { return :fits }
  if has_room(sides.at(near.rim), sides.at(near_floor), sides.at(far.rim), radius) {
    :fits
  } else {
    :held_out
  }
}

// What seem to be the walls between two touches, if either touch is really on a foot.
fn walls_on_a_foot(first: Int, last: Int, sides: Sides, radius: Radius) -> (Wall, Wall)? {
  (low_near, low_far) =
    (Wall.steepest(first, last, sides, radius), Wall.steepest(last, first, sides, radius))
  (near, far) = above_feet(low_near, low_far, sides, radius)
  if near.rim < first or far.rim > last { (low_near, low_far) } else { none }
}

fn joined(recesses: [Recess], fit: Fit) -> Recess {
  (near, far) = (recesses[0].leftover, recesses[recesses.size - 1].leftover)
  worst = recesses.max_by(recess => recess.leftover.depth) else panic("a slot has two ends")
  leftover = Leftover {
    ..worst.leftover,
    kind: :slot,
    corners: (near.corners.0, far.corners.1),
    touches: (near.touches.0, far.touches.1),
    width: fit.width(),
  }

  Recess { ..worst, leftover }
}

pub fn Leftover.is_too_narrow(self) -> Bool { @kind is not :inside_corner }
