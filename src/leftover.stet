// What's left uncut wherever the cutter is wedged, and whether that's just an inside corner, which
// no round cutter can empty, or a feature that's too narrow for this one.
//
// Each place is judged in two steps.
// 1. recess.stet looks behind each wedge by itself, and goes by how the outline turns there. Its
//    `Verdict` has a case for each exception.
// 2. shallow_slot.stet looks for two inside corners that are really the ends of one slot, and joins
//    them. Its `misfit_between` names each exception.
//
// Both steps ask misfit.stet whether the cutter fits above a slot's feet, and scratch.stet whether
// a notch is too slight to count. The shapes themselves are found in wall.stet and its parts.
part misfit, recess, scratch, shallow_slot, wording

import ./grid { Point, Radius, Vector, mm, tolerance, width_rounding }
import ./outline { Corner, Outline }
import ./rolling { Wedge }
import ./sides { Sides, angle_rounding, lip_bend }
import ./touch
import ./wall { Above, Opening, Wall, above_feet, has_room, is_round_cutout, opening, slot_taper }

pub type Kind =
  | inside_corner
  | slot   // Its walls face each other. A neck with a chamber behind it is one too.
  | notch  // The cutter rides over it on two lips.

pub data Leftover {
  kind: Kind,
  corners: (Corner, Corner),  // The first and the last between the two touches, as the cutter goes.
  is_listed_forward: Bool,    // If not, the file has them the other way round.
  touches: (Point, Point),
  deepest: Corner,
  depth: F64,  // From the cutter's rim to the deepest corner.
  // Between a slot's walls, if it's refused for that though the cutter touches its floor.
  width: F64?,
}

pub fn Leftover.is_too_narrow(self) -> Bool { @kind is not :inside_corner }

// Returns what the wedges of a lap leave, apart from what's within the tolerance.
pub fn find_all(wedges: [Wedge], outline: Outline, radius: Radius) -> List<Leftover> {
  sides = Sides.of(outline)

  // A hole's lap may begin in the middle of a shallow slot. So this goes around a hole twice, and
  // keeps what ends on the second lap.
  lap_count = if outline.is_hole() { 2 } else { 1 }
  var recesses = List<Recess>(), first_kept = 0
  for lap in 0..lap_count {
    first_kept = recesses.size
    for wedge in wedges {
      shift = lap * outline.size()
      met = Wedge {
        ..wedge,
        first_edge: wedge.first_edge + shift,
        last_edge: wedge.last_edge + shift,
      }

      recesses.push(Recess.behind(met, outline, sides, radius) else continue)
      if start_of_shallow_slot(recesses, outline, sides, radius) is some((start, misfit)) {
        slot = joined(recesses.split_off(start), misfit)
        recesses.push(slot)
        first_kept = min(first_kept, start)
      }
    }
  }

  leftovers =
    recesses[first_kept..].map(recess => recess.leftover).filter(each => each.depth > tolerance)
  if outline.is_hole() { leftovers.sorted_by(each => each.deepest.line) } else { leftovers }
}
