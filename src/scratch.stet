// A notch that's no more than 0.02 mm deep is just a scratch, and counts as an inside corner.
//
// Its depth is measured in one of two ways. Where the cutter rests on its lips, it's what the
// cutter leaves there. Where a foot holds the cutter off the floor, the cutter's rim says nothing
// about the notch, so it's measured from the floor.
part of leftover

const max_scratch = 200.0

fn is_scratch(depth: F64) -> Bool { depth.round() <= max_scratch }

// Whether there are notches between two sides of a floor, but none that's more than a scratch.
fn is_scratched_floor(first: Int, last: Int, sides: Sides) -> Bool {
  if kind_of(sides.turns(first, last)) is not :notch { return false }

  corners = List.filled_by(last - first, i => sides.at(first + 1 + i).segment.from.vector())
  corners.all(corner => is_scratch(sides.at(first).depth_of(corner).abs()))
}

// A scratch's side is only the wall of a wider slot if it's steep to the cutter's heading, and the
// scratch's other lip is lower than its rim.
fn scratch_wall(take side: Wall?, heading: F64, other_lip: Vector, sides: Sides) -> Wall? {
  wall = try side
  is_steep = (wall.heading - heading).abs() > 90 - slot_taper
  if is_steep and sides.at(wall.rim).depth_of(other_lip) > tolerance { wall } else { none }
}
