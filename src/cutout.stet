// A round cutout that's less than half a circle has lips that are closer than the circle is wide.
// Its top sides look like the walls of a shallow slot, but they're just where its curve stops.
part of wall

// Only a circle of seven sides or more has two that flare by less than a slot's taper. So a corner
// that turns by this many degrees is where a wall meets a floor.
const sharpest_bend = 60.0

// The side at one end of a curve, and how many radians rounding may have tilted it.
data Brim { side: Int, step: Int, pitch: Pitch, tilt: F64 }

// Whether two walls flare, and what's between them is a curve that the cutter fits.
pub fn is_round_cutout(near_wall: Wall, far_wall: Wall, sides: Sides, radius: Radius) -> Bool {
  (near, far) = (Brim.of(near_wall, sides), Brim.of(far_wall, sides))
  turns = sides.turns(near.side, far.side)

  // Walls that may be upright are no part of a circle. This allows for just half of the most that
  // they could be tilted, since a circle's top side may be very short too.
  flare = 180 - turns.sum()
  if flare < angle_rounding + (near.tilt + far.tilt).to_degrees() / 2 { return false }

  // One of them may just stand beside the cutout, which then ends at a lip before it gets there.
  before_lips = near.side + (turns.find_where(turn => turn < -lip_bend) else turns.size)
  after_lips = near.side + 1 + (turns.find_last_where(turn => turn < -lip_bend) else -1)
  is_curve(near.side, before_lips, near, far, sides, radius)
    or is_curve(after_lips, far.side, near, far, sides, radius)
}

// Whether a run of sides bends gently down and up again, and the cutter could touch each one that's
// between its ends even if the walls went on up.
fn is_curve(first: Int, last: Int, near: Brim, far: Brim, sides: Sides, radius: Radius) -> Bool {
  level = (sides.at(near.side).heading + sides.at(far.side).heading) / 2
  if not (sides.at(first).heading < level < sides.at(last).heading) { return false }
  if not sides.turns(first, last).all(turn => -angle_rounding < turn < sharpest_bend) {
    return false
  }

  for i in first + 1..last {
    side = sides.at(i)
    (along, length) = (side.direction(), side.segment.delta().vector().length())
    center = side.segment.from.vector() + along.perpendicular() * radius
    back = min(near.run_from(center, -along, radius), sides.slide(i))
    forth = min(far.run_from(center, along, radius), length + sides.slide(i + 1))
    if back + forth < 0 { return false }
  }

  true
}

// A wall's highest side, or the next if the lip has left too little of that to show its heading.
fn Brim.of(wall: Wall, sides: Sides) -> Brim {
  (step, top) = (wall.step, Pitch.of(wall.highest, wall.step, sides))
  bend = (top.slope - Pitch.of(wall.highest + step, step, sides).slope).to_radians()
  side = if top.length() * bend < lean { wall.highest + step } else { wall.highest }
  pitch = Pitch.of(side, step, sides)
  Brim { side, step, pitch, tilt: width_rounding / pitch.length() }
}

// How far the cutter can go in a direction before it meets this side's line, if that leans as far
// back as it may.
fn Brim.run_from(self, center: Vector, direction: Vector, radius: Radius) -> F64 {
  radians = F64(@step) * (@tilt - @pitch.slope.to_radians())
  along = vec2(radians.cos(), radians.sin())
  room = along.cross(center - @pitch.foot) - radius + width_rounding
  if direction.cross(along) > 0 { room / direction.cross(along) } else { F64.infinity() }
}
