// The walls of a slot, and how far apart they are. In a shallow one the cutter is wedged at each
// wall as if by a low step, so where it touches says little about the slot's width.
part ceiling, cutout, foot

import vectors { vec2 }
import ./grid { Radius, Vector, width_rounding }
import ./measure { nearest_between }
import ./outline { Outline }
import ./sides { Side, Sides, angle_rounding, lip_bend }

// Walls that are within this many degrees of parallel make a slot, and not a corner.
pub const slot_taper = 30.0 + angle_rounding

// A side is part of a chamfer or a rounding if it's shorter than an arc of this many cutter's radii
// would be, through the angle between it and a steeper side. A gentler bend is the wall's own.
const rounding_radii = 4.0

// How many steps a wall's ends may be out of line, once they've been rounded and straightened.
const lean = 6.0

pub type Wall {
  pub readonly rim: Int,  // The side that the way down begins at.
  highest: Int,           // The face's highest side.
  lowest: Int,            // And its lowest.
  step: Int,              // As for a Pitch.
  lip: List<Vector>,      // The corners between the cutter's touch and the top, if there are any.
  face: List<Vector>,     // The corners from the top to the foot.
  pub readonly heading: F64,
  pub readonly is_below_a_lip: Bool,  // If not, the cutter touches the wall itself.
  slope_above: F64? = none,  // Set if it's as short as a chamfer, below a sharp inside corner.
}

// A side, taken in the direction that leads down into the slot. A steeper one has a greater slope.
data Pitch { top: Vector, foot: Vector, slope: F64 }

// The step is 1 if the way down is the way that the cutter goes, and -1 if it's the other way.
fn Pitch.of(side: Int, step: Int, sides: Sides) -> Pitch {
  (segment, heading) = (sides.at(side).segment, sides.at(side).heading)
  (top, foot) = if step > 0 { (segment.from, segment.to) } else { (segment.to, segment.from) }
  Pitch { top: top.vector(), foot: foot.vector(), slope: -F64(step) * heading }
}

fn Pitch.length(self) -> F64 { (@top - @foot).length() }

fn Pitch.rounds_into(self, next: Pitch, radius: Radius) -> Bool {
  @length() < rounding_radii * radius * (next.slope - @slope).to_radians()
}

// Finds the wall on the way down from the side `rim` to the side `floor`, in either direction.
// There's none if the cutter touches the rounding at a wall's foot, since the wall is further up.
pub fn Wall.between(rim: Int, floor: Int, sides: Sides, radius: Radius) -> Wall? {
  wall = Wall.steepest(rim, floor, sides, radius)
  (touched, above) = (Pitch.of(rim, wall.step, sides), Pitch.of(rim - wall.step, wall.step, sides))
  is_steep = (wall.heading - sides.at(rim).heading).abs() < lip_bend
  if not (is_steep and touched.rounds_into(above, radius)) { return wall }

  // A window's or a pocket's own wall is often this short, and the sharp corner at its top is then
  // no rounding. `Wall.above` tells that from a chamfer, once the slot's other wall is known.
  is_sharp = above.slope - touched.slope > slot_taper
  if is_sharp { Wall { ..wall, slope_above: above.slope } } else { none }
}

// The slope that this wall would have if it were parallel to the other.
fn Wall.parallel_to(self, other: Wall) -> F64 { 180 - F64(@step) * other.heading }

// The highest run of sides that are about as steep as any, less a chamfer or rounding at each end.
pub fn Wall.steepest(rim: Int, floor: Int, sides: Sides, radius: Radius) -> Wall {
  step = if floor < rim { -1 } else { 1 }
  descent = List.filled_by(max((floor - rim).abs(), 1), i => Pitch.of(rim + step * i, step, sides))
  steepest = descent.map(pitch => pitch.slope).max() else panic("there's a side at the rim")

  var first = descent.find_where(pitch => steepest - pitch.slope < lip_bend)
    else panic("one side is the steepest")
  while descent.get(first + 1) is some(next) and descent[first].rounds_into(next, radius) {
    first += 1
  }

  var end = first + 1
  while descent.get(end) is some(next)
      and steepest - next.slope < lip_bend
      and not next.rounds_into(descent[end - 1], radius) {
    end += 1
  }

  Wall {
    rim,
    highest: rim + step * first,
    lowest: rim + step * (end - 1),
    step,
    lip: descent[min(first, 1)..first].map(pitch => pitch.top),
    face: [descent[first].top] + descent[first..end].map(pitch => pitch.foot),
    heading: -F64(step) * steepest,
    is_below_a_lip: first > 0,
  }
}

// A slot's width as it's measured, and the most that it may have been before rounding.
pub data Opening { width: F64, widest: F64, line: Line }

// Where an opening is measured, from the near wall to the far one.
pub data Line { from: Vector, to: Vector }

fn Line.length(self) -> F64 { (@to - @from).length() }
fn Line.reversed(self) -> Line { Line { from: @to, to: @from } }

// Whether the opening keeps a cutter with this center out of the slot, and doesn't shut it in.
pub fn Opening.keeps_out(self, center: Vector) -> Bool {
  (@line.to - @line.from).cross(center - @line.from) > 0
}

// The distance from the top of the lower wall to the other one, at that height or above it, or
// between their lips if those are closer. Heights are taken along the slot, midway between the two.
pub fn opening(near: Wall, far: Wall, outline: Outline, radius: Radius) -> Opening {
  across = ((near.heading + far.heading) / 2).to_radians()
  up = vec2(across.cos(), across.sin()).perpendicular()
  is_near_lower = near.top().dot(up) < far.top().dot(up)
  (lower, higher) = if is_near_lower { (near, far) } else { (far, near) }

  (one, other) = (lower.lip + [lower.top()], higher.lip + higher.face_down_to(lower.top(), up))
  (forth, back) = (shortest_line(one, other), shortest_line(other, one).reversed())
  shortest = if forth.length() < back.length() { forth } else { back }
  (direct, line) = (shortest.length(), if is_near_lower { shortest } else { shortest.reversed() })
  (behind, doubt) = higher.distance_below_foot(lower.top(), up, outline, radius)
    else return Opening { width: direct, widest: direct, line }
  Opening { width: min(direct, behind), widest: min(direct, behind + doubt), line }
}

fn Wall.top(self) -> Vector { @face[0] }

// The part of the face that's at least as high as `level`.
fn Wall.face_down_to(self, level: Vector, up: Vector) -> List<Vector> {
  var kept: List<Vector> = [@top()]
  for i in 1..@face.size {
    (above, below) = ((@face[i - 1] - level).dot(up), (level - @face[i]).dot(up))
    if below > 0 {
      if above <= 0 { return kept }  // A float's error can put a level top below the level.
      return kept + [@face[i].mix(@face[i - 1], below / (below + above))]
    }

    kept.push(@face[i])
  }

  kept
}

// The chamfer or rounding at a wall's foot may be taller than the other wall. This carries the wall
// on down behind it, by a radius at most, and returns its distance from the other's top, with how
// much more that may have been before rounding.
fn Wall.distance_below_foot(
  self,
  other_top: Vector,
  up: Vector,
  outline: Outline,
  radius: Radius,
) -> (F64, F64)? {
  foot = @face[@face.size - 1]
  (drop, height) = ((foot - other_top).dot(up), (@top() - foot).dot(up))
  if not (0 < drop <= radius and height > 0) { return none }

  level = foot + (foot - @top()) * (drop / height)
  if not outline.has_metal_at(level) { return none }

  // Carrying a short wall a long way magnifies its lean, and the slot gets the benefit of the
  // doubt.
  (shortest_line([other_top], [foot, level]).length(), lean * drop / height)
}

// The shortest line from any of the places to the one that joins the corners.
fn shortest_line(places: [Vector], corners: [Vector]) -> Line {
  var shortest = Line { from: places[0], to: corners[0] }
  for place in places {
    for i, corner in corners {
      line = Line { from: place, to: nearest_between(place, corners[max(i - 1, 0)], corner) }
      if line.length() < shortest.length() { shortest = line }
    }
  }

  shortest
}
