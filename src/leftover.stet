// What's left uncut wherever the cutter is wedged, and whether that's just an inside corner, which
// no round cutter can empty, or a feature that's too narrow for this one.
import ./grid { Point, Radius, Vector, mm, tolerance }
import ./outline { Corner, Outline }
import ./rolling { Wedge }
import ./sides { Sides }

// How many degrees an angle may be off once its corners have been rounded to the grid. The limits
// allow for it, so that a part that's drawn with exactly 30 or 15 degrees always gets one verdict.
const angle_rounding = 0.1

// Walls that are within this many degrees of parallel make a slot, and not a corner.
const slot_taper = 30.0 + angle_rounding

// A bend away from the cutter by more than this many degrees is a lip, and not a wall's own curve.
const lip_bend = 15.0 - angle_rounding

// How many steps narrower a slot may measure once its corners have been rounded to the grid.
const width_rounding = 3

pub type Kind =
  | inside_corner
  | slot   // Its walls face each other. A neck with a chamber behind it is one too.
  | notch  // The cutter rides over it on two lips.

pub data Leftover {
  kind: Kind,
  corners: (Corner, Corner),  // The first and the last between the two touches, going clockwise.
  touches: (Point, Point),
  deepest: Corner,
  depth: F64,  // From the cutter's rim to the deepest corner.
}

// Returns what the wedges of a lap leave, apart from what's within the tolerance.
pub fn find_all(wedges: [Wedge], outline: Outline, radius: Radius) -> List<Leftover> {
  sides = Sides.of(outline)
  var leftovers = List<Leftover>(), at = 0
  while at < wedges.size {
    if wedges.get(at + 1) is some(next)
        and shallow_slot(wedges[at], next, outline, sides, radius) is some(slot) {
      leftovers.push(slot)
      at += 2
    } else {
      if Leftover.behind(wedges[at], outline, sides, radius) is some(leftover) {
        leftovers.push(leftover)
      }

      at += 1
    }
  }

  leftovers
}

// A slot can be so shallow that a cutter which won't fit between its walls still touches its floor.
// The cutter is then wedged at each end of the floor, as if by a low step.
fn shallow_slot(
  near: Wedge,
  far: Wedge,
  outline: Outline,
  sides: Sides,
  radius: Radius,
) -> Leftover? {
  if near.last_edge != far.first_edge { return none }

  floor = outline.edge(near.last_edge).delta().vector()
  width = (far.touches.1 - near.touches.0).dot(floor) / floor.length()
  if width >= F64(2 * radius - width_rounding) { return none }

  whole = Wedge { ..near, touches: (near.touches.0, far.touches.1), last_edge: far.last_edge }
  both = try Leftover.behind(whole, outline, sides, radius)
  is_on_a_lip = both.touches.0 == both.corners.0.point or both.touches.1 == both.corners.1.point
  if both.kind is not :slot or not is_on_a_lip { return none }

  ends = [near, far].filter_map(wedge => Leftover.behind(wedge, outline, sides, radius))
  if ends.any(end => end.is_too_narrow()) { return none }  // That one is a feature of its own.

  worst = try ends.max_by(end => end.depth)
  Leftover { ..both, deepest: worst.deepest, depth: worst.depth }
}

fn Leftover.behind(wedge: Wedge, outline: Outline, sides: Sides, radius: Radius) -> Leftover? {
  missed = List.filled_by(wedge.last_edge - wedge.first_edge, i => wedge.first_edge + 1 + i)
  corners = missed.map(i => outline.corner(i))
  deepest = corners.max_by(corner => (corner.point.vector() - wedge.center).length())
    else panic("there's a corner between any two touches")
  depth = (deepest.point.vector() - wedge.center).length() - F64(radius)
  if depth <= tolerance { return none }

  (first, last) = (first_side(wedge, sides), last_side(wedge, sides))
  turns = List.filled_by(max(last - first, 0), i => sides.turn(first + 1 + i))
  Leftover {
    kind: if is_round_end(turns, depth, radius) { :inside_corner } else { kind_of(turns) },
    corners: (corners[0], corners[corners.size - 1]),
    touches: (Point.nearest(wedge.touches.0), Point.nearest(wedge.touches.1)),
    deepest,
    depth,
  }
}

// The side that the cutter leaves, or the one before the lip that it rests on. Near a lip, rounding
// can decide which edge is touched, so there this asks whether the center is really out over it.
fn first_side(wedge: Wedge, sides: Sides) -> Int {
  side = sides.find(wedge.first_edge)
  inner = [side + 1, side].first_where(i => is_at_outside_corner(wedge.touches.0, i, sides))
    else return side
  wall = sides.at(inner).segment
  if is_past(wedge.center, wall.to, wall.from) { inner - 1 } else { inner }
}

// The same for the side that the cutter goes on to.
fn last_side(wedge: Wedge, sides: Sides) -> Int {
  side = sides.find(wedge.last_edge)
  outer = [side, side + 1].first_where(i => is_at_outside_corner(wedge.touches.1, i, sides))
    else return side
  wall = sides.at(outer - 1).segment
  if is_past(wedge.center, wall.from, wall.to) { outer } else { outer - 1 }
}

// Whether a side begins with an outside corner, and the touch is at that corner.
fn is_at_outside_corner(touch: Vector, side: Int, sides: Sides) -> Bool {
  sides.turn(side) < 0 and (touch - sides.at(side).segment.from.vector()).length() <= tolerance
}

// Whether a place is beyond the top of a wall, by more than rounding could put it.
fn is_past(place: Vector, foot: Point, top: Point) -> Bool {
  up = top.minus(foot).vector()
  (place - top.vector()).dot(up) > width_rounding * up.length()
}

// A round end that's drawn as short edges is a little tighter than the circle that it stands for,
// so a cutter that fits the slot stops just short of its end. A flat floor that's out of reach
// between a slot's walls always leaves more than this.
fn is_round_end(turns: [F64], depth: F64, radius: Radius) -> Bool {
  turns.all(turn => turn > -angle_rounding) and depth < F64(radius) / 4
}

// Takes the turns of the outline between the two touches, in degrees and positive at an inside
// corner. It goes by their running total, so it doesn't matter how finely a curve is divided.
fn kind_of(turns: [F64]) -> Kind {
  var heading = 0.0, lowest = 0.0
  var highest: F64? = none  // Since the first lip, so that one bend can't count as both lips.
  for turn in turns {
    heading += turn
    if heading - lowest > 180 - slot_taper { return :slot }
    lowest = min(lowest, heading)
    if -lowest > lip_bend and turn > 0 { highest = max(highest else heading, heading) }
  }

  if highest is some(peak) and peak - heading > lip_bend { :notch } else { :inside_corner }
}

pub fn Leftover.is_too_narrow(self) -> Bool { @kind is not :inside_corner }

pub fn Leftover.message(self) -> Text {
  if not @is_too_narrow() {
    return "{mm(@depth)} mm is left in the inside corner at {@deepest.label()}"
  }

  (first, last) = (@corners.0.line, @corners.1.line)
  lines = if first == last {
    "at line {first}"
  } else {
    "between lines {min(first, last)} and {max(first, last)}"
  }

  width = @touches.0.minus(@touches.1).vector().length()
  "the {@kind.name} {lines} is too narrow: the cutter stops between {@touches.0.label()} and "
    + "{@touches.1.label()}, which are {mm(width)} mm apart, and {mm(@depth)} mm short of "
    + @deepest.label()
}
