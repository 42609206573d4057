// Judges what's behind one wedge, by itself.
part of leftover

// What's behind a wedge, or behind all the wedges of a shallow slot.
data Recess {
  leftover: Leftover,
  center: Vector,
  headings: (F64, F64),  // The cutter's, as it arrives and as it leaves.
  near_wall: Wall?,      // The one that the cutter meets first, if this is the start of a slot.
  far_wall: Wall?,       // The one that it meets last, if this is the end of one.
}

// The stretch of outline that the cutter misses, from one side that it touches to the other.
data Missed { first: Int, last: Int, turns: List<F64>, depth: F64 }

// Each of the three kinds, and each exception to them.
type Verdict =
  | inside_corner
  | notch
  | slot(width: F64?)
  | within_tolerance
  | round_end  // The cutter stops just short of the end of a slot that it fits.
  | scratch    // A notch that's too slight to refuse.
  | low_foot   // What seems to be a slot's wall is a foot, and the cutter fits above it.
  | neck       // There's more of the hole behind it.

table Verdict.kind(self) -> Kind {
  :inside_corner    => :inside_corner
  :notch            => :notch
  :slot(_)          => :slot
  :within_tolerance => :inside_corner
  :round_end        => :inside_corner
  :scratch          => :inside_corner
  :low_foot         => :inside_corner
  :neck             => :slot
}

fn Verdict.on(
  missed: Missed,
  wedge: Wedge,
  outline: Outline,
  sides: Sides,
  radius: Radius,
) -> Verdict {
  if missed.depth <= tolerance { return :within_tolerance }

  by_shape = Verdict.by_shape(missed, outline, sides, radius)
  if by_shape is not :slot(_) and is_neck(wedge, outline, radius) { :neck } else { by_shape }
}

fn Verdict.by_shape(missed: Missed, outline: Outline, sides: Sides, radius: Radius) -> Verdict {
  if is_round_end(missed, radius) { return :round_end }

  match kind_of(missed.turns) {
    :inside_corner => :inside_corner
    :notch => if is_scratch(missed.depth) { :scratch } else { :notch }
    :slot => {
      (near, far) =
        walls_on_a_foot(missed.first, missed.last, sides, radius) else return :slot(none)
      misfit = misfit_above_feet(near, far, outline, sides, radius) else return :low_foot
      :slot(misfit.width())
    }
  }
}

// Takes the turns of the outline between the two touches, in degrees and positive at an inside
// corner. It goes by their running total, so it doesn't matter how finely a curve is divided.
fn kind_of(turns: [F64]) -> Kind {
  var heading = 0.0, lowest = 0.0
  var highest: F64? = none  // Since the first lip, so that one bend can't count as both lips.
  for turn in turns {
    heading += turn
    if heading - lowest > 180 - slot_taper { return :slot }
    lowest = min(lowest, heading)
    if -lowest > lip_bend and turn > 0 { highest = max(highest else heading, heading) }
  }

  if highest is some(peak) and peak - heading > lip_bend { :notch } else { :inside_corner }
}

// A round end that's drawn as short edges is a little tighter than the circle that it stands for,
// so a cutter that fits the slot stops just short of its end. A flat floor that's out of reach
// between a slot's walls always leaves more than this.
fn is_round_end(missed: Missed, radius: Radius) -> Bool {
  missed.turns.all(turn => turn > -angle_rounding) and missed.depth < radius / 4
}

// However its walls are shaped, a neck mustn't leave another room of a hole uncut.
fn is_neck(wedge: Wedge, outline: Outline, radius: Radius) -> Bool {
  outline.is_hole() and wedge.hides_room(outline, radius)
}

// This is none for a wedge that's made by rounding alone, on a straight side or an outward curve.
fn Recess.behind(wedge: Wedge, outline: Outline, sides: Sides, radius: Radius) -> Recess? {
  corners = List.filled_by(
    wedge.last_edge - wedge.first_edge,
    i => outline.corner(wedge.first_edge + 1 + i),
  )
  deepest = corners.max_by(corner => (corner.point.vector() - wedge.center).length())
    else panic("there's a corner between any two touches")
  depth = (deepest.point.vector() - wedge.center).length() - radius
  (first, last) = (touch.first_side(wedge, sides), touch.last_side(wedge, sides))
  missed = Missed { first, last, turns: sides.turns(first, last), depth }
  if depth <= tolerance and missed.turns.all(turn => turn < 0) { return none }

  verdict = Verdict.on(missed, wedge, outline, sides, radius)
  leftover = Leftover {
    kind: verdict.kind(),
    corners: (corners[0], corners[corners.size - 1]),
    is_listed_forward: outline.is_listed_forward(),
    touches: (Point.nearest(wedge.touches.0), Point.nearest(wedge.touches.1)),
    deepest,
    depth,
    width: if verdict is :slot(width) { width } else { none },
  }

  headings = touch.cutter_headings(wedge, sides.at(first))
  (near, far) = (Wall.between(first, last, sides, radius), Wall.between(last, first, sides, radius))
  (near_wall, far_wall) = if verdict is :scratch {
    (
      scratch_wall(near, headings.0, wedge.touches.1, sides),
      scratch_wall(far, headings.1, wedge.touches.0, sides),
    )
  } else {
    (near, far)
  }

  Recess { leftover, center: wedge.center, headings, near_wall, far_wall }
}
