// The chamfer or rounding at the foot of a wall. One that's no taller than the cutter's radius
// belongs to the floor, however steep it is, and the wall begins above it.
part of wall

// One half of a slot, from a lip to the floor. `step` leads down it, and `parallel` is the slope of
// a side that's parallel to the other half's wall.
data Bank { sides: read Sides, step: Int, parallel: F64 }

// What lies between two sides. Its height is taken along the slope `upright`.
data Foot { wall: Int, floor: Int, upright: F64 }

// A slot's two walls, less any feet that belong to its floor.
pub fn above_feet(near: Wall, far: Wall, sides: Sides, radius: Radius) -> (Wall, Wall) {
  // Each wall is looked for across from the other, so the other's foot may mislead a first try.
  true_far = far.above_foot(near.above_foot(far, sides, radius), sides, radius)
  (near.above_foot(true_far, sides, radius), true_far)
}

// The side that's the floor below this wall. There's none if a lip comes first.
pub fn Wall.floor(self, other: Wall, sides: Sides) -> Int? {
  @bank(other, sides).floor_below(@lowest, @lowest)
}

// For a cutter that touches both walls, but that a foot holds off the floor. It has room if they're
// its width apart at the top of the foot, or if they'd let it down to the floor but for the foot.
pub fn has_room(near: Side, floor: Side, far: Side, radius: Radius) -> Bool {
  across = floor.direction()
  width = max(
    far.run_from(near.segment.to.vector(), across, gap: 0),
    near.run_from(far.segment.from.vector(), -across, gap: 0),
  )

  center = floor.segment.from.vector() + across.perpendicular() * radius
  play = far.run_from(center, across, gap: radius) + near.run_from(center, -across, gap: radius)
  max(width - 2 * radius, play) >= -width_rounding
}

fn Wall.above_foot(self, other: Wall, sides: Sides, radius: Radius) -> Wall {
  side = @bank(other, sides).wall_above(@lowest, radius) else return self
  rim = if @step > 0 { min(@rim, side) } else { max(@rim, side) }
  Wall.steepest(rim, side + @step, sides, radius)
}

fn Wall.bank(self, other: Wall, sides: Sides) -> Bank {
  Bank { sides, step: @step, parallel: @parallel_to(other) }
}

// The wall above `side`, if that's part of a foot that's no taller than the radius.
fn Bank.wall_above(self, side: Int, radius: Radius) -> Int? {
  var wall: Int? = none
  var below = side
  while @foot_through(below) is some(foot) {
    if @is_low(foot, radius) {
      wall = foot.wall
    } else if wall == below and @curves_on(below, foot.wall, radius) {
      wall = none
    }

    // A foot that seems too tall below one of its own sides may still be low below the real wall.
    if (@pitch(foot.wall).foot - @pitch(side).top).length() > 2 * radius { break }
    below = foot.wall
  }

  wall
}

// The foot that `side` is part of, if the next steeper side above it is the wall. There's none if a
// lip comes first, or if that side overhangs by more than this one leans back.
fn Bank.foot_through(self, side: Int) -> Foot? {
  var wall = side - @step
  while @slope(wall) <= @slope(side) {
    if @slope(side) - @slope(wall) > lip_bend { return none }
    wall -= @step
  }

  // A side on the way up to a ceiling doesn't show what's level.
  floor = try @floor_below(side, if @leads_to_ceiling(wall) { side } else { wall })

  // Upright is square to the floor if the slot's taper allows that, and else along a wall.
  upright = (@slope(floor) + 90).clamp(min(@slope(wall), @parallel), max(@slope(wall), @parallel))
  if @slope(wall) - upright < upright - @slope(side) { Foot { wall, floor, upright } } else { none }
}

// The longest side below `side` that's about level, or else the one that's nearest to level. The
// search ends at a lip, or where the way down gets as steep as the wall again.
fn Bank.floor_below(self, side: Int, wall: Int) -> Int? {
  level = (@slope(wall) + @parallel) / 2 - 90
  var below = List<Int>(), flattest = @slope(side), next = side + @step
  while flattest > level - lip_bend
      and @slope(next) <= (@slope(wall) - angle_rounding).clamp(flattest, flattest + lip_bend) {
    below.push(next)
    flattest = min(flattest, @slope(next))
    next += @step
  }

  // The bias breaks the tie between the halves of a pointed floor, in favor of this bank's.
  biased = level + angle_rounding
  below.min_by(i => (max((@slope(i) - biased).abs(), lip_bend), -@pitch(i).length()))
}

fn Bank.is_low(self, foot: Foot, radius: Radius) -> Bool {
  wall = @pitch(foot.wall)
  rise = wall.foot - @pitch(foot.floor).top
  radians = (-F64(@step) * foot.upright).to_radians()
  along = vec2(radians.cos(), radians.sin())

  // Rounding can tilt a short wall, and can move a gentle corner along it.
  doubt = width_rounding
    + lean * rise.cross(along).abs() / wall.length()
    + @sides.slide(max(foot.wall, foot.wall + @step))
  rise.dot(along).abs() <= radius + doubt
}

// Whether a side is just more of a taller foot. A wall may go on to a steeper side too, but so
// gently that it takes `rounding_radii` to bend as much as it does at its foot.
fn Bank.curves_on(self, side: Int, steeper: Int, radius: Radius) -> Bool {
  if @leads_to_ceiling(steeper) { return false }

  length = (@pitch(steeper).foot - @pitch(side).foot).length()
  (@slope(steeper) - @slope(side) - angle_rounding) * rounding_radii * radius
    > (@slope(side) - @slope(side + @step)) * length
}

fn Bank.pitch(self, side: Int) -> Pitch { Pitch.of(side, @step, @sides) }
fn Bank.slope(self, side: Int) -> F64 { @pitch(side).slope }
