// A wall needn't end in a lip. In a hole or a C-shaped pocket, the outline may close in above it,
// and go on until it overhangs by more than a slot's taper. That's a ceiling. It's steeper than the
// wall, as a wall is steeper than its foot, but it mustn't make the wall below it pass for a foot.
part of wall

// What lies above a wall that the cutter touches.
pub type Above =
  | nothing_sharp  // The wall is too tall for a chamfer, or has no sharp inside corner at its top.
  | real_wall      // So what the cutter touches is only a foot.
  | ceiling

// The slope at which a side overhangs too far to be a wall. One with the slope `parallel` would be
// parallel to the slot's other wall.
fn ceiling_slope(parallel: F64) -> F64 { parallel + slot_taper }

// This goes by the one side that's above the wall's sharp corner.
pub fn Wall.above(self, other: Wall) -> Above {
  slope = @slope_above else return :nothing_sharp
  if slope < ceiling_slope(@parallel_to(other)) { :real_wall } else { :ceiling }
}

// Whether a side overhangs, and is a ceiling or leads up to one with no lip between. The search for
// a foot climbs a side at a time, so it also meets the chamfer or rounding that begins a ceiling.
fn Bank.leads_to_ceiling(self, side: Int) -> Bool {
  if @slope(side) <= @parallel + angle_rounding { return false }

  var above = side
  while @slope(above) <= ceiling_slope(@parallel) {
    if @slope(side) - @slope(above) > lip_bend { return false }
    above -= @step
  }

  true
}
