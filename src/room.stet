// Looks for a place where the cutter touches the outline and is clear of all the rest. Outside a
// part there's always one, to its left. In a hole there may be none, or just one that's far smaller
// than a step, so this doesn't sample: it only passes over what it has shown to be blocked.
part of rolling

// How many steps a place has to be clear by. It's far more than a float's error, so the cutter
// never begins at a bump, or just past one.
const margin = 0.00001

// How far a place has to be from each end of its piece. If a lap began within the slack of an end,
// the cutter could seem to bump into the piece just behind it, and be done at once.
const inset = 10 * slack

// Whether the cutter would fit somewhere behind this wedge, if it could get there.
pub fn Wedge.hides_room(self, outline: Outline, radius: Radius) -> Bool {
  roller = Roller { outline, radius: radius - undersize }
  roller.find_room(@pieces.0 + 1, @pieces.1) is not none
}

// Looks along the pieces from `first` up to `end`.
fn Roller.find_room(self, first: Int, end: Int) -> Place? {
  for piece in first..end {
    // An inside corner's length is negative.
    (from, to) = (inset, @length(piece) - inset)
    if from < to and @room_on(piece, from, to) is some(place) { return place }
  }

  none
}

fn Roller.room_on(self, piece: Int, from: F64, to: F64) -> Place? {
  if @is_blocked(piece, @hull(piece, from, to)) { return none }

  middle = Place { piece, along: (from + to) / 2 }
  if not @is_blocked(piece, [@center(middle)]) { return middle }
  if to - from < slack { return none }

  @room_on(piece, from, middle.along) else @room_on(piece, middle.along, to)
}

// The corners of a line or a triangle that holds the cutter's center all along a stretch.
fn Roller.hull(self, piece: Int, from: F64, to: F64) -> List<Vector> {
  ends = [from, to].map(along => @center(Place { piece, along }))
  if is_edge(piece) { return ends }

  middle = @contact(Place { piece, along: (from + to) / 2 })
  ends + [middle.point + middle.normal * (@radius / ((to - from) / @radius / 2).cos())]
}

// Whether one edge, other than the piece's own, is in the cutter's way at all of these centers. If
// so, it's in the way everywhere between them too.
fn Roller.is_blocked(self, piece: Int, centers: [Vector]) -> Bool {
  (before, after) = (@outline.edge((piece - 1).floor_div(2)), @outline.edge(piece / 2))
  reach = @radius + margin
  @outline.tree.any(
    edge => edge != before
      and edge != after
      and centers.all(center => distance_to_edge(center, edge) < reach),
    bounds => centers.all(center => distance_to_bounds(center, bounds) < reach),
  )
}

// Where the cutter stands, if it fits a hole but can't move by a step. Its lap is then no more than
// the play that it has from being undersize.
fn resting_place(wedges: [Wedge], outline: Outline, radius: Radius) -> Point? {
  if wedges.any(wedge => (wedge.center - wedges[0].center).length() > tolerance) { return none }

  centers = wedges.map(wedge => wedge.exact_center(radius))
  free = centers.filter(center => distance_to_edges(center, outline.tree) > radius - 0.01)
  if free.any(one => free.any(other => (one - other).length() > 0.99)) { return none }

  best = centers.max_by(center => distance_to_edges(center, outline.tree))
    else panic("a hole's lap turns left somewhere")
  Point.nearest(best)
}

// A wedge's center stops short of this in a sharp corner. Between walls that are almost parallel it
// could be anywhere, so there this stops short too.
fn Wedge.exact_center(self, radius: Radius) -> Vector {
  (before, after) = (@center - @touches.0, @center - @touches.1)
  outward = (before + after) / before.length()
  lack = radius - before.length()
  @center + outward * (2 * lack / max(outward.length_squared(), 0.25))
}
