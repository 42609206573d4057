// An outline as its author meant it. Rounding to the grid bends a straight side that's drawn with
// several points, and points a short edge almost anywhere. So features are judged by these sides,
// and not by the edges, or a verdict would change when the part was turned.
import ./grid { Delta, Segment, Vector }
import ./outline { Outline }

// How many steps a corner may be from its side. Rounding can put it 1.42 steps away.
const wobble = 2

// A side of fewer steps may be just a corner that was drawn again, and its heading means nothing.
const shortest_side = 6

// How many degrees an angle may be off once its corners have been rounded to the grid. The limits
// allow for it, so that a part that's drawn with exactly 30 or 15 degrees always gets one verdict.
pub const angle_rounding = 0.1

// A bend away from the cutter by more than this many degrees is a lip, and not a wall's own curve.
pub const lip_bend = 15.0 - angle_rounding

// A run of edges that's straight, but for rounding. Its heading is in degrees counterclockwise, and
// doesn't wrap around, so two headings differ by all that the outline turns between them.
pub data Side { first_edge: Int, segment: Segment, heading: F64 }

pub fn Side.direction(self) -> Vector {
  @segment.delta().vector().normalize() else panic("a side has two different ends")
}

// How far a place is behind this side's line, on the metal's side.
pub fn Side.depth_of(self, place: Vector) -> F64 {
  (place - @segment.from.vector()).cross(@direction())
}

// How far a place can go in a direction before it's just `gap` outside this side's line.
pub fn Side.run_from(self, place: Vector, direction: Vector, gap: F64) -> F64 {
  (@direction().cross(place - @segment.from.vector()) - gap) / direction.cross(@direction())
}

pub type Sides { list: List<Side>, edge_count: Int, is_of_a_hole: Bool }

pub fn Sides.of(outline: Outline) -> Sides {
  var list = List<Side>(), previous: Side? = none, first = 0
  while first < outline.size() {
    end = end_of_side(outline, first)
    segment = across(outline, first, end)

    // Going by way of the edges keeps the sign of a turn that's almost a half circle.
    heading = if previous is some(before) {
      before.heading
        + before.segment.delta().radians_to(outline.edge(first - 1).delta()).to_degrees()
        + outline.turn(first).to_degrees()
        + outline.edge(first).delta().radians_to(segment.delta()).to_degrees()
    } else {
      Delta { x: 1, y: 0 }.radians_to(segment.delta()).to_degrees()
    }

    // Short sides go with the one before, but only near its end, or a jagged wall could vanish.
    last_end = list.last()?.segment.to else outline.corner(0).point
    is_huddled = [segment.from, last_end].all(
      point => segment.to.minus(point).vector().length() < shortest_side
    )

    // Even the tiniest outline keeps one side.
    side = Side { first_edge: first, segment, heading }
    if not is_huddled or (list.is_empty() and end == outline.size()) { list.push(side) }
    previous = side
    first = end
  }

  Sides { list, edge_count: outline.size(), is_of_a_hole: outline.is_hole() }
}

// These count round and round, as an outline's edges do.
pub fn Sides.at(self, i: Int) -> Side {
  (lap, side) = (i.floor_div(@list.size), @list[i.floor_mod(@list.size)])
  Side {
    ..side,
    first_edge: side.first_edge + lap * @edge_count,
    heading: side.heading + F64(if @is_of_a_hole { 360 * lap } else { -360 * lap }),
  }
}

// The side that an edge belongs to.
pub fn Sides.find(self, edge: Int) -> Int {
  after = @list.partition_point(side => side.first_edge <= edge.floor_mod(@edge_count))
  edge.floor_div(@edge_count) * @list.size + after - 1
}

// The degrees that the outline turns by where a side begins. It's positive at an inside corner.
pub fn Sides.turn(self, i: Int) -> F64 { @at(i).heading - @at(i - 1).heading }

// The turns on the way from one side to a later one.
pub fn Sides.turns(self, first: Int, last: Int) -> List<F64> {
  List.filled_by(max(last - first, 0), i => @turn(first + 1 + i))
}

// How many steps a side's beginning may be from the true corner. If the side before it has several
// edges, it may have run on past a gentle bend.
pub fn Sides.slide(self, i: Int) -> F64 {
  has_one_edge = @at(i).first_edge - @at(i - 1).first_edge == 1
  if has_one_edge { 0 } else { wobble / max(@turn(i).abs(), angle_rounding).to_radians() }
}

// Finds the corner by doubling and then halving, since each try has to look at every edge so far.
fn end_of_side(outline: Outline, first: Int) -> Int {
  var end = first + 1, stride = 1
  while is_straight(outline, first, end + stride) {
    end += stride
    stride *= 2
  }

  while stride > 1 {
    stride /= 2
    if is_straight(outline, first, end + stride) { end += stride }
  }

  end
}

// Whether the edges between two corners keep close to a line, and never go backward along it.
fn is_straight(outline: Outline, first: Int, end: Int) -> Bool {
  if end > outline.size() or end - first == outline.size() { return false }

  side = across(outline, first, end)
  limit = wobble * side.delta().vector().length()
  outline.tree.edges[first..end].all(edge => {
    side.delta().dot(edge.delta()) >= 0
      and F64(side.delta().cross(edge.to.minus(side.from))).abs() <= limit
  })
}

fn across(outline: Outline, first: Int, end: Int) -> Segment {
  Segment { from: outline.corner(first).point, to: outline.corner(end).point }
}
