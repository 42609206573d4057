// The outline of a part, or of a hole in it: a closed polygon that never touches itself.
import ./edge_tree { EdgeTree }
import ./grid { Point, Segment, Vector, steps_per_mm }

// How far from the origin a corner may be, along each axis.
const max_mm = 10_000

// A corner is known to the user by its line in the file.
pub data Corner { point: Point, line: Int }

pub fn Corner.label(self) -> Text { "line {@line} {@point.label()}" }

// The corners run clockwise around a part and counterclockwise around a hole, so the metal is to
// the right of each edge and the cutter to its left. The first is the lowest of the leftmost, and
// the outline turns at every one. Edge i runs from corner i to the next.
pub type Outline {
  pub readonly corners: List<Corner>,
  pub readonly tree: EdgeTree,
  pub readonly hole_line: Int?,  // The line that a hole is known by. The outside has none.
}
  // The tree has every edge, including the one that closes the outline, and no others.
  claim @tree.edges.size == @corners.size > 0
  claim every i in 0..@corners.size { @tree.edges[i] == edge_after(@corners, i) }

// The edge from a corner to the next, or from the last corner back to the first.
pub spec fn edge_after(corners: [Corner], i: Int) -> Segment {
  next = if i + 1 < corners.size { corners[i + 1] } else { corners[0] }
  Segment { from: corners[i].point, to: next.point }
}

pub type BadOutline =
  | not_a_point(line: Int)
  | out_of_range(line: Int)
  | too_few_corners
  | touches_itself(edge: (Int, Int), other: (Int, Int))  // Each edge is the lines of its ends.
  | hole_too_few_corners(line: Int)
  | hole_outside(line: Int)
  | hole_in_hole(line: Int, outer_line: Int)

pub fn BadOutline.message(self) -> Text {
  match self {
    :not_a_point(line) => "line {line}: expected two numbers, x and y"
    :out_of_range(line) => "line {line}: a corner must be within {max_mm} mm of each axis"
    :too_few_corners => "an outline needs at least three different corners"
    :touches_itself((a, b), (c, d)) =>
      "the edge between lines {a} and {b} touches the edge between lines {c} and {d}"
    :hole_too_few_corners(line) => "the hole at line {line} needs at least three different corners"
    :hole_outside(line) => "the hole at line {line} is not inside the part"
    :hole_in_hole(line, outer_line) =>
      "the hole at line {line} is inside the hole at line {outer_line}"
  }
}

// What a file lists for one outline: at least three corners, none of which repeats the one before.
pub type Listing { hole_line: Int?, corners: List<Corner> }

// Reads a corner from each line, as x and y in millimeters, or else the word that begins a hole.
// A # begins a comment. A line ends with LF, CR or CR LF.
pub fn listings(text: Str) -> List<Listing> {
  var listed: List<Listing> = [Listing { hole_line: none, corners: [] }]
  for index, whole_line in text.replace("\r\n", "\n").replace("\r", "\n").lines() {
    line = index + 1
    words = whole_line.cut('#').0.words().list()
    if words.is_empty() { continue }
    if words is ["hole"] {
      listed.push(Listing { hole_line: line, corners: [] })
      continue
    }

    [x, y] = words else fail BadOutline.not_a_point(line)
    point = Point { x: parse_coordinate(x, line), y: parse_coordinate(y, line) }
    listed[listed.size - 1].corners.push(Corner { point, line })
  }

  is_endless_sheet = listed.size > 1 and listed[0].corners.is_empty()
  if is_endless_sheet { listed.remove(0) }
  for edit listing in listed { listing.drop_repeats() }
  listed
}

// Rounds to the grid, since drawing programs write more places than a machine can use.
fn parse_coordinate(word: Str, line: Int) -> Int {
  number = word.to_float() else fail BadOutline.not_a_point(line)
  if number.is_nan() { fail BadOutline.not_a_point(line) }
  if number.abs() > max_mm { fail BadOutline.out_of_range(line) }
  (number * steps_per_mm).round().to_int() else panic("the number is in range")
}

fn Listing.drop_repeats(edit self) {
  @corners.dedup_by(corner => corner.point)
  if @corners.size > 1 and @corners[0].point == @corners[@corners.size - 1].point {
    _ = @corners.pop()
  }

  if @hole_line is some(line) {
    points = @corners.map(corner => corner.point)
    if points.all(point => points.first_items(2).has(point)) {
      fail BadOutline.hole_too_few_corners(line)
    }
  } else if @corners.size < 3 {
    fail BadOutline.too_few_corners
  }
}

// The corners may be listed either way round.
pub fn Outline.of(listing: Listing) -> Outline {
  outline = Outline.joining(clockwise_from_left(turning_corners(listing.corners)), hole_line: none)
  outline.fail_if_touching()
  if listing.hole_line is some(line) { outline.as_hole(line) } else { outline }
}

// The hole that has the same shape as this part.
pub fn Outline.as_hole(self, line: Int) -> Outline {
  require not @is_hole()

  Outline.joining(List.filled_by(@size(), i => @corner(-i)), hole_line: line)
}

fn Outline.joining(take corners: List<Corner>, hole_line: Int?) -> Outline {
  edges = List.filled_by(corners.size, i => {
    Segment { from: corners[i].point, to: corners[(i + 1) % corners.size].point }
  })

  Outline { corners, tree: EdgeTree(edges), hole_line }
}

// Leaves out the points where the outline goes straight on.
fn turning_corners(listed: [Corner]) -> List<Corner> {
  var corners = List<Corner>()
  for i, corner in listed {
    (previous, next) = (listed[(i - 1).floor_mod(listed.size)], listed[(i + 1) % listed.size])
    (before, after) = (corner.point.minus(previous.point), next.point.minus(corner.point))
    if before.cross(after) != 0 {
      corners.push(corner)
    } else if before.dot(after) < 0 {
      fail BadOutline.touches_itself((previous.line, corner.line), (corner.line, next.line))
    }
  }

  corners
}

fn clockwise_from_left(corners: [Corner]) -> List<Corner> {
  count = corners.size
  first = corners.find_min_by(corner => (corner.point.x, corner.point.y))
    else panic("a closed outline turns somewhere")

  // The leftmost corner is an outside corner, so it turns the way that the whole outline does.
  here = corners[first].point
  before = here.minus(corners[(first - 1).floor_mod(count)].point)
  after = corners[(first + 1) % count].point.minus(here)
  stride = if before.cross(after) < 0 { 1 } else { -1 }
  List.filled_by(count, i => corners[(first + stride * i).floor_mod(count)])
}

fn Outline.fail_if_touching(self) {
  for i, edge in @tree.edges {
    for j in @tree.near(edge.bounds(), 0) {
      // Neighbors share a corner, and nothing more, since the outline turns there.
      if i + 1 < j < i + @size() - 1 and edge.touches(@edge(j)) {
        fail BadOutline.touches_itself(@edge_lines(i), @edge_lines(j))
      }
    }
  }
}

pub fn Outline.is_hole(self) -> Bool { @hole_line is not none }

pub fn Outline.size(self) -> Int { @corners.size }

// These count round and round, so corner -1 is the last.
pub fn Outline.corner(self, i: Int) -> Corner { @corners[i.floor_mod(@size())] }
pub fn Outline.edge(self, i: Int) -> Segment { @tree.edges[i.floor_mod(@size())] }

// Whether a place is on the metal's side of this outline.
pub fn Outline.has_metal_at(self, place: Vector) -> Bool {
  is_inside = @goes_around(place, edge => edge.delta().vector().cross(place - edge.from.vector()))
  is_inside != @is_hole()
}

// Whether a point of the grid is inside this outline. It's exact, however close that is to an edge.
pub fn Outline.encloses(self, point: Point) -> Bool {
  @goes_around(point.vector(), edge => F64(edge.delta().cross(point.minus(edge.from))))
}

// Whether the edges cross the ray that runs left from the place an odd number of times. `side` is
// positive if the place is to the left of a segment, and negative if it's to the right.
fn Outline.goes_around(self, place: Vector, side: fn(Segment) -> F64) -> Bool {
  crossings = @tree.sum_of_runs(place, run => {
    // These edges are joined up and can't go around the place, so one segment can stand for them.
    shortcut = Segment { from: run[0].from, to: run[run.size - 1].to }
    if crosses_ray(shortcut, place, side(shortcut)) { 1 } else { 0 }
  })

  crossings % 2 == 1
}

fn crosses_ray(segment: Segment, place: Vector, side: F64) -> Bool {
  (from, to) = (segment.from.vector(), segment.to.vector())
  (from.y <= place.y < to.y and side < 0) or (to.y <= place.y < from.y and side > 0)
}

// Whether reading down the file, and on from the outline's end to its top, goes the way that the
// corners do. If so, the line number falls just once on the way around any three corners.
pub fn Outline.is_listed_forward(self) -> Bool {
  (a, b, c) = (@corner(0).line, @corner(1).line, @corner(2).line)
  a < b < c or b < c < a or c < a < b
}

pub fn Outline.is_outside_corner(self, i: Int) -> Bool {
  @edge(i - 1).delta().cross(@edge(i).delta()) < 0
}

// The angle that the outline turns by, in radians. It's positive at an inside corner.
pub fn Outline.turn(self, i: Int) -> F64 { @edge(i - 1).delta().radians_to(@edge(i).delta()) }

// The lines in the file of an edge's two ends, the earlier first.
pub fn Outline.edge_lines(self, i: Int) -> (Int, Int) {
  (from, to) = (@corner(i).line, @corner(i + 1).line)
  (min(from, to), max(from, to))
}
