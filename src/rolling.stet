// Works out the path by rolling the cutter around the outline, with the metal on its right. It runs
// along each edge and swings around each outside corner, until it bumps into a later part of the
// outline and carries on from there. That one rule trims inside corners, and passes over whatever
// is too small to enter. Nothing here is trusted: the path is checked afterward.
part room

import vectors { vec2 }
import ./grid { Bounds, Point, Radius, Vector, tolerance }
import ./measure { distance_to_bounds, distance_to_edge, distance_to_edges }
import ./outline { Outline }
import ./path { Departure, Path }

// The cutter is rolled this many steps undersize, and its path is then moved back out. So a slot of
// exactly its width has room to spare, and no decision hangs on how a float was rounded. It's an
// unlikely number so that no drawing will have a slot of exactly the undersize width.
const undersize = 0.8731

// How far, in steps, rounding may put a bump beyond either end of a piece.
const slack = 0.001

// A shorter arc is written as a line, since rounding could swap its ends and make a whole circle.
const shortest_arc = 20

// A place where the cutter touches the outline twice, and misses what lies between.
pub data Wedge {
  center: Vector,
  touches: (Vector, Vector),
  // Where it touches a corner, these are the edge before the first and the edge after the second.
  first_edge: Int,
  last_edge: Int,
  pieces: (Int, Int),  // The two that it touches, numbered as for a Place.
}

pub data Lap { path: Path, wedges: List<Wedge> }

// The pieces of the outline are numbered in order: corner i is 2i, and edge i is 2i + 1. The
// numbers go on rising as a lap comes round again, so the piece that it begins on is also its last.
// `along` is how far the cutter's center has gone along the piece.
data Place { piece: Int, along: F64 }

// The point of the outline that the cutter touches, and the unit vector from there to its center.
data Contact { point: Vector, normal: Vector }

data Bump { along: F64, piece: Int }

data Roller { outline: read Outline, radius: F64 }

// There's no lap in a hole where the cutter fits nowhere.
pub fn roll(outline: Outline, radius: Radius) -> Lap? {
  roller = Roller { outline, radius: radius - undersize }
  start = try roller.start()

  // A hole's lap has no move that ends at `start`, which is just where some room was found.
  var place = start, wedges = List<Wedge>(), departures = List<Departure>()
  if not outline.is_hole() { departures.push(roller.departure(start, start)) }
  while place.piece < start.piece + 2 * outline.size() {
    (leaving, arriving) = roller.advance(place, start)
    departures.push(roller.departure(leaving, arriving))
    if arriving.piece > leaving.piece + 1 { wedges.push(roller.wedge(leaving, arriving)) }
    place = arriving
  }

  kept: List<Departure> = if not outline.is_hole() {
    tidied(departures)
  } else if resting_place(wedges, outline, radius) is some(from) {
    [Departure { from, center: none }]
  } else {
    from_leftmost(tidied(departures))
  }

  Lap { path: Path.through(kept), wedges }
}

fn Roller.start(self) -> Place? {
  if @outline.is_hole() { return @find_room(0, 2 * @outline.size()) }

  Place { piece: 0, along: @along_corner(0, vec2(-1.0, 0.0)) }
}

// Returns where the cutter leaves this piece, and the same spot as a place on its next one.
fn Roller.advance(self, place: Place, start: Place) -> (Place, Place) {
  piece = place.piece
  if @first_bump(place, start) is some(bump) {
    leaving = Place { piece, along: bump.along }
    return (leaving, @place_on(bump.piece, @center(leaving)))
  }

  if is_edge(piece) and not @outline.is_outside_corner(piece / 2 + 1) {
    panic("the cutter bumps into something before it reaches an inside corner")
  }

  (Place { piece, along: @length(piece) }, Place { piece: piece + 1, along: 0 })
}

fn is_edge(piece: Int) -> Bool { piece % 2 == 1 }

fn Roller.first_bump(self, place: Place, start: Place) -> Bump? {
  (end, last_piece) = (@length(place.piece), start.piece + 2 * @outline.size())
  var first: Bump? = none
  for edge in @edges_in_reach(place, end) {
    for number in [2 * edge + 1, 2 * edge + 2] {
      piece = if number > start.piece { number } else { number + 2 * @outline.size() }

      // What's behind can't be in the way, and the very next piece is joined smoothly.
      if piece <= place.piece + 1 { continue }
      along = @bump_along(place.piece, piece) else continue

      // Of the piece that the lap began on, what lies past `start` is behind too.
      if piece == last_piece
          and @place_on(piece, @center(Place { ..place, along })).along > start.along + slack {
        continue
      }

      // Of two pieces that it meets at once, it goes on along the later.
      is_first = first.map(other => (along, -piece) < (other.along, -other.piece)) else true
      if is_first and place.along - slack <= along <= end + slack { first = Bump { along, piece } }
    }
  }

  first
}

fn Roller.edges_in_reach(self, place: Place, end: F64) -> List<Size> {
  from = Bounds.of(Point.nearest(@center(place)))
  to = Bounds.of(Point.nearest(@center(Place { ..place, along: end })))
  bulge = if is_edge(place.piece) { 0.0 } else { 1 - ((end - place.along) / @radius / 2).cos() }
  reach = (@radius * (1 + bulge)).to_int() else panic("the radius is finite")
  @outline.tree.near(from.joined(to), reach + 2)  // The 2 covers the rounding.
}

// Where the cutter would run into `other` if `piece` went on without end.
fn Roller.bump_along(self, piece: Int, other: Int) -> F64? {
  (i, j) = (piece / 2, other / 2)
  if not is_edge(other) {
    if not @outline.is_outside_corner(j) { return none }
    return if is_edge(piece) { @edge_meets_corner(i, j) } else { @corner_meets_corner(i, j) }
  }

  along = try if is_edge(piece) { @edge_meets_edge(i, j) } else { @corner_meets_edge(i, j) }
  touched = @place_on(other, @center(Place { piece, along }))
  if -slack <= touched.along <= @length(other) + slack { along } else { none }
}

// In these four, the cutter follows i and meets j. The sign of each height and each turn comes from
// an exact product, so edges that are almost parallel can't confuse them.

fn Roller.edge_meets_edge(self, i: Int, j: Int) -> F64? {
  turn = @outline.edge(i).delta().cross(@outline.edge(j).delta())
  if turn <= 0 { return none }

  sine = F64(turn) / (@edge_length(i) * @edge_length(j))
  one_less_cosine = (@direction(i) - @direction(j)).length_squared() / 2
  (@height(i, j) - @radius * one_less_cosine) / sine
}

fn Roller.edge_meets_corner(self, i: Int, j: Int) -> F64? {
  height = @height(j, i)
  if not (0 < height < 2 * @radius) { return none }

  (@point(j) - @point(i)).dot(@direction(i)) - (height * (2 * @radius - height)).sqrt()
}

fn Roller.corner_meets_edge(self, i: Int, j: Int) -> F64? {
  height = @height(i, j)
  if not (0 < height < 2 * @radius) { return none }

  angle = 2 * (height / (2 * @radius)).sqrt().asin()
  @along_corner(i, turned(@direction(j).perpendicular(), -angle))
}

fn Roller.corner_meets_corner(self, i: Int, j: Int) -> F64? {
  toward = @point(j) - @point(i)
  if not (0 < toward.length() < 2 * @radius) { return none }

  @along_corner(i, turned(toward, (toward.length() / (2 * @radius)).acos()))
}

// Turns counterclockwise.
fn turned(vector: Vector, angle: F64) -> Vector { vector.rotate(vec2(angle.cos(), angle.sin())) }

fn Roller.point(self, corner: Int) -> Vector { @outline.corner(corner).point.vector() }
fn Roller.edge_length(self, edge: Int) -> F64 { @outline.edge(edge).delta().vector().length() }

// The unit vector along an edge.
fn Roller.direction(self, edge: Int) -> Vector {
  @outline.edge(edge).delta().vector() / @edge_length(edge)
}

// How far a corner is from an edge's line, on the cutter's side.
fn Roller.height(self, corner: Int, edge: Int) -> F64 {
  line = @outline.edge(edge)
  F64(line.delta().cross(@outline.corner(corner).point.minus(line.from))) / @edge_length(edge)
}

fn Roller.length(self, piece: Int) -> F64 {
  if is_edge(piece) { @edge_length(piece / 2) } else { -@outline.turn(piece / 2) * @radius }
}

// How far the cutter has swung around a corner when its center lies in this direction. The angle is
// taken from the middle of the swing, which keeps both ends far from where it wraps around.
fn Roller.along_corner(self, corner: Int, direction: Vector) -> F64 {
  half = -@outline.turn(corner) / 2
  middle = turned(@direction(corner - 1).perpendicular(), -half)
  (half + direction.cross(middle).atan2(direction.dot(middle))) * @radius
}

fn Roller.place_on(self, piece: Int, center: Vector) -> Place {
  (i, offset) = (piece / 2, center - @point(piece / 2))
  along = if is_edge(piece) { offset.dot(@direction(i)) } else { @along_corner(i, offset) }
  Place { piece, along }
}

fn Roller.contact(self, place: Place) -> Contact {
  i = place.piece / 2
  if is_edge(place.piece) {
    Contact {
      point: @point(i) + @direction(i) * place.along,
      normal: @direction(i).perpendicular(),
    }
  } else {
    normal = turned(@direction(i - 1).perpendicular(), -place.along / @radius)
    Contact { point: @point(i), normal }
  }
}

fn Roller.center(self, place: Place) -> Vector {
  contact = @contact(place)
  contact.point + contact.normal * @radius
}

// Moves the center back out from both pieces, by `undersize`. In a corner that's sharper than a
// right angle it stops short of that, since the move would grow without bound. The slack makes a
// center that's midway between two points of the grid always round away from the part.
fn Roller.full_size_center(self, leaving: Place, arriving: Place) -> Vector {
  (before, after) = (@contact(leaving).normal, @contact(arriving).normal)
  @center(leaving) + (before + after) * ((undersize + slack) / max(1 + before.dot(after), 1.0))
}

fn Roller.departure(self, leaving: Place, arriving: Place) -> Departure {
  Departure {
    from: Point.nearest(@full_size_center(leaving, arriving)),
    center: if is_edge(arriving.piece) { none } else { @outline.corner(arriving.piece / 2).point },
  }
}

fn Roller.wedge(self, leaving: Place, arriving: Place) -> Wedge {
  Wedge {
    center: @full_size_center(leaving, arriving),
    touches: (@contact(leaving).point, @contact(arriving).point),
    first_edge: (leaving.piece - 1).floor_div(2),
    last_edge: arriving.piece / 2,
    pieces: (leaving.piece, arriving.piece),
  }
}

// Drops the moves that go nowhere, and straightens the shortest arcs.
fn tidied(departures: [Departure]) -> List<Departure> {
  var kept = List<Departure>()
  for i, departure in departures {
    span = departures[(i + 1) % departures.size].from.minus(departure.from).vector().length()
    if span >= shortest_arc {
      kept.push(departure)
    } else if span > 0 {
      kept.push(Departure { ..departure, center: none })
    }
  }

  // Rounding may have put all of a tiny lap on one point.
  if kept.is_empty() { kept.push(Departure { ..departures[0], center: none }) }
  kept
}

// Begins the same lap at its leftmost departure, and the lowest of those.
fn from_leftmost(departures: [Departure]) -> List<Departure> {
  first = departures.find_min_by(departure => (departure.from.x, departure.from.y))
    else panic("a lap has a move")
  departures[first..] + departures[..first]
}
