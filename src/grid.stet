// Points on a grid whose step is 0.0001 mm. Outlines and finished paths lie on it, so they can be
// compared, checked and printed exactly. Every length in the program, even a float, counts steps.
import vectors { Vec2, vec2 }

pub const steps_per_mm = 10_000

// How much closer than its radius the cutter may come to the part: 0.001 mm.
pub const tolerance = 10

// How many steps a width or a height may be off once its corners have been rounded to the grid.
pub const width_rounding = 3

// The range keeps a product of four lengths within an i128.
pub type Coordinate = Int where -200_000_000 <= it <= 200_000_000

// From 0.01 mm, which is ten times the tolerance, to 1,000 mm. It needn't be a whole number of
// steps, since a cutter that was rounded up wouldn't fit a slot of its own width.
pub type Radius = F64 where 100 <= it <= 10_000_000
pub type WholeRadius = Int where 100 <= it <= 10_000_000

pub type Vector = Vec2<F64>

pub data Point { x: Coordinate, y: Coordinate }
pub data Segment { from: Point, to: Point }

// The difference between two points.
pub data Delta { x: Span, y: Span }
pub type Span = Int where -400_000_000 <= it <= 400_000_000

// Formats a length in millimeters, to the nearest step.
pub fn mm(steps: F64) -> Text {
  // Adding zero turns -0 into 0.
  (steps.round() / steps_per_mm + 0.0).without_exponent()
}

// The radius for the exact check of a path. It's rounded up, which is the safe way for the part.
pub fn whole_steps(radius: Radius) -> WholeRadius {
  claim F64(result) >= radius

  radius.ceil().to_int() else panic("the radius is finite")
}

// The first line of each report, which states the tolerance.
pub fn first_line(radius: Radius) -> Text {
  in_mm = (radius / steps_per_mm).round_to(10).without_exponent()
  "# radius {in_mm} mm, tolerance {mm(F64(tolerance))} mm"
}

// Returns the nearest point on the grid.
pub fn Point.nearest(place: Vector) -> Point {
  x = place.x.round().to_int() else panic("a place on the table has a finite x")
  y = place.y.round().to_int() else panic("a place on the table has a finite y")
  Point { x, y }
}

pub fn Point.vector(self) -> Vector { vec2(F64(@x), F64(@y)) }
pub fn Point.minus(self, other: Point) -> Delta { Delta { x: @x - other.x, y: @y - other.y } }

// As in a file: "12.5 -3".
pub fn Point.fields(self) -> Text { "{mm(F64(@x))} {mm(F64(@y))}" }

// As in a sentence: "(12.5, -3)".
pub fn Point.label(self) -> Text { "({mm(F64(@x))}, {mm(F64(@y))})" }

pub fn Delta.vector(self) -> Vector { vec2(F64(@x), F64(@y)) }
pub fn Delta.dot(self, other: Delta) -> Int { @x * other.x + @y * other.y }

// Positive if `other` points to the left of this one, and negative if it points to the right.
pub fn Delta.cross(self, other: Delta) -> Int { @x * other.y - @y * other.x }

// The angle from this direction to the other, counterclockwise. Its sign is exact.
pub fn Delta.radians_to(self, other: Delta) -> F64 { F64(@cross(other)).atan2(F64(@dot(other))) }

// Turned a quarter turn counterclockwise.
pub fn Delta.left(self) -> Delta { Delta { x: -@y, y: @x } }

pub fn Segment.delta(self) -> Delta { @to.minus(@from) }

// 1 if the point is to the left of this segment's line, -1 if it's to the right, and 0 if on it.
fn Segment.side_of(self, point: Point) -> Int { @delta().cross(point.minus(@from)).sign() }

// Whether two segments have any point in common.
pub fn Segment.touches(self, other: Segment) -> Bool {
  @side_of(other.from) * @side_of(other.to) <= 0
    and other.side_of(@from) * other.side_of(@to) <= 0
    and not @bounds().is_beyond(other.bounds(), 0)
}

// A rectangle whose sides are parallel to the axes.
pub data Bounds { low: Point, high: Point }

pub fn Segment.bounds(self) -> Bounds { Bounds.of(@from).joined(Bounds.of(@to)) }

pub fn Bounds.of(point: Point) -> Bounds { Bounds { low: point, high: point } }

pub fn Bounds.joined(self, other: Bounds) -> Bounds {
  Bounds {
    low: Point { x: min(@low.x, other.low.x), y: min(@low.y, other.low.y) },
    high: Point { x: max(@high.x, other.high.x), y: max(@high.y, other.high.y) },
  }
}

pub spec fn Bounds.holds(self, other: Bounds) -> Bool {
  @low.x <= other.low.x
    and other.high.x <= @high.x
    and @low.y <= other.low.y
    and other.high.y <= @high.y
}

// Whether the two rectangles are more than `reach` apart.
pub fn Bounds.is_beyond(self, other: Bounds, reach: Coordinate) -> Bool {
  x = max(0, max(@low.x - other.high.x, other.low.x - @high.x))
  y = max(0, max(@low.y - other.high.y, other.low.y - @high.y))
  x * x + y * y > reach * reach
}
