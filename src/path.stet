// A closed path for the cutter's center, made of straight moves and clockwise arcs.
import math { tau }
import vectors { vec2 }
import ./grid { Point, Segment }

// How far an arc may bulge from the chords that stand in for it, before their ends are rounded.
const max_bulge = 0.8

// A move with a center is a clockwise arc around it.
pub data Move { from: Point, to: Point, center: Point? }

// Where a move begins, and its center if it's an arc.
pub data Departure { from: Point, center: Point? }

pub type Path { pub readonly moves: List<Move> }
  // Each move begins exactly where the last one ended, and the path ends where it began.
  claim @moves.size > 0 and @moves[0].from == @moves[@moves.size - 1].to
  claim every i in 1..@moves.size { @moves[i].from == @moves[i - 1].to }

pub fn Path.through(departures: [Departure]) -> Path {
  require departures.size > 0

  var moves = List<Move>()
  for i, departure in departures {
    next = if i + 1 < departures.size { departures[i + 1] } else { departures[0] }
    moves.push(Move { from: departure.from, to: next.from, center: departure.center })
  }

  Path { moves }
}

// `led` is the same as `plain`, or has just one more straight move at each end.
pub spec fn adds_only_a_lead(led: [Move], plain: [Move]) -> Bool {
  led == plain
    or (led.size == plain.size + 2
      and led[1..led.size - 1] == plain
      and led[0].center is none
      and led[led.size - 1].center is none)
}

// The same lap, with a line from `entry` to its start and another back, unless it starts there.
pub fn Path.entered_at(take self, entry: Point) -> Path {
  claim adds_only_a_lead(result.moves, (old self).moves) and result.moves[0].from == entry
  claim if entry == (old self).moves[0].from { result.moves == (old self).moves }

  start = @moves[0].from
  if entry == start { return self }

  lead_in = Move { from: entry, to: start, center: none }
  lead_out = Move { from: start, to: entry, center: none }
  Path { moves: [lead_in] + @moves + [lead_out] }
}

pub fn Move.text(self) -> Text {
  ends = "{@from.fields()} {@to.fields()}"
  if @center is some(center) { "arc {ends} {center.fields()}" } else { "line {ends}" }
}

// The segments run without a break from one point to the other.
pub spec fn is_chain(segments: [Segment], from: Point, to: Point) -> Bool {
  segments.size > 0
    and segments[0].from == from
    and segments[segments.size - 1].to == to
    and every i in 1..segments.size { segments[i].from == segments[i - 1].to }
}

// Returns straight pieces that follow the move. Every point of an arc is within 2.25 steps of one.
pub fn Move.chords(self) -> List<Segment> {
  claim is_chain(result, @from, @to)

  center = @center else return [Segment { from: @from, to: @to }]
  arc_chords(@from, @to, center)
}

// This reads an arc as a machine does. If its end is just behind its start, it's almost a whole
// circle, and if rounding has left the two at different radii, it eases from one to the other.
fn arc_chords(from: Point, to: Point, center: Point) -> List<Segment> {
  claim is_chain(result, from, to)

  (start, end) = (from.minus(center), to.minus(center))
  turn = F64(end.cross(start)).atan2(F64(end.dot(start)))
  sweep = if turn > 0 { turn } else { turn + tau }
  (start_radius, end_radius) = (start.vector().length(), end.vector().length())
  start_angle = F64(start.y).atan2(F64(start.x))

  // A chord across the angle a bulges by less than radius * a^2 / 8.
  per_radian = (max(start_radius, end_radius) / (8 * max_bulge)).sqrt()
  count = (sweep * per_radian).ceil().to_int() else panic("an arc has a finite length")

  var chords = List<Segment>(), last = from
  for i in 1..count {
    share = F64(i) / F64(count)
    angle = start_angle - sweep * share
    radius = start_radius + (end_radius - start_radius) * share
    next = Point.nearest(center.vector() + vec2(angle.cos(), angle.sin()) * radius)
    chords.push(Segment { from: last, to: next })
    last = next
  }

  chords.push(Segment { from: last, to })
  chords
}
