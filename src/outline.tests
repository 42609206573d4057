import random
import ./draw

fn lines_of(text: Str) -> List<Int> { draw.outline_in(text).corners.map(corner => corner.line) }

fn complaint(text: Str) -> Text {
  _ = draw.outline_in(text) catch e { return e.message() }
  "accepted"
}

test "corners run clockwise from the left, whichever way they were listed" {
  expect lines_of("9 9\n9 0\n0 0\n0 9") == [3, 4, 1, 2]
  expect lines_of("0 9\n0 0\n9 0\n9 9") == [2, 1, 4, 3]
}

test "comments, repeats and points on a straight edge are left out" {
  expect lines_of("# A plate\n0 0\n\n0 5\n0 9 # top\r\n0 9\n\t9  0\n0 0\n") == [2, 5, 7]
}

test "a lone carriage return ends a comment" {
  expect lines_of("0 0\n0 20 # top left\r30 20\n30 0\n") == [1, 2, 3, 4]
}

test "nothing but LF and CR ends a comment" {
  other = each("\u{c}", "\u{85}", "\u{2028}")
  expect lines_of("0 0\n0 20 # top left{other}30 20\n30 0\n") == [1, 2, 3]
}

type Ending = lf | cr | cr_lf
data Line { has_corner: Bool, has_comment: Bool, ending: Ending }
type Lines = List<Line> where it.size < 100  // More would take the corners off the table.

test "every corner is read, and known by its line, however the lines end" (
  lines: Lines,
  is_last_line_ended: Bool,
) {
  var file = "0 0\n1 1\n", drawn: List<(Int, Text)> = [(1, "0 0"), (2, "1 1")]
  for i, line in lines {
    // On a parabola, each point is a corner.
    if line.has_corner {
      corner = "{drawn.size} {drawn.size * drawn.size}"
      file.add(corner)
      drawn.push((i + 3, corner))
    }

    if line.has_comment { file.add("# 5 5") }

    // An empty line's LF would be one ending with the CR before it.
    if line.ending is :lf and file.ends_with("\r") { file.add(" ") }
    file.add(match line.ending {
      :lf => "\n"
      :cr => "\r"
      :cr_lf => "\r\n"
    })
  }

  file.add(if is_last_line_ended { "-1 1\r" } else { "-1 1" })
  drawn.push((lines.size + 3, "-1 1"))
  expect draw.outline_in(file).corners.map(corner => (corner.line, corner.point.fields())).sorted()
    == drawn
}

test "numbers are rounded to the grid" {
  corners = draw.outline_in("-1.23456 0\n1e1 0.00004\n10000 -10000").corners
  expect corners.map(corner => corner.point.fields()) == ["-1.2346 0", "10 0", "10000 -10000"]
}

test "inside and outside corners are told apart" {
  ell = draw.outline_in("0 0\n0 20\n10 20\n10 10\n20 10\n20 0")
  expect List.filled_by(6, i => ell.is_outside_corner(i)) == [true, true, true, false, true, true]
}

test complaint {
  "0 0\n1"        => "line 2: expected two numbers, x and y"
  "0 0 0"         => "line 1: expected two numbers, x and y"
  "0 x"           => "line 1: expected two numbers, x and y"
  "nan 0"         => "line 1: expected two numbers, x and y"
  "0 -10000.001"  => "line 1: a corner must be within 10000 mm of each axis"
  ""              => "an outline needs at least three different corners"
  "0 0\n1 1\n0 0" => "an outline needs at least three different corners"
}

test "an outline that crosses, touches or doubles back on itself is refused" {
  expect complaint("0 0\n9 9\n9 0\n0 9")
    == "the edge between lines 3 and 4 touches the edge between lines 1 and 2"
  expect draw.outline_in("0 0\n0 9\n5 0\n9 9\n9 0") fails BadOutline.touches_itself(_, _)
  expect draw.outline_in("0 0\n0 9\n0 5\n9 0") fails BadOutline.touches_itself((1, 2), (2, 3))
  expect draw.outline_in("0 0\n1 1\n2 2") fails BadOutline.touches_itself(_, _)
}

type Small = Int where 0 <= it <= 3

test "any list of points is refused, or encloses an area clockwise" (points: List<(Small, Small)>) {
  outline = draw.outline_in(points.map(((x, y)) => "{x} {y}").join("\n")) catch _ { return }
  expect outline.tree.edges.sum(edge => edge.from.x * edge.to.y - edge.to.x * edge.from.y) < 0
}

// Whether the point is on the segment, ends included.
fn is_on(point: Point, segment: Segment) -> Bool {
  (back, ahead) = (segment.from.minus(point), segment.to.minus(point))
  back.cross(ahead) == 0 and back.dot(ahead) <= 0
}

// The claims begin at the outline's corners. This ties those to the file.
test "the edges are just the lines that the file draws" (seed: u32) {
  var rng = random.new(seed)
  for _ in 0..100 {
    points =
      List.filled_by(rng.between(3, 8), _ => Point { x: rng.below(4) * 12, y: rng.below(4) * 12 })
    outline = draw.outline_in(points.map(point => point.fields()).join("\n")) catch _ { continue }
    drawn = List.filled_by(points.size, i => {
      Segment { from: points[i], to: points[(i + 1) % points.size] }
    })

    expect outline.corners.all(corner => corner.point == points[corner.line - 1])
    for x in 0..=36 by 2 {
      for y in 0..=36 by 2 {
        expect outline.tree.edges.any(edge => is_on(Point { x, y }, edge))
          == drawn.any(line => is_on(Point { x, y }, line))
      }
    }
  }
}
