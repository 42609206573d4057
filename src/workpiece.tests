import random
import server/scenarios
import ./draw
import ./main { run_on, with_tool }

fn complaint(lines: Str) -> Text {
  _ = draw.part(lines) catch e { return e.message() }
  "accepted"
}

test "holes come in the file's order and run counterclockwise, and the outside is last" {
  found = draw.part("{draw.blank}, hole # clockwise, 40 1, 40 9, 49 1, ,  hole#, 1 1, 9 1, 1 9")
  expect found.outlines.map(
    outline => (outline.hole_line, outline.corners.map(corner => corner.line))
  ) == [(5, [6, 8, 7]), (10, [11, 12, 13]), (none, [1, 2, 3, 4])]
}

test "with no corners before the first hole, there's no outside" {
  expect draw.part("# a sheet, hole, 1 1, 9 1, 1 9").outlines.map(outline => outline.hole_line)
    == [2]
}

test "only the word hole begins a hole" {
  word = each("Hole", "holes", "hole 1", "1 hole", "hole 1 1")
  expect complaint("{draw.blank}, {word}, 1 1, 9 1, 1 9") == "line 5: expected two numbers, x and y"
}

test "each outline needs three different corners" {
  too_few = "the hole at line 5 needs at least three different corners"
  for corners in ["", "hole, 1 1, 9 1, 1 9", "1 1, 2 2, 2 2, 1 1", "1 1, 2 2, 1 1, 2 2"] {
    expect complaint("{draw.blank}, hole, {corners}") == too_few
  }

  expect complaint("0 0, 9 9, hole") == "an outline needs at least three different corners"
}

test "edges mustn't touch, in one outline or two" {
  expect complaint("hole, 0 0, 9 9, 9 0, 0 9")
    == "the edge between lines 4 and 5 touches the edge between lines 2 and 3"
  expect complaint("{draw.blank}, hole, 50 10, 60 20, 50 30")
    == "the edge between lines 3 and 4 touches the edge between lines 6 and 7"
  expect complaint("hole, 0 0, 9 0, 0 9, hole, 4 4, 9 9, 9 20")
    == "the edge between lines 3 and 4 touches the edge between lines 6 and 7"
}

test "a hole that touches the outside is bad input" with scenarios {
  with_tool(() => {
    result = run_on("path - --radius 3", "{draw.blank}, hole, 50 10, 60 20, 50 30")
    expect result.exit_code == 2 and result.stdout == ""
    expect result.stderr
      == "cutter: the edge between lines 3 and 4 touches the edge between lines 6 and 7\n"
  })
}

test "a hole has to be in the metal" {
  expect complaint("{draw.blank}, hole, 70 1, 79 1, 70 9")
    == "the hole at line 5 is not inside the part"
  expect complaint("{draw.blank}, hole, -9 -9, 200 -9, -9 200")
    == "the hole at line 5 is not inside the part"
  expect complaint("hole, 2 2, 3 2, 2 3, hole, 0 0, 9 0, 0 9")
    == "the hole at line 1 is inside the hole at line 5"
}

test "faults in a file are reported by their kind first, wherever they are" {
  nested = "{draw.blank}, hole, 1 1, 9 1, 1 9, hole, 2 2, 3 2, 2 3"
  astray = "{nested}, hole, 70 1, 79 1, 70 9"
  doubled_back = "{astray}, hole, 20 20, 29 20, 25 20, 25 29"
  expect complaint(nested) == "the hole at line 9 is inside the hole at line 5"
  expect complaint(astray) == "the hole at line 13 is not inside the part"
  expect complaint(doubled_back).contains("touches")
  expect complaint("{doubled_back}, hole")
    == "the hole at line 22 needs at least three different corners"
}

test "metal has no least thickness, even where a float couldn't tell which side is which" {
  // The sliver's first corner is under a hundred-millionth of a step inside the long edge.
  half = "-10000 -10000, 9999 9998.9999, 10000 -10000"
  sliver = "hole, 9998.9999 9998.9998, 9999 0, 9999.1 0"
  expect complaint("{half}, {sliver}") == "accepted"
  expect complaint("hole, {half}, {sliver}") == "the hole at line 5 is inside the hole at line 1"
}

// This knows only how rectangles lie.
test "any rectangles are accepted just if they're apart, inside the plate" (seed: u32) {
  var rng = random.new(seed), boxes = List<(Int, Int, Int, Int)>(), drawing = Text(draw.blank)
  for _ in 0..rng.between(1, 12) {
    (x, y, most) = (rng.between(0, 62), rng.between(1, 30), if rng.chance(0.2) { 20 } else { 3 })
    (right, top) = (x + rng.between(1, most), y + rng.between(1, most))
    boxes.push((x, y, right, top))
    drawing.add(", hole, {x} {y}, {right} {y}, {right} {top}, {x} {top}")
  }

  var is_valid = true
  for i, a in boxes {
    if not (a.0 > 0 and a.2 < 60 and a.3 < 40) { is_valid = false }
    if boxes[..i].any(b => a.0 <= b.2 and b.0 <= a.2 and a.1 <= b.3 and b.1 <= a.3) {
      is_valid = false
    }
  }

  expect (complaint(drawing) == "accepted") == is_valid
}
