import random
import ./draw

fn sides_of(corners: Str) -> Sides { Sides.of(draw.outline(corners)) }

fn turns(corners: Str) -> List<Int> {
  sides = sides_of(corners)
  List.filled_by(sides.list.size, i => sides.turn(i).round().to_int_clamped(-999, 999))
}

test turns {
  "0 0, 0 9, 9 9, 9 0"                               => [-90, -90, -90, -90]
  "0 0, 0 9, 4 9.0002, 4.0001 9.0001, 9 9, 9 0"      => [-90, -90, -90, -90]
  "0 0, 0 9, 4 9.0003, 9 9, 9 0"                     => [-90, -90, 0, -90, -90]
  "0 0, 0 9, 4 9, 4 2, 4.0001 2, 4.0001 9, 9 9, 9 0" => [-90, -90, -90, 180, -90, -90, -90]
  "0 0, 0 9, 4 9, 2 8.9999, 4.1 8.9999, 9 9, 9 0"    => [-90, -90, -180, 180, -90, -90]
}

test "a corner that's drawn twice is one corner" {
  // The bend in the top is as much as a side may have, so the extra point doesn't fit on it.
  expect turns("0 0, 0 9, 4 9.0002, 9 9, 9.0003 8.9999, 9 0") == [-90, -90, -90, -90]
}

test "an outline that's no bigger than a huddle of points still has a side" {
  expect turns("0 0, 0 0.0002, 0.0002 0") == [-360]
}

test "sides and edges are counted round and round" {
  sides = sides_of("0 0, 0 9, 4 9.0001, 9 9, 9 0")
  expect List.filled_by(7, i => sides.find(i - 1)) == [-1, 0, 1, 1, 2, 3, 4]
  expect sides.at(-1).first_edge == -1 and sides.at(4).first_edge == 5
  expect sides.at(4).heading == sides.at(0).heading - 360
}

test "points that are added along the edges, at any angle, add no sides" (seed: u32) {
  var rng = random.new(seed)
  plain = draw.tangle(edit rng, 1, 0)
  corners = draw.corners_of(plain)

  // A sliver may touch itself.
  redrawn = draw.outline(draw.redrawn(corners, edit rng)) catch _ { return }

  // The first corner always begins a side. If it's one that was added, it cuts a side in two, and
  // the smaller piece may be too short to have a heading.
  var sides = Sides.of(redrawn).list
  expect plain.size() <= sides.size <= plain.size() + 1
  if sides.size > plain.size() {
    is_first_shorter = sides[0].segment.delta().vector().length()
      < sides[sides.size - 1].segment.delta().vector().length()
    sides.remove(if is_first_shorter { 0 } else { sides.size - 1 })
  }

  found = List.filled_by(sides.size, i => {
    sides[i].heading
      - if i == 0 { sides[sides.size - 1].heading + 360 } else { sides[i - 1].heading }
  })

  expected = List.filled_by(plain.size(), i => plain.turn(i).to_degrees()).sorted_by(turn => turn)
  for i, turn in found.sorted_by(turn => turn) { expect turn.is_near(expected[i], 0.1) }
}
