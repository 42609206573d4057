import ./clearance
import ./draw
import ./path { Departure }

fn at(x: Int, y: Int) -> Point { Point { x: x * 10_000, y: y * 10_000 } }

// Judges a path around a square whose sides are 20 mm. Each one is 3 mm clear of every edge.
fn passes(departures: [Departure]) -> Bool {
  square = draw.outline("0 0, 0 20, 20 20, 20 0") catch _ { panic("it's a square") }
  path = Path.through(departures)
  if not path.moves.all(move => clearance.is_clear(move, square.tree, 30_000)) {
    panic("the check of clearance would catch this path")
  }

  is_circuit(path, square)
}

fn lines(points: [(Int, Int)]) -> List<Departure> {
  points.map(((x, y)) => Departure { from: at(x, y), center: none })
}

test "a path that goes once clockwise around the part is a circuit" {
  expect passes(lines([(-3, -3), (-3, 23), (23, 23), (23, -3)]))
  expect passes(lines([(-3, 0), (-3, 23), (23, 23), (23, -3), (-3, -3)]))
  expect passes([at(-10, 10), at(30, 10)].map(from => Departure { from, center: at(10, 10) }))
}

test "a path that runs inside the part, one radius from its edges, is no circuit" {
  inside = lines([(3, 3), (3, 17), (17, 17), (17, 3)])
  expect not passes(inside) and not passes(inside.reversed())
}

test "a path that goes backward, twice around, beside the part, or round and back is no circuit" {
  once = lines([(-3, -3), (-3, 23), (23, 23), (23, -3)])
  expect not passes(lines([(-3, -3), (23, -3), (23, 23), (-3, 23)]))
  expect not passes(once + once)
  expect not passes(lines([(-9, -3), (-9, 23), (-3, 23), (-3, -3)]))
  expect not passes(once + lines([(23, 23), (-3, 23)]))
}

test "a hole's lap has to be inside that hole" {
  hole = draw.hole("0 0, 0 20, 20 20, 20 0")
  expect is_circuit(Path.through(lines([(3, 3), (17, 3), (17, 17), (3, 17)])), hole)
  expect is_circuit(Path.through(lines([(10, 10)])), hole)
  expect not is_circuit(Path.through(lines([(-3, -3), (23, -3), (23, 23), (-3, 23)])), hole)
  expect not is_circuit(Path.through(lines([(23, 10)])), hole)
}
