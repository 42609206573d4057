// These tests call the real C code, in its sandbox.

fn old_path(corners: [(F64, F64)], radius: F64) -> List<(F64, F64)> {
  path(corners.map(((x, y)) => vec2(x, y)), radius)
    .map(point => (point.x.round_to(4), point.y.round_to(4)))
}

test "the old path around a square is a larger square" {
  expect old_path([(0, 0), (0, 10), (10, 10), (10, 0)], 2)
    == [(-2, -2), (-2, 12), (12, 12), (12, -2)]
}

test "the old path is cut short at an inside corner" {
  ell = old_path([(0, 0), (0, 20), (10, 20), (10, 10), (20, 10), (20, 0)], 2)
  expect ell[3] == (12, 12)
}

test "the old path has a long spike at a sharp corner" {
  // The tip's half angle has a sine of 9/41, so the spike is 41/9 radii long.
  expect old_path([(0, -9), (0, 9), (40, 0)], 9)[2] == (81, 0)
}

test "the old path just shifts a point in the middle of a straight edge" {
  expect old_path([(0, 0), (0, 5), (0, 10), (10, 0)], 2)[1] == (-2, 5)
}
