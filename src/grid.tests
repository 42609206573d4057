test mm {
  125_000.0     => "12.5"
  -30_000.0     => "-3"
  1.0           => "0.0001"
  -0.4          => "0"
  199_999_999.0 => "19999.9999"
}

test first_line {
  30_000.0 => "# radius 3 mm, tolerance 0.001 mm"
  23_812.5 => "# radius 2.38125 mm, tolerance 0.001 mm"
}

test whole_steps {
  700.0   => 700
  7_937.1 => 7_938
}

type Millimeters = Decimal(4)

test "a printed coordinate reads back exactly" (steps: Coordinate) {
  expect Millimeters.read(mm(F64(steps))) == Millimeters.units(steps)
}

fn segment(x0: Int, y0: Int, x1: Int, y1: Int) -> Segment {
  Segment { from: Point { x: x0, y: y0 }, to: Point { x: x1, y: y1 } }
}

test "segments touch if they cross, meet or overlap" {
  base = segment(0, 0, 10, 0)
  for other in [
    segment(5, -1, 5, 1),
    segment(5, 0, 5, 1),
    segment(10, 0, 20, 0),
    segment(2, 0, 3, 0),
  ] {
    expect base.touches(other) and other.touches(base)
  }

  for other in [
    segment(5, 1, 5, 2),
    segment(11, 0, 20, 0),
    segment(9, 2, 13, -1),
    segment(0, 1, 10, 1),
  ] {
    expect not base.touches(other) and not other.touches(base)
  }
}

test "rectangles are measured from corner to corner" {
  (near, far) = (segment(0, 0, 10, 10).bounds(), segment(13, 20, 30, 14).bounds())
  expect near.is_beyond(far, 4) and not near.is_beyond(far, 5)
}
