test kind_of {
  [90.0]                             => :inside_corner
  [149.0]                            => :inside_corner
  [151.0]                            => :slot  // a V that's almost parallel
  [45.0, 45.0]                       => :inside_corner  // a chamfer
  [90.0, -90.0]                      => :inside_corner  // a low step
  [-90.0, 45.0]                      => :inside_corner  // a low step down to a slope, which has just one lip
  [45.0, -90.0]                      => :inside_corner
  [-5.0, -5.0, 90.0, -5.0, -5.0]     => :inside_corner  // the crease between two lobes
  [-90.0, 90.0, 90.0, -90.0]         => :slot
  [90.0, 90.0, -90.0]                => :slot  // at the foot of a tall wall
  [88.0, 88.0]                       => :slot  // with sloping walls
  [-45.0, 90.0, -45.0]               => :notch
  [-10.0, -10.0, 40.0, -10.0, -10.0] => :notch  // with rounded lips
  [-60.0, 60.0, 60.0, -60.0]         => :notch  // with a flat floor
}

type Turn = Int where -170 <= it <= 170

test "a feature is of the same kind from either end" (turns: List<Turn>) {
  degrees = turns.map(turn => F64(turn))
  expect kind_of(degrees) == kind_of(degrees.reversed())
}
