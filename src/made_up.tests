import ./draw

test "every made-up outline is a valid one" (shape: Shape, seed: Int) {
  expect draw.outline_in(outline_text(shape, seed)) succeeds
}

test "a seed always gives the same outline, and another seed gives another" {
  shape = each(Shape.all)
  expect outline_text(shape, 1) == outline_text(shape, 1)
  expect outline_text(shape, 1).lines()[1..] != outline_text(shape, 2).lines()[1..]
}
