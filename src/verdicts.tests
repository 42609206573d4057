// Helps the tests to ask what's too narrow. The cutter's radius is 3 mm unless another is given.
import random
import vectors { vec2 }
import ./draw
import ./grid { Radius, Vector }
import ./leftover { Leftover }
import ./outline { Outline }
import ./plan { Plan }

pub fn narrow_features(outline: Outline, radius: Radius = 30_000) -> List<Leftover> {
  _ = Plan.around(draw.alone(outline), radius) catch e {
    return e.refusals.map(refusal => {
      :feature(_, feature) = refusal else panic("the cutter fits")
      feature
    })
  }

  []
}

// The kind of each narrow feature, as in "slot notch", or else "accepted".
pub fn verdict(outline: Outline) -> Text {
  kinds = narrow_features(outline).map(feature => feature.kind.name)
  if kinds.is_empty() { "accepted" } else { kinds.join(" ") }
}

// These two are about the plate with this top edge.
pub fn plate_features(top: Str) -> List<Leftover> { narrow_features(draw.outline(draw.plate(top))) }
pub fn plate_verdict(top: Str) -> Text { verdict(draw.outline(draw.plate(top))) }

// The lines of each feature's first and last corners, as the cutter goes.
pub fn lines_of(features: [Leftover]) -> List<(Int, Int)> {
  features.map(feature => (feature.corners.0.line, feature.corners.1.line))
}

// Draws the plate in several other ways, and in a hole, and expects the same verdict each time.
pub fn expect_however_drawn(top: Str, expected: Str, edit rng: random.Rng) {
  expect (top, plate_verdict(top)) == (top, expected)
  corners = draw.corners_in(draw.plate(top))
  for _ in 0..4 {
    drawing = draw.redrawn(corners, edit rng)
    outline = draw.outline(drawing) catch _ { continue }  // A sharp corner may touch itself.
    expect (top, verdict(outline)) == (top, expected)
  }

  expect_in_a_hole(corners[1..corners.size - 1], expected, edit rng)
}

// Makes the plate's top the bottom edge of a large hole, where it has to be judged alike. A quarter
// turn puts it at the left, so that the hole's corners and its lap begin in the middle of it.
fn expect_in_a_hole(top: [Vector], expected: Str, edit rng: random.Rng) {
  corners = top + draw.corners_in("120 20, 120 99, -60 99, -60 20")
  at_left = draw.through(corners.map(corner => vec2(corner.y, -corner.x)))
  for drawing in [at_left, draw.redrawn(corners, edit rng), draw.redrawn(corners, edit rng)] {
    hole = draw.hole(drawing) catch _ { continue }
    expect (drawing, verdict(hole)) == (drawing, expected)
  }
}

// Expects the same verdict on a hole as it's given, and when it's drawn in another way.
pub fn expect_of_hole_however_drawn(drawing: Str, expected: Str, edit rng: random.Rng) {
  plain = draw.hole(drawing)
  expect (drawing, verdict(plain)) == (drawing, expected)

  // A repeated point may touch its edge.
  redrawn = draw.hole(draw.redrawn(draw.corners_of(plain), edit rng)) catch _ { return }
  expect (drawing, verdict(redrawn)) == (drawing, expected)
}
