import random
import ./model
import ./rolling

// The entry for a file's only outline, with a cutter whose radius is 3 mm.
fn entry_in(file: Str, lead_in_mm: F64) -> Text {
  outline = model.outline_of(file.replace(", ", "\n"))
  lap = rolling.roll(outline, 30_000) else panic("the cutter fits")
  find(lap.path.moves[0].from, outline, 30_000, lead_in_mm * 10_000).fields()
}

test entry_in {
  "0 0, 0 40, 60 40, 60 0", 0                      => "-3 0"
  "0 0, 0 40, 60 40, 60 0", 5                      => "-8 0"
  "0 0, 0 40, 60 40, 60 0", 0.00004                => "-3 0"
  "0 0, 0 40, 60 40, 60 0", 0.00006                => "-3.0001 0"
  "-10000 0, 0 40, 60 0", 100                      => "-10103 0"
  "hole, 10 10, 30 10, 30 30, 10 30", 2            => "14.4142 14.4142"
  "hole, 10 10, 30 10, 30 30, 10 30", 100          => "20 20"  // never past the middle
  "hole, 10 10, 30.0001 10, 30 30, 10 30", 100     => "20.0001 20"  // which is rounded
  "hole, 0 0, 30 0, 30 10, 29 19, 20 20, 0 20", 99 => "15 10"  // and isn't the corners' average
  "hole, 10 10, 30 10, 30 16, 10 16", 1.5          => "14.5 13"  // along a slot that just fits
  "hole, 0 0, 6 0, 6 6, 0 6", 5                    => "3 3"
}

test "a lead that would come too close to the part goes halfway to where it would" {
  // The lap starts at (3, 3), and the cutter meets the corner (10, 10) at (7.8787, 7.8787).
  ell = "hole, 0 0, 40 0, 40 10, 10 10, 10 40, 0 40"
  expect entry_in(ell, 6.8) == "7.8083 7.8083"
  expect entry_in(ell, each(7.0, 15.0, 100.0)) == "5.4396 5.4396"
}

test "even if its entry would be in the waste, beyond a tongue of metal" {
  tongue = "hole, 0 0, 60 0, 60 40, 12 40, 12 7, 10 7, 10 40, 0 40"
  expect entry_in(tongue, 100) == "5.1475 4.3521"
}

test "there's no lead if the way to the middle goes straight into a wall" {
  expect entry_in("hole, 0 0, 40 0, 40 40, 34 40, 34 6, 0 6", each(0.01, 5.0, 100.0)) == "3 3"
}

test "an entry is where the model puts it, unless the part is in the way" (seed: u32) {
  var rng = random.new(seed)
  for _ in 0..10 {
    part = model.tangle(edit rng, 3, if rng.chance(0.5) { 0 } else { 7 * rng.float() })
    outline = if rng.chance(0.8) { part.as_hole(0) } else { part }
    (radius, lead) = (F64(rng.between(100, 30_000)), 1_000_000 * rng.float().powi(3))
    start = (rolling.roll(outline, radius) else continue).path.moves[0].from
    (found, wanted) =
      (find(start, outline, radius, lead).vector(), model.entry(start.vector(), outline, lead))
    part_of = model.alone(outline)

    // This is about the harm, and knows nothing of where an entry should be.
    expect model.approach_to_part(part_of, found, start.vector()) >= radius - 10

    if model.approach_to_part(part_of, wanted, start.vector()) > radius - 6 {
      expect (found - wanted).length() < 0.71
    } else if found != start.vector() and (found - wanted).length() >= 0.71 {
      way = wanted - start.vector()
      expect (found - start.vector()).cross(way).abs() < 0.71 * way.length()
      expect 0 < (found - start.vector()).dot(way) < way.length_squared() / 2 + way.length()
      expect model.distance_to(outline, found) > radius + 9.99
    }
  }
}
