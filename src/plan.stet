// Decides whether a part can be cut, and if so gives the path.
import ./circuit { laps, starts_outside }
import ./clearance { arc_stays_apart, stays_apart }
import ./grid { Radius, Segment, whole_steps }
import ./leftover { Leftover }
import ./outline { Corner, Outline, edge_after }
import ./path { Path, is_chain }
import ./rolling

// Other modules can't make a Plan or change one, so each has come through the checks in `around`.
pub type Plan {
  radius: Radius,
  pub readonly path: Path,
  pub readonly inside_corners: List<Leftover>,
}
  // A narrow feature is never passed off as an inside corner.
  claim every corner in @inside_corners { corner.kind is :inside_corner }

pub data TooNarrow { features: List<Leftover> }

// Every point of the segment is at least `gap` from every point of the polygon with these corners.
spec fn avoids(segment: Segment, corners: [Corner], gap: Int) -> Bool {
  every i in 0..corners.size { stays_apart(segment, edge_after(corners, i), gap) }
}

pub fn Plan.around(outline: Outline, radius: Radius) -> Plan {
  // No point of a straight move comes within the radius, less 0.0007 mm, of any point of any edge.
  claim if succeeds {
    every move in result.path.moves {
      if move.center is none {
        avoids(Segment { from: move.from, to: move.to }, outline.corners, whole_steps(radius) - 7)
      }
    }
  }

  // No point of an arc comes within the radius, less 0.0009 mm.
  claim if succeeds {
    every move in result.path.moves {
      if move.center is some(center) {
        every i in 0..outline.corners.size {
          arc_stays_apart(
            move.from,
            move.to,
            center,
            edge_after(outline.corners, i),
            whole_steps(radius) - 9,
          )
        }
      }
    }
  }

  // The chords, which `laps` follows, keep clear too, and run without a break along each move.
  claim if succeeds {
    every move in result.path.moves {
      is_chain(move.chords(), move.from, move.to)
        and every chord in move.chords() { avoids(chord, outline.corners, whole_steps(radius) - 7) }
    }
  }

  // The path is on the outside of those edges, and goes once around them.
  claim if succeeds {
    starts_outside(result.path, outline.corners)
      and laps(result.path, outline.corners[0].point) == 1
  }

  lap = rolling.roll(outline, radius) else panic("there's always room outside a part")
  leftovers = leftover.find_all(lap.wedges, outline, radius)
  features = leftovers.filter(each => each.is_too_narrow())
  if not features.is_empty() { fail TooNarrow { features } }

  for move in lap.path.moves {
    if not clearance.is_clear(move, outline.tree, whole_steps(radius)) {
      panic("the path is withheld, since this move is too close to the part: {move.text()}")
    }
  }

  if not circuit.is_circuit(lap.path, outline) {
    panic("the path is withheld, since it doesn't go once around the outside of the part")
  }

  Plan { radius, path: lap.path, inside_corners: leftovers }
}

// A line for each move, below comments that say what the path promises.
pub fn Plan.text(self) -> Text {
  var text = "{grid.heading(@radius)}\n"
  for corner in @inside_corners { text.add("# {corner.message()}\n") }
  for move in @path.moves { text.add("{move.text()}\n") }
  text
}
