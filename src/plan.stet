// Decides whether a part can be cut, and if so gives the path.
import ./clearance { stays_apart }
import ./grid { Radius, Segment }
import ./leftover { Leftover }
import ./outline { Outline }
import ./path { Path }
import ./rolling

pub data Plan { radius: Radius, path: Path, inside_corners: List<Leftover> }

pub data TooNarrow { features: List<Leftover> }

pub fn Plan.around(outline: Outline, radius: Radius) -> Plan {
  // No point of a straight move comes within the radius, less 0.0007 mm, of any point of any edge.
  claim if succeeds {
    every move in result.path.moves {
      every edge in outline.tree.edges {
        if move.center is none {
          stays_apart(Segment { from: move.from, to: move.to }, edge, radius - 7)
        }
      }
    }
  }

  // Nor does any point of the chords that follow an arc.
  claim if succeeds {
    every move in result.path.moves {
      every chord in move.chords() {
        every edge in outline.tree.edges { stays_apart(chord, edge, radius - 7) }
      }
    }
  }

  lap = rolling.roll(outline, radius)
  leftovers = leftover.find_all(lap.wedges, outline, radius)
  features = leftovers.filter(each => each.is_too_narrow())
  if not features.is_empty() { fail TooNarrow { features } }

  for move in lap.path.moves {
    if not clearance.is_clear(move, outline.tree, radius) {
      panic("the path is withheld, since this move is too close to the part: {move.text()}")
    }
  }

  Plan { radius, path: lap.path, inside_corners: leftovers }
}

// A line for each move, below comments that say what the path promises.
pub fn Plan.text(self) -> Text {
  var text = "{grid.heading(@radius)}\n"
  for corner in @inside_corners { text.add("# {corner.message()}\n") }
  for move in @path.moves { text.add("{move.text()}\n") }
  text
}
