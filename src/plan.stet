// Decides whether a part can be cut, and if so gives the path.
import ./circuit { starts_inside, starts_outside, winding_number }
import ./clearance { arc_stays_apart, stays_apart }
import ./entry { Lead }
import ./grid { Radius, Segment, WholeRadius, whole_steps }
import ./leftover { Leftover }
import ./outline { Corner, Outline, edge_after }
import ./path { Path, adds_only_a_lead, is_chain }
import ./rolling { Lap }
import ./workpiece { Workpiece }

// Other modules can't make a Plan or change one, so each has come through the checks in `around`.
pub type Plan { radius: Radius, pub readonly cuts: List<Cut> }

// The lap for one outline.
pub type Cut {
  pub readonly hole_line: Int?,
  pub readonly path: Path,
  pub readonly inside_corners: List<Leftover>,
  pub readonly warns_of_entry: Bool,  // There's a lead, and yet the cutter goes down close.
}
  // A narrow feature is never passed off as an inside corner.
  claim every corner in @inside_corners { corner.kind is :inside_corner }

pub type Refusal = too_small(hole_line: Int) | feature(hole_line: Int?, Leftover)

pub data TooNarrow { refusals: List<Refusal> } where refusals.size > 0

// Every point of the segment is at least `gap` from every point of the polygon with these corners.
spec fn avoids(segment: Segment, corners: [Corner], gap: Int) -> Bool {
  every i in 0..corners.size { stays_apart(segment, edge_after(corners, i), gap) }
}

// No point of a straight move comes within the radius, less 0.0007 mm, of any point of any edge.
spec fn lines_avoid(path: Path, corners: [Corner], radius: Int) -> Bool {
  every move in path.moves {
    if move.center is none {
      avoids(Segment { from: move.from, to: move.to }, corners, radius - 7)
    }
  }
}

// No point of an arc comes within the radius, less 0.0009 mm.
spec fn arcs_avoid(path: Path, corners: [Corner], radius: Int) -> Bool {
  every move in path.moves {
    if move.center is some(center) {
      every i in 0..corners.size {
        arc_stays_apart(move.from, move.to, center, edge_after(corners, i), radius - 9)
      }
    }
  }
}

// The cutter goes down at least 0.1 mm, less 0.0003 mm, from any point of any edge.
spec fn enters_clear(path: Path, corners: [Corner], radius: Int) -> Bool {
  avoids(Segment { from: path.moves[0].from, to: path.moves[0].from }, corners, radius + 997)
}

spec fn is_lap(path: Path, rolled: Lap?, lead: Lead) -> Bool {
  rolled is some(lap)
    and adds_only_a_lead(path.moves, lap.path.moves)
    and if lead == 0 { path.moves == lap.path.moves }
}

pub fn Plan.around(workpiece: Workpiece, radius: Radius, lead: Lead = 0) -> Plan {
  // Each outline has its lap, in order.
  claim if succeeds {
    result.cuts.size == workpiece.outlines.size
      and every i, outline in workpiece.outlines { result.cuts[i].hole_line == outline.hole_line }
  }

  // Each lap is the one that's rolled along its outline, with nothing added but a lead.
  claim if succeeds {
    every i, outline in workpiece.outlines {
      is_lap(result.cuts[i].path, rolling.roll(outline, radius), lead)
    }
  }

  // Each lap keeps clear of every outline, and not just its own.
  claim if succeeds {
    every cut in result.cuts {
      every outline in workpiece.outlines {
        lines_avoid(cut.path, outline.corners, whole_steps(radius))
          and arcs_avoid(cut.path, outline.corners, whole_steps(radius))
      }
    }
  }

  // With a lead, the cutter never goes down close to a wall without a warning.
  claim if succeeds and lead > 0 {
    every cut in result.cuts {
      cut.warns_of_entry or every outline in workpiece.outlines {
        enters_clear(cut.path, outline.corners, whole_steps(radius))
      }
    }
  }

  // The chords, which `winding_number` follows, keep clear too, and run without a break along each
  // move.
  claim if succeeds {
    every cut in result.cuts {
      every move in cut.path.moves {
        is_chain(move.chords(), move.from, move.to) and every outline in workpiece.outlines {
          every chord in move.chords() { avoids(chord, outline.corners, whole_steps(radius) - 7) }
        }
      }
    }
  }

  // A hole's lap is inside it. The outside's is outside the part, and goes once around it.
  claim if succeeds {
    every i, outline in workpiece.outlines {
      if outline.is_hole() {
        starts_inside(result.cuts[i].path, outline)
      } else {
        starts_outside(result.cuts[i].path, outline.corners)
          and winding_number(result.cuts[i].path, outline.corners[0].point) == 1
      }
    }
  }

  var cuts = List<Cut>(), refusals = List<Refusal>()
  for at, outline in workpiece.outlines {
    invariant if refusals.is_empty() {
      cuts.size == at and every i in 0..at { cuts[i].hole_line == workpiece.outlines[i].hole_line }
    }

    invariant if refusals.is_empty() {
      every i in 0..at {
        is_lap(cuts[i].path, rolling.roll(workpiece.outlines[i], radius), lead)
      }
    }

    cut = Cut.along(outline, workpiece, radius, lead) catch e {
      refusals.extend(e.refusals)
      continue
    }

    cuts.push(cut)
  }

  if not refusals.is_empty() { fail TooNarrow { refusals } }

  for i, cut in cuts {
    check_clearance(cut.path, workpiece, whole_steps(radius))
    if not circuit.is_circuit(cut.path, workpiece.outlines[i]) {
      panic("the path is withheld, since a lap is on the wrong side of its outline, or goes astray")
    }
  }

  Plan { radius, cuts }
}

// Apart from the moves from and to its entry, each lap has exactly the moves that it has without a
// lead.
pub proof fn a_lead_changes_no_other_move(workpiece: Workpiece, radius: Radius, lead: Lead) {
  claim if (Plan.around(workpiece, radius, lead) catch _ { none }) is some(led)
      and (Plan.around(workpiece, radius, 0) catch _ { none }) is some(plain) {
    every i in 0..workpiece.outlines.size {
      adds_only_a_lead(led.cuts[i].path.moves, plain.cuts[i].path.moves)
    }
  }
}

fn check_clearance(path: Path, workpiece: Workpiece, radius: WholeRadius) {
  claim every outline in workpiece.outlines {
    lines_avoid(path, outline.corners, radius) and arcs_avoid(path, outline.corners, radius)
  }

  claim every move in path.moves {
    is_chain(move.chords(), move.from, move.to) and every outline in workpiece.outlines {
      every chord in move.chords() { avoids(chord, outline.corners, radius - 7) }
    }
  }

  for move in path.moves {
    if not clearance.is_clear(move, workpiece.tree, radius) {
      panic("the path is withheld, since this move is too close to the part: {move.text()}")
    }
  }
}

fn Cut.along(outline: Outline, workpiece: Workpiece, radius: Radius, lead: Lead) -> Cut {
  claim if succeeds { result.hole_line == outline.hole_line }
  claim if succeeds { is_lap(result.path, rolling.roll(outline, radius), lead) }
  claim if succeeds and lead > 0 {
    result.warns_of_entry or every other in workpiece.outlines {
      enters_clear(result.path, other.corners, whole_steps(radius))
    }
  }

  lap = rolling.roll(outline, radius) else {
    line = outline.hole_line else panic("there's always room outside a part")
    fail TooNarrow { refusals: [:too_small(line)] }
  }

  leftovers = leftover.find_all(lap.wedges, outline, radius)
  features = leftovers.filter(each => each.is_too_narrow())
  if not features.is_empty() {
    fail TooNarrow {
      refusals: features.map(feature => Refusal.feature(outline.hole_line, feature)),
    }
  }

  way_in = entry.find(lap.path, outline, radius, lead)
  Cut {
    hole_line: outline.hole_line,
    path: lap.path.entered_at(way_in),
    inside_corners: leftovers,
    warns_of_entry: lead > 0 and entry.is_close(way_in, workpiece.tree, radius),
  }
}

// The move with the cutter raised that follows a lap.
pub fn Plan.lift_after(self, lap: Size) -> Segment? {
  require lap < @cuts.size

  // There's one between any two laps, from exactly where one ends to where the next begins.
  claim (result is none) == (lap == @cuts.size - 1)
  claim if result is some(lift) {
    lift.from == @cuts[lap].path.moves[@cuts[lap].path.moves.size - 1].to
      and lift.to == @cuts[lap + 1].path.moves[0].from
  }

  next = try @cuts.get(lap + 1)
  Segment { from: @cuts[lap].path.moves[0].from, to: next.path.moves[0].from }
}

// A line for each move, below comments that say what the path promises.
pub fn Plan.text(self) -> Text {
  var text = "{grid.first_line(@radius)}\n"
  for i, cut in @cuts {
    if cut.hole_line is some(line) {
      text.add("# hole at line {line}\n")
    } else if @cuts.size > 1 {
      text.add("# outside\n")
    }

    for corner in cut.inside_corners { text.add("# {corner.message()}\n") }
    if cut.warns_of_entry { text.add("# the cutter goes down close to the wall\n") }
    for move in cut.path.moves { text.add("{move.text()}\n") }
    if @lift_after(i) is some(lift) { text.add("lift {lift.from.fields()} {lift.to.fields()}\n") }
  }

  text
}

pub fn Refusal.message(self) -> Text {
  match self {
    :too_small(line) => "the hole at line {line} is too small for the cutter"
    :feature(some(line), feature) => "in the hole at line {line}, {feature.message()}"
    :feature(none, feature) => feature.message()
  }
}
