// Runs both routines on one part, measures their paths, and finds the old one's faults.
import unicode
import ./grid { Radius, mm, tolerance }
import ./measure { Gauge, Stroke }
import ./old_offset
import ./outline { Corner, Outline }
import ./plan { Plan, Refusal }
import ./workpiece { Workpiece }

// The old path overshoots every outside corner a little. Beyond this many radii, which is where a
// corner is sharper than 60 degrees, that's a spike.
const spike_radii = 2

pub data Measures {
  closest: F64,   // The closest approach of the cutter's center to the part.
  farthest: F64,  // How far from the part a move ends, at most.
  length: F64,
}

// The old path turned `distance` away from a corner.
pub data Spike { corner: Corner, distance: F64 }

// The old path, at a corner or on a move to or from it, came within `clearance` of the part.
pub data Gouge { corner: Corner, clearance: F64, edge_lines: (Int, Int) }

pub type NewPath = accepted(Measures) | refused(List<Refusal>)

pub data Comparison {
  radius: Radius,
  old_path: Measures,
  spikes: List<Spike>,
  gouges: List<Gouge>,
  new_path: NewPath,
}

pub fn Comparison.of(workpiece: Workpiece, radius: Radius) -> Comparison {
  gauge = Gauge.of(workpiece)
  var strokes = List<Stroke>(), spikes = List<Spike>(), gouges = List<Gouge>()
  for outline in workpiece.outlines {
    lap = old_lap(outline, radius)
    spikes.append(find_spikes(lap, outline, gauge, radius))
    gouges.append(find_gouges(lap, outline, gauge, radius))
    strokes.append(lap)
  }

  Comparison {
    radius,
    old_path: Measures.of(strokes, gauge),
    spikes: spikes.sorted_by(spike => spike.corner.line),
    gouges: gouges.sorted_by(gouge => gouge.corner.line),
    new_path: NewPath.of(gauge, radius),
  }
}

// Stroke i follows edge i, and begins at the old path's turn for corner i.
fn old_lap(outline: Outline, radius: Radius) -> List<Stroke> {
  turns = old_offset.path(outline.corners.map(corner => corner.point.vector()), radius)
  List.filled_by(turns.size, i => Stroke { from: turns[i], to: turns[(i + 1) % turns.size] })
}

fn NewPath.of(gauge: Gauge, radius: Radius) -> NewPath {
  accepted = Plan.around(gauge.workpiece, radius) catch e { return :refused(e.refusals) }
  strokes = accepted.cuts.flat_map(cut => cut.path.moves.map(move => Stroke.of(move)))
  :accepted(Measures.of(strokes, gauge))
}

fn Measures.of(strokes: [Stroke], gauge: Gauge) -> Measures {
  var measures = Measures { closest: F64.infinity(), farthest: 0, length: 0 }
  for stroke in strokes {
    measures.closest = min(measures.closest, stroke.approach(gauge))
    measures.farthest = max(measures.farthest, measure.distance_from_part(stroke.to, gauge))
    measures.length += stroke.length()
  }

  measures
}

fn find_spikes(strokes: [Stroke], outline: Outline, gauge: Gauge, radius: Radius) -> List<Spike> {
  var spikes = List<Spike>()
  for i, corner in outline.corners {
    distance = (strokes[i].from - corner.point.vector()).length()

    // A right path also turns far from a sharp inside corner, but it stays beside the walls.
    stray = if outline.is_outside_corner(i) {
      distance
    } else {
      measure.distance_from_part(strokes[i].from, gauge)
    }

    if stray > spike_radii * radius + tolerance { spikes.push(Spike { corner, distance }) }
  }

  spikes
}

// Each move that's too close is put down to one of its two corners: the one whose own turn is too
// close, or else the one that's nearer to the damage. A corner is listed once, at its worst.
fn find_gouges(strokes: [Stroke], outline: Outline, gauge: Gauge, radius: Radius) -> List<Gouge> {
  least = radius - tolerance
  var gouges = List<Gouge>()
  for i, stroke in strokes {
    clearance = stroke.approach(gauge)
    if clearance >= least { continue }

    edge = stroke.nearest_edge(gauge)
    damaged = gauge.workpiece.tree.edges[edge]
    blamed = [stroke.from, stroke.to].find_min_by(turn => {
      (measure.distance_from_part(turn, gauge) >= least, measure.distance_to_edge(turn, damaged))
    }) else panic("a move has ends")

    gouges.push(Gouge.at(outline.corner(i + blamed), clearance, edge, gauge))

    // A turn that's too close is a fault of its corner, even if neither move is put down to it.
    turn = Stroke { from: stroke.to, to: stroke.to }
    at_turn = turn.approach(gauge)
    if at_turn < least {
      gouges.push(Gouge.at(outline.corner(i + 1), at_turn, turn.nearest_edge(gauge), gauge))
    }
  }

  gouges.sort_by(gouge => (gouge.corner.line, gouge.clearance))
  gouges.dedup_by(gouge => gouge.corner.line)
  gouges
}

fn Gouge.at(corner: Corner, clearance: F64, edge: Size, gauge: Gauge) -> Gouge {
  Gouge { corner, clearance, edge_lines: gauge.workpiece.edge_lines[edge] }
}

pub fn Comparison.text(self) -> Text {
  rows: List<List<Text>> = [
    ["path", "closest", "farthest", "length"],
    ["old"] + @old_path.cells(),
    match @new_path {
      :accepted(measures) => ["new"] + measures.cells()
      :refused(_) => ["new", "refused"]
    },
  ]

  var text =
    "{grid.first_line(@radius)}\n{unicode.format_table(rows, [:left, :right, :right, :right])}"
  for spike in @spikes { text.add("old: {spike.message()}\n") }
  for gouge in @gouges { text.add("old: {gouge.message(@radius)}\n") }
  if @new_path is :refused(refusals) {
    for refusal in refusals { text.add("new: {refusal.message()}\n") }
  }

  text
}

fn Measures.cells(self) -> List<Text> { [cell(@closest), cell(@farthest), cell(@length)] }

// A length for a table, in millimeters and to the tolerance's three places.
pub fn cell(steps: F64) -> Text { (steps / grid.steps_per_mm).to_fixed(3) }

fn Spike.message(self) -> Text {
  "at {@corner.label()} it shoots {mm(@distance)} mm from the corner"
}

fn Gouge.message(self, radius: Radius) -> Text {
  depth = if @clearance == 0 { "a whole radius or more" } else { "{mm(radius - @clearance)} mm" }

  "at {@corner.label()} it cuts {depth} into the part, at the edge between lines "
    + "{@edge_lines.0} and {@edge_lines.1}"
}
