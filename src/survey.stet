// Compares the two routines on many made-up outlines.
import unicode
import ./comparison { Comparison, cell }
import ./grid { Radius }
import ./made_up { Shape }
import ./workpiece { Workpiece }

// Returns a table with a row for each shape and each seed from 1 to `seeds`, and then the totals.
pub fn report(radius: Radius, seeds: Int) -> Text {
  var rows: List<List<Text>> = [
    [
      "shape", "seed", "old closest", "old farthest", "spikes", "gouges", "new closest",
      "new farthest",
    ],
  ]
  var spiked = 0, gouged = 0, refused = 0
  for shape in Shape.all {
    for seed in 1..=seeds {
      workpiece = Workpiece.parse(made_up.outline_text(shape, seed)) catch e {
        panic("a made-up outline isn't valid: {e.message()}")
      }

      found = Comparison.of(workpiece, radius)
      rows.push([shape.name, "{seed}"] + cells(found))
      if not found.spikes.is_empty() { spiked += 1 }
      if not found.gouges.is_empty() { gouged += 1 }
      if found.new_path is :refused(_) { refused += 1 }
    }
  }

  count = rows.size - 1
  "{grid.first_line(radius)}\n"
    + unicode.format_table(rows, [:left, :right, :right, :right, :right, :right, :right, :right])
    + "Of {count} outlines, the old path shot outward on {spiked} and cut into {gouged}.\n"
    + "The new path was accepted for {count - refused} and refused for {refused}.\n"
}

fn cells(found: Comparison) -> List<Text> {
  old_cells: List<Text> = [
    cell(found.old_path.closest),
    cell(found.old_path.farthest),
    "{found.spikes.size}",
    "{found.gouges.size}",
  ]

  match found.new_path {
    :accepted(measures) => old_cells + [cell(measures.closest), cell(measures.farthest)]
    :refused(_) => old_cells + ["refused"]
  }
}
