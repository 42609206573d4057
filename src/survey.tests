import server/scenarios { CommandResult, run_command }
import ./main { with_tool }

test "a survey prints a row for each shape, and then the totals" with scenarios {
  stdout = """
    # radius 2 mm, tolerance 0.001 mm
    shape    seed  old closest  old farthest  spikes  gouges  new closest  new farthest
    wedge       1        2.000         9.317       1       0        2.000         2.000
    star        1        2.000        11.722       4       0        2.000         2.000
    bracket     1        2.000         2.828       0       0        2.000         2.000
    claw        1        0.000         2.828       1       1        2.000         2.000
    clover      1        2.000         2.003       0       0        2.000         2.000
    comb        1        1.000         2.828       0       4      refused
    keyhole     1        2.000         2.828       0       0        2.000         2.000
    Of 7 outlines, the old path shot outward on 3 and cut into 2.
    The new path was accepted for 6 and refused for 1.

    """
  with_tool(() => {
    expect run_command("survey --radius 2 --seeds 1") == CommandResult { stdout }
  })
}

test "each row of a survey is that outline's comparison, and the totals add up the rows" {
  lines = report(30_000, 2).lines()
  rows = lines[2..lines.size - 2].map(line => line.words().list())
  expect rows.size == 14

  for i, row in rows {
    (shape, seed) = (Shape.all[i / 2], i % 2 + 1)
    found = Comparison.of(Workpiece.parse(made_up.outline_text(shape, seed)), 30_000)
    expect row[..3].join(" ") == "{shape.name} {seed} {cell(found.old_path.closest)}"
    expect row[4..6].join(" ") == "{found.spikes.size} {found.gouges.size}"
    expect row[6..].join(" ")
      == if found.new_path is :refused(_) { "refused" } else { "3.000 3.000" }
  }

  (spiked, gouged) = (rows.count(row => row[4] != "0"), rows.count(row => row[5] != "0"))
  refused = rows.count(row => row[6] == "refused")
  expect spiked > 0 and gouged > 0 and 0 < refused < 14
  expect lines[lines.size - 2..].join(" ")
    == "Of 14 outlines, the old path shot outward on {spiked} and cut into {gouged}. "
      + "The new path was accepted for {14 - refused} and refused for {refused}."
}
