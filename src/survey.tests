test "each row is that outline's comparison, and the totals add up the rows" {
  lines = report(30_000, 2).lines()
  rows = lines[2..lines.size - 2].map(line => line.words().list())
  expect rows.size == 14

  for i, row in rows {
    (shape, seed) = (Shape.all[i / 2], i % 2 + 1)
    found = Comparison.of(Workpiece.parse(made_up.outline_text(shape, seed)), 30_000)
    expect row[..3].join(" ") == "{shape.name} {seed} {cell(found.old_path.closest)}"
    expect row[4..6].join(" ") == "{found.spikes.size} {found.gouges.size}"
    expect row[6..].join(" ")
      == if found.new_path is :refused(_) { "refused" } else { "3.000 3.000" }
  }

  (spiked, gouged) = (rows.count(row => row[4] != "0"), rows.count(row => row[5] != "0"))
  refused = rows.count(row => row[6] == "refused")
  expect spiked > 0 and gouged > 0 and 0 < refused < 14
  expect lines[lines.size - 2..].join(" ")
    == "Of 14 outlines, the old path shot outward on {spiked} and cut into {gouged}. "
      + "The new path was accepted for {14 - refused} and refused for {refused}."
}
