fn moves_around(corners: Str, radius: Radius) -> List<Text> {
  roll(Outline.parse(corners.replace(", ", "\n")), radius).path.moves.map(move => move.text())
}

test "outside corners get arcs, and an inside corner is trimmed" {
  expect moves_around("0 0, 0 20, 10 20, 10 10, 20 10, 20 0", 30_000) == [
    "line -3 0 -3 20",
    "arc -3 20 0 23 0 20",
    "line 0 23 10 23",
    "arc 10 23 13 20 10 20",
    "line 13 20 13 13",
    "line 13 13 20 13",
    "arc 20 13 23 10 20 10",
    "line 23 10 23 0",
    "arc 23 0 20 -3 20 0",
    "line 20 -3 0 -3",
    "arc 0 -3 -3 0 0 0",
  ]
}

test "a sharp corner gets an arc, and not a spike" {
  expect moves_around("0 -9, 0 9, 40 0", 41_000).has("arc 40.9 4 40.9 -4 40 0")
}

test "a step that's lower than the radius trims the arc over it" {
  moves = moves_around("0 0, 0 10, 20 10, 20 12, 40 12, 40 0", 50_000)
  expect moves[2..4] == ["line 0 15 16 15", "arc 16 15 20 17 20 12"]
}

test "a chamfer that's too small to reach is passed over" {
  moves = moves_around("0 0, 0 20, 10 20, 10 11, 11 10, 20 10, 20 0", 30_000)
  expect moves[4..6] == ["line 13 20 13 13", "line 13 13 20 13"]
}

test "the cutter goes down the middle of a slot of exactly its width, and back" {
  moves = moves_around("0 0, 0 20, 10 20, 10 5, 16 5, 16 20, 30 20, 30 0", 30_000)
  expect moves[4..6] == ["line 13 20 13 8", "line 13 8 13 20"]
}

test "the cutter rides over a narrower slot on its lips" {
  moves = moves_around("0 0, 0 20, 10 20, 10 5, 16 5, 16 20, 30 20, 30 0", 50_000)
  expect moves[3..5] == ["arc 10 25 13 24 10 20", "arc 13 24 16 25 16 20"]
}
