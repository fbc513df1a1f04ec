import ./board { Board, polygons_from }
import ./topology { Topology, endings }

test "polygons are refused with a reason" {
  expect problem_with(polygons_from("a b c, A e f")) is none
  expect problem_with([]) == "Set out 1 to 6 polygons."
  expect problem_with(polygons_from("a b, c d, e f, g h, i j, k l")) is none
  expect problem_with(polygons_from("a b, c d, e f, g h, i j, k l, m n"))
    == "Set out 1 to 6 polygons."
  expect problem_with(polygons_from("a b c, d e b"))
    == "Two edges are labeled b. Give each edge its own label."
  expect problem_with(polygons_from("a b c, d e"))
    == "With 5 edges, one would be left over. Add or remove an edge."
}

test "a target is allowed just when some ending makes it" {
  polygons = polygons_from(
    each(
      "a b",
      "a b c d",
      "a b c d e f",
      "a b c d e f g h",
      "a b c, d e f",
      "a b, c d, e f",
      "a b c d, e f g h",
      "a b, c d e, f g h",
    )
  )
  pieces = endings(Board(polygons)).flat_map(ending => Topology(ending).pieces)
  for target in Target.all {
    expect can_make(polygons, target) == pieces.any(piece => piece.surface() == target.surface())
  }
}
