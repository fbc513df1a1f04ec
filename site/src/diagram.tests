import ../../share/board { board_from, reversed, straight }

fn words(polygons: Str, gluings: [Gluing]) -> List<Text> {
  diagrams(board_from(polygons, gluings)).map(diagram => diagram.word())
}

test "edge words are the textbook's, whichever edge was picked first" {
  expect words("a b c d", [straight(0, 2), straight(3, 1)]) == ["a b a⁻¹ b⁻¹"]
  expect words("a b c d", [reversed(2, 0), straight(1, 3)]) == ["a b a b⁻¹"]
  expect words("p q r, x y z", [straight(5, 1)]) == ["p q r", "x y q⁻¹"]
}

test "a label that looks like a power isn't written as one" {
  expect words("a b a⁻¹ b²", []) == ["a b “a⁻¹” “b²”"]
  expect words("a b a⁻¹ b⁻¹", [straight(0, 1), straight(2, 3)]) == ["a a⁻¹ “a⁻¹” “a⁻¹”⁻¹"]
}

test "corners that meet across two polygons share a number" {
  (twisted, flat) = (reversed(0, 3), straight(0, 3))
  expect diagrams(board_from("a b c, d e f", [flat]))[1].edges.map(it => it.corner) == [2, 1, 6]
  expect diagrams(board_from("a b c, d e f", [twisted]))[1].edges.map(it => it.corner) == [1, 2, 6]
}
