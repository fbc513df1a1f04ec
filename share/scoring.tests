import ./board { Gluing, board_from, reversed, straight }
import ./topology { Topology }

// The points for a sphere, a torus, a double torus, a projective plane, a Klein bottle and Dyck's
// surface.
fn all_points(polygons: Str, gluings: [Gluing]) -> List<Int> {
  pieces = Topology(board_from(polygons, gluings)).pieces
  Target.all.map(target => points(pieces, target))
}

test "a piece with free edges gives no point, even if its numbers match" {
  expect all_points("a b c d", [each(straight(0, 2), reversed(0, 2))]) == [0, 0, 0, 0, 0, 0]
}

test "a torus isn't taken for a Klein bottle" {
  expect all_points("a b c d", [straight(0, 2), straight(1, 3)]) == [0, 1, 0, 0, 0, 0]
  expect all_points("a b c d", [straight(0, 2), reversed(1, 3)]) == [0, 0, 0, 0, 1, 0]
}

test "pieces aren't added together, though a sphere and a double torus add up like a torus" {
  gluings = [straight(0, 1), straight(2, 4), straight(3, 5), straight(6, 8), straight(7, 9)]
  expect all_points("a b, c d e f g h i j", gluings) == [1, 0, 1, 0, 0, 0]
}

test "each matching piece gives a point" {
  expect all_points("a b, c d, e f", [reversed(0, 1), reversed(2, 3)]) == [0, 0, 0, 2, 0, 0]
}

expect outcome(2, 1) == :won(0) and outcome(0, 1) == :won(1) and outcome(1, 1) == :drawn
