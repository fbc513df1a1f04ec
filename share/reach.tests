import ./board { Gluing, Twist, board_from, reversed, straight }

fn reachable(polygons: Str, gluings: [Gluing]) -> List<Target> {
  Target.all.filter(target => is_within_reach(board_from(polygons, gluings), target))
}

test "two cylinders can differ in what they can become" {
  expect reachable("a b c d e f", [straight(0, 3)])
    == [:sphere, :torus, :projective_plane, :klein_bottle, :dyck_surface]
  expect reachable("a b c d e f", [straight(0, 2)]) == [:torus, :klein_bottle, :dyck_surface]
}

test "a target may need several pieces, or have to leave one out" {
  expect not reachable("a b c d", [straight(0, 2)]).has(:sphere)
  expect reachable("a b c d, e f g, h i j", [straight(0, 2), straight(1, 4)]).has(:torus)
  expect reachable("a b c d, e f", [reversed(0, 2)]).has(:sphere)
}

test "a piece that has closed already doesn't keep its target within reach" {
  expect reachable("a b c d", [straight(0, 2), straight(1, 3)]).is_empty()
  expect not reachable("a b, c d e f", [straight(0, 1), reversed(2, 3)]).has(:sphere)
}

test "the last move loses each target that was within reach, but for the one that it scores" {
  board = board_from("a b c d", [straight(0, 2), straight(1, 3)])
  expect Target.all.filter(target => loses(board.after(1), board, target)) == [:klein_bottle]
}

// Tries every ending of this board, and of each that adds gluings among the edges from `from` on.
fn compare_with_endings(board: Board, from: Int) {
  pieces = Topology(board).pieces
  ends = topology.endings(board).map(ending => Topology(ending).pieces)
  for target in Target.all {
    expect is_within_reach(board, target)
      == ends.any(end => points(end, target) > points(pieces, target))
  }

  free = board.free_edges().filter(edge => edge >= from)
  for i, first in free {
    for second in free[i + 1..] {
      for twist in Twist.all {
        next = board.glued(Gluing { first, second, twist }) else panic("both are free")
        compare_with_endings(next, first)
      }
    }
  }
}

test "at every position of eight edges, a target is within reach just when an ending has another" {
  set_time_limit(2m)
  polygons = each(
    "a b c d e f g h",
    "a b c d e f, g h",
    "a b c, d e f g h",
    "a b c d, e f g h",
    "a b, c d e f, g h",
    "a b c, d e, f g h",
    "a b, c d, e f, g h",
  )
  compare_with_endings(board_from(polygons), 0)
}
