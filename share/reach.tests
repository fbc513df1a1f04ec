import random
import sim
import ./board { Gluing, blank_board, board_from, eight_edges, random_board, reversed, straight }

fn reachable(polygons: Str, gluings: [Gluing]) -> List<Target> {
  Target.all.filter(target => is_within_reach(board_from(polygons, gluings), target))
}

test "two cylinders can differ in what they can become" {
  expect reachable("a b c d e f", [straight(0, 3)])
    == [:sphere, :torus, :projective_plane, :klein_bottle, :dyck_surface]
  expect reachable("a b c d e f", [straight(0, 2)]) == [:torus, :klein_bottle, :dyck_surface]
}

test "a target may need several pieces, or have to leave one out" {
  expect not reachable("a b c d", [straight(0, 2)]).has(:sphere)
  expect reachable("a b c d, e f g, h i j", [straight(0, 2), straight(1, 4)]).has(:torus)
  expect reachable("a b c d, e f", [reversed(0, 2)]).has(:sphere)
}

test "a piece that has closed already doesn't keep its target within reach" {
  expect reachable("a b c d", [straight(0, 2), straight(1, 3)]).is_empty()
  expect not reachable("a b, c d e f", [straight(0, 1), reversed(2, 3)]).has(:sphere)
}

test "the last move loses each target that was within reach, but for the one that it scores" {
  board = board_from("a b c d", [straight(0, 2), straight(1, 3)])
  expect Target.all.filter(target => loses(board.after(1), board, target)) == [:klein_bottle]
}

// Tries every ending of this board, and of each that adds gluings among the edges from `from` on.
fn compare_with_endings(board: Board, from: Int) {
  pieces = Topology(board).pieces
  ends = topology.endings(board).map(ending => Topology(ending).pieces)
  for target in Target.all {
    expect is_within_reach(board, target)
      == ends.any(end => points(end, target) > points(pieces, target))
  }

  for gluing in board.legal_gluings().filter(it => it.first >= from) {
    compare_with_endings(board.glued(gluing) else panic("it's legal"), gluing.first)
  }
}

test "at every position of eight edges, a target is within reach just when an ending has another" {
  set_time_limit(2m)
  polygons = eight_edges[each(0..eight_edges.size)]
  compare_with_endings(board_from(polygons), 0)
}

// If this holds at a position and at all that can follow it, then the formula is exact there, by
// induction on the free edges.
fn check_one_step(open: [Shape]) {
  next = shapes.sequels(open)
  for target in Target.all {
    expect can_reach(open, target)
      == next.any(it => it.closed == target.surface() or can_reach(it.open, target))
  }
}

test "in a game of any size, reach means that some gluing scores or keeps it" (seed: sim.Seed) {
  set_time_limit(2m)
  var rng = random.new(seed)
  board = random_board(edit rng)
  for made in 0..=board.gluings.size { check_one_step(open_shapes(board.after(made))) }
}

fn check_from(open: [Shape], edit seen: Set<List<Shape>>) {
  if seen.has(open) { return }
  seen.add(open)
  check_one_step(open)
  for sequel in shapes.sequels(open) { check_from(sequel.open, edit seen) }
}

// Checks the board that has these polygons, and each that adds some no larger than the last.
fn check_boards(sides: [Int], spare_edges: Int, edit seen: Set<List<Shape>>) {
  if not sides.is_empty() and sides.sum() % 2 == 0 {
    check_from(open_shapes(blank_board(sides)), edit seen)
  }

  if sides.size == 6 { return }
  for count in 2..=min(sides.last() else 10, spare_edges) {
    check_boards(sides + [count], spare_edges - count, edit seen)
  }
}

test "that holds at every position of every board of up to 14 edges" {
  set_time_limit(2m)
  var seen = Set<List<Shape>>()
  check_boards([], 14, edit seen)
}
