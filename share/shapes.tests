import random
import sim
import ./board { board_from, next_boards, random_board, reversed, straight }

test "a shape has the lengths of its rims, and a closed piece has none" {
  board = board_from("a b c d e f, g h, i j k l", [straight(0, 4), straight(6, 7), reversed(8, 10)])
  expect open_shapes(board) == [Shape(2, false, [1, 3]), Shape(1, true, [2])]
}

// What the board's last gluing left, as the proved topology has it.
fn sequel_on(board: Board) -> Sequel {
  gluing = board.gluings.last() else panic("a move was made")
  closed = topology.piece_with_edge(board, gluing.first).surface()
  Sequel { open: in_order(open_shapes(board)), closed }
}

test "the sequels are just what the board's own gluings leave" (seed: sim.Seed) {
  set_time_limit(2m)
  var rng = random.new(seed)
  board = random_board(edit rng)
  for made in max(board.gluings.size - 10, 0)..=board.gluings.size {
    position = board.after(made)
    expect Set.of(sequels(open_shapes(position))) == Set.of(next_boards(position).map(sequel_on))
  }
}
