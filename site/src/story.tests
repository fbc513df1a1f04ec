import ../../share/board { board_from, reversed, straight }

test "each move is told by what it changed" {
  board = board_from("a b c, d e f", [reversed(0, 1), straight(3, 2), straight(4, 5)])
  expect steps(board).map(step => step.effects.join(" ")) == [
    "Merges corners 1 = 2 = 3. Makes the piece one-sided.",
    "Joins II to I. Merges corners 1 = 4 = 5.",
    "Merges no corners. Closes the piece.",
  ]
}

test "two pairs of corners can merge in one move" {
  expect steps(board_from("a b c d", [straight(0, 2)]))[0].effects
    == ["Merges corners 1 = 4 and 2 = 3."]
}
