import ../../share/board { board_from, reversed, straight }

test "each move is told by what it changed" {
  board = board_from("a b c, d e f", [reversed(0, 1), straight(3, 2), straight(4, 5)])
  expect Story(board).steps.map(step => step.effects.join(" ")) == [
    "Merges corners 1 = 2 = 3. Makes the piece one-sided.",
    "Joins II to I. Merges corners 1 = 4 = 5.",
    "Merges no corners. Closes the piece.",
  ]
}

test "two pairs of corners can merge in one move" {
  expect Story(board_from("a b c d", [straight(0, 2)])).steps[0].effects
    == ["Merges corners 1 = 4 and 2 = 3."]
}

test "a step has its mover, the targets that it lost and its better move" {
  board = board_from("a b c d", [straight(0, 2), straight(1, 3)])
  targets = StoryTargets { tracked: [:torus, :klein_bottle], reviewed: [:torus, :klein_bottle] }
  told = Story(board, targets)
  expect told.forecasts == [:draw, :win(1), :win(0)]
  expect told.steps.map(step => step.mover) == [0, 1]
  expect told.steps[0].lost.is_empty() and told.steps[1].lost == [1]
  expect told.steps[1].better == BetterMove {
    gluing: "b to d, reversed",
    board: board_from("a b c d", [straight(0, 2), reversed(1, 3)]),
  }
}

test "without the targets, a story has no losses, mistakes or forecasts" {
  told = Story(board_from("a b c d", [straight(0, 2), straight(1, 3)]))
  expect told.forecasts.is_empty()
  expect told.steps.all(step => step.lost.is_empty() and step.better is none)
}
