import random
import sim
import ./board { board_from, next_boards, random_board, reversed, straight }
import ./forecasts { best_result, random_targets }

test "on a square, each student throws the game away in turn" {
  board = board_from("a b c d", [straight(0, 2), straight(1, 3)])
  expect Review(board, [:torus, :klein_bottle]) == Review {
    forecasts: [:draw, :win(1), :win(0)],
    better_moves: [straight(0, 1), reversed(1, 3)],
  }
}

test "a forecast counts the points that have been scored" {
  gluings = [straight(0, 1), straight(2, 3), straight(4, 5), reversed(6, 7)]
  expect Review(board_from("a b c d, e f g h", gluings), [:sphere, :projective_plane]) == Review {
    forecasts: [:draw, :win(1), :win(0), :draw, :draw],
    better_moves: [straight(0, 2), reversed(2, 3), straight(4, 6), none],
  }
}

test "winning by less is no mistake" {
  board = board_from("a b, c d, e f", [straight(0, 1), straight(2, 3), reversed(4, 5)])
  review = Review(board, [:sphere, :projective_plane])
  expect review.forecasts[3] == :win(0) and review.better_moves[2] is none
}

test "the last mistakes and better moves are what trying every gluing gives" (seed: sim.Seed) {
  set_time_limit(2m)
  var rng = random.new(seed), seen = Map<List<Gluing>, Int>()
  (board, targets) = (random_board(edit rng), random_targets(edit rng))
  review = Review(board, targets)
  for made in max(board.gluings.size - 4, 0)..board.gluings.size {
    best = best_result(board.after(made), targets, edit seen)
    if best_result(board.after(made + 1), targets, edit seen) == best {
      expect review.better_moves[made] is none
    } else {
      keeping =
        next_boards(board.after(made)).filter(it => best_result(it, targets, edit seen) == best)
      expect review.better_moves[made] == keeping[0].gluings[made]
    }
  }
}
