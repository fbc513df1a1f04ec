import ../../share/reach { is_within_reach, loses }
import ../../share/review { Review }
import ../../share/topology { Topology }

test "each picture in the guide makes the target that it's shown under" {
  for target in Target.all {
    expect Topology(recipe(target)).pieces.map(piece => piece.surface()) == [some(target.surface())]
  }
}

test "the guide's examples of reach are as it says" {
  expect is_within_reach(even_cylinder, :sphere)
  expect not is_within_reach(odd_cylinder, :sphere) and is_within_reach(odd_cylinder, :torus)
}

test "the guide's mistake and better move are as it says" {
  targets = [Target.torus, Target.klein_bottle]
  expect Review(mistake, targets)
    == Review { forecasts: [:draw, :win(1)], better_moves: [better_move.gluings[0]] }
  expect targets.all(target => loses(better_move.after(0), better_move, target))
}
