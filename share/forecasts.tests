import random
import sim
import ./board { Gluing, blank_board, board_from, neighbors_glued, next_boards, random_board }

fn opening(polygons: Str, first: Target, second: Target) -> Forecast? {
  var forecaster = Forecaster([first, second])
  forecaster.forecast(board_from(polygons))
}

test opening {
  "a b c d", :torus, :klein_bottle                               => :draw
  "a b c, d e f, g h i, j k l", :projective_plane, :klein_bottle => :win(0)
  "a b c, d e f, g h i, j k l", :klein_bottle, :projective_plane => :draw
  "a b, c d e, f g h i, j k l m n, o p q r s t", :sphere, :torus => :win(0)
  "a b, c d e, f g h i, j k l m n, o p q r s t", :torus, :sphere => :draw
}

test "a board of 22 edges has no forecast until 12 are free" {
  board = blank_board([10, 10, 2], neighbors_glued(5))
  var forecaster = Forecaster([:sphere, :torus])
  for made in 0..=5 {
    expect (forecaster.forecast(board.after(made)) is none) == (made < 5)
  }
}

// The slow model. It tries every gluing of the board itself, and scores only the finished game.
// The answer is 1 if the first student wins, 0 for a draw, and -1 if the second does.
pub fn best_result(board: Board, targets: [Target; 2], edit seen: Map<List<Gluing>, Int>) -> Int {
  key = board.gluings.sorted_by(gluing => gluing.first)
  if seen.get(key) is some(known) { return known }
  results = next_boards(board).map(next => best_result(next, targets, edit seen))
  best = if board.gluings.size % 2 == 0 { results.max() } else { results.min() }
  found = best else final_result(board, targets)
  seen[key] = found
  found
}

fn final_result(board: Board, targets: [Target; 2]) -> Int {
  pieces = Topology(board).pieces
  (points(pieces, targets[0]) - points(pieces, targets[1])).clamp(-1, 1)
}

pub fn random_targets(edit rng: random.Rng) -> [Target; 2] {
  var left = Target.all.map(target => target)
  rng.shuffle(edit left)
  [left[0], left[1]]
}

fn from_result(outcome: Int) -> Forecast {
  if outcome == 0 {
    :draw
  } else {
    :win(if outcome > 0 { 0 } else { 1 })
  }
}

test "a game's last five forecasts are what trying every gluing gives" (seed: sim.Seed) {
  set_time_limit(2m)
  var rng = random.new(seed)
  (board, targets) = (random_board(edit rng), random_targets(edit rng))
  var forecaster = Forecaster(targets), seen = Map<List<Gluing>, Int>()
  for made in max(board.gluings.size - 4, 0)..=board.gluings.size {
    position = board.after(made)
    expect forecaster.forecast(position) == from_result(best_result(position, targets, edit seen))
  }
}

// How many more points the first student gets from these pieces, with no search cut short.
fn best_margin(
  open: [Shape],
  mover: Int,
  targets: [Target; 2],
  edit seen: Map<List<Shape>, Int>,
) -> Int {
  if seen.get(open) is some(known) { return known }
  margins = sequels(open).map(sequel => {
    best_margin(sequel.open, 1 - mover, targets, edit seen)
      + Int(sequel.closed == targets[0].surface())
      - Int(sequel.closed == targets[1].surface())
  })

  found = (if mover == 0 { margins.max() } else { margins.min() }) else 0
  seen[open] = found
  found
}

test "each of a game's forecasts is what a full search of its shapes gives" (seed: sim.Seed) {
  set_time_limit(2m)
  var rng = random.new(seed)
  (board, targets) = (random_board(edit rng), random_targets(edit rng))
  var forecaster = Forecaster(targets), seen = Map<List<Shape>, Int>()
  for made in 0..=board.gluings.size {
    position = board.after(made)
    forecast = forecaster.forecast(position) else continue
    pieces = Topology(position).pieces
    lead = points(pieces, targets[0]) - points(pieces, targets[1])
    to_come = best_margin(open_shapes(position), made % 2, targets, edit seen)
    expect forecast == from_result(lead + to_come)
  }
}
