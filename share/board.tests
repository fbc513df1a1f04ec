import random

// Reads polygons that are written as "a b c, d e f".
pub fn polygons_from(text: Str) -> List<Polygon> {
  text.split(',').list().map(part => {
    labels = part.words().list().map(word => Label.of(word) else panic("not a label"))
    Polygon.of(labels) else panic("not a polygon")
  })
}

pub fn straight(first: Size, second: Size) -> Gluing { Gluing { first, second, twist: :straight } }
pub fn reversed(first: Size, second: Size) -> Gluing { Gluing { first, second, twist: :reversed } }

pub fn board_from(polygons: Str, gluings: [Gluing] = []) -> Board {
  var board = Board(polygons_from(polygons))
  for gluing in gluings {
    board = board.glued(gluing) else panic("those edges aren't free")
  }

  board
}

// Polygons with these numbers of sides, for a test that reads no label.
pub fn blank_board(sides: [Int], gluings: [Gluing] = []) -> Board {
  board_from(sides.map(count => "x ".repeat(count)).join(","), gluings)
}

// Glues edge 0 to 1, 2 to 3 and so on, all straight.
pub fn neighbors_glued(moves: Size) -> List<Gluing> {
  List.filled_by(moves, move => straight(2 * move, 2 * move + 1))
}

// These are small enough for a test to try every position.
pub const eight_edges: List<Text> = [
  "a b c d e f g h",
  "a b c d e f, g h",
  "a b c, d e f g h",
  "a b c d, e f g h",
  "a b, c d e f, g h",
  "a b c, d e, f g h",
  "a b, c d, e f, g h",
]

pub fn next_boards(board: Board) -> List<Board> {
  board.legal_gluings().map(gluing => board.glued(gluing) else panic("it's legal"))
}

// A finished game on 1 to 6 polygons of any size. Most gluings are straight and join edges that are
// close, since a piece that's glued anyhow soon has too many cross-caps to be any target.
pub fn random_board(edit rng: random.Rng) -> Board {
  var sides = List.filled_by(1 + rng.below(max_polygons), _ => 2 + rng.below(max_sides - 1))
  if sides.sum() % 2 == 1 {
    sides[0] += if sides[0] == max_sides { -1 } else { 1 }
  }

  var board = blank_board(sides)
  while not board.is_complete() {
    var free = board.free_edges()
    at = rng.below(free.size)
    first = free.remove(at)
    second = free[(at + rng.below([1, 1, 3, free.size][rng.below(4)])) % free.size]
    twist: Twist = if rng.below(10) == 0 { :reversed } else { :straight }
    board = board.glued(Gluing { first, second, twist }) else panic("both are free")
  }

  board
}

test "the legal gluings go by first edge, then second edge, then twist" {
  expect board_from("a b c, d e", [straight(3, 1)]).legal_gluings() == [
    straight(0, 2), reversed(0, 2), straight(0, 4), reversed(0, 4), straight(2, 4), reversed(2, 4),
  ]
}

test "an edge can't be glued twice, whichever way round" {
  board = board_from("a b c d", [straight(0, 2)])
  expect board.glued(reversed(each(0, 2), 1)) is none
  expect board.glued(straight(1, each(0, 2))) is none
  expect board.glued(straight(3, 1)) is not none
}

test "an edge can't be glued to itself, or to one that isn't there" {
  board = board_from("a b c, d e f")
  expect board.glued(straight(1, each(1, 6))) is none
  expect board.glued(straight(1, 5)) is not none
}

test "the seats take turns, starting with the first" {
  board = board_from("a b c d", [straight(0, 2), straight(1, 3)])
  expect List.filled_by(3, made => board.after(made).mover()) == [0, 1, 0]
}

test "a board is complete once no edge is free" {
  expect not board_from("a b c d", [straight(0, 2)]).is_complete()
  expect board_from("a b c d", [straight(0, 2), straight(1, 3)]).is_complete()
}
