import ./board { Twist, blank_board, board_from, reversed, straight }

fn names(board: Board) -> List<Text> { Topology(board).pieces.map(piece => piece.name()) }

fn name_of(polygons: Str, gluings: [Gluing]) -> Text {
  names(board_from(polygons, gluings)).join(", ")
}

test "a square makes the surfaces in any textbook" {
  expect name_of("a b c d", []) == "Disc"
  expect name_of("a b c d", [straight(0, 2)]) == "Cylinder"
  expect name_of("a b c d", [reversed(0, 2)]) == "Möbius band"
  expect name_of("a b c d", [straight(0, 1), straight(2, 3)]) == "Sphere"
  expect name_of("a b c d", [straight(0, 2), straight(1, 3)]) == "Torus"
  expect name_of("a b c d", [straight(0, 2), reversed(1, 3)]) == "Klein bottle"
  expect name_of("a b c d", [reversed(0, 1), reversed(2, 3)]) == "Klein bottle"
  expect name_of("a b c d", [reversed(0, 2), reversed(1, 3)]) == "Projective plane"
}

test "turning one polygon over to meet another doesn't make a piece one-sided" {
  expect name_of("a b c, d e f", [reversed(0, 3)]) == "Disc"
  expect name_of("a b c, d e f", [reversed(0, 3), reversed(1, 4), reversed(2, 5)]) == "Sphere"
  expect name_of("a b c, d e f", [reversed(0, 3), straight(1, 4)]) == "Möbius band"
}

test "each piece is counted by itself" {
  gluings = [reversed(0, 1), straight(2, 4), straight(3, 5)]
  expect name_of("a b, c d e f g, h i j", gluings) == "Projective plane, Torus with 1 hole, Disc"
}

// ## Against published counts

// Every way to finish the board.
pub fn endings(board: Board) -> List<Board> {
  free = free_edges(edges_of(board.sides()), board.gluings)
  if free.is_empty() { return [board] }
  var found = List<Board>()
  for other in free[1..] {
    for twist in Twist.all {
      gluing = Gluing { first: free[0].tail, second: other.tail, twist }
      found.append(endings(board.glued(gluing) else panic("both are free")))
    }
  }

  found
}

fn tally(polygons: Str) -> List<Text> {
  var counts = Map<Text, Int>()
  for ending in endings(board_from(polygons)) { counts.get_or_insert(names(ending)[0], 0) += 1 }
  counts.map((name, count) => "{name}: {count}").sorted()
}

// The two-sided counts are Harer and Zagier's numbers, and the one-sided ones are Ledoux's.
test "the 1,680 ways to close an octagon give each surface as often as they're known to" {
  expect tally("a b c d e f g h") == [
    "4-cross-cap surface: 488", "Double torus: 21", "Dyck's surface: 690", "Klein bottle: 304",
    "Projective plane: 93", "Sphere: 14", "Torus: 70",
  ]
}

// ## On generated boards

type Sides = Int where 2 <= it <= 6
pub data Sample { sides: [Sides; 4], moves: List<(u8, u8, Twist)> }

pub fn Sample.board(self) -> Board {
  var board = blank_board(@sides.map(count => Int(count)))
  for (one, other, twist) in @moves {
    var free = free_edges(edges_of(board.sides()), board.gluings)
    if free.size < 2 { break }
    first = free.remove(Int(one) % free.size).tail
    second = free[Int(other) % free.size].tail
    board = board.glued(Gluing { first, second, twist }) else panic("both are free")
  }

  board
}

test "every piece is a surface that exists, and the pieces add up to the board" (sample: Sample) {
  board = sample.board()
  pieces = Topology(board).pieces
  for piece in pieces {
    Surface { euler, is_one_sided } = piece.capped()
    expect if is_one_sided { euler <= 1 } else { euler <= 2 and euler % 2 == 0 }
    expect (piece.boundaries == 0) == (piece.free_edges == 0)
  }

  expect pieces.flat_map(piece => piece.polygons).sorted() == [0, 1, 2, 3]
  expect pieces.sum(piece => piece.edges) == board.edge_count() - board.gluings.size
}

// The same gluings, with the polygons set out in the opposite order, and each one turned round by
// some steps and perhaps turned over.
fn rearranged(board: Board, steps: [u8; 4], is_flipped: [Bool; 4]) -> Board {
  (sides, edges) = (board.sides(), edges_of(board.sides()))
  places = edges.map(edge => {
    side = edge.tail - sides[..edge.polygon].sum()
    turned = Int(steps[edge.polygon]) + if is_flipped[edge.polygon] { -side } else { side }
    sides[edge.polygon + 1..].sum() + turned.floor_mod(sides[edge.polygon])
  })

  var moved = blank_board(sides.reversed().map(count => Int(count)))
  for gluing in board.gluings {
    (one, other) = polygon_link(edges, gluing)
    (first, second) = (places[gluing.second], places[gluing.first])
    is_straight = (gluing.twist == :straight) == (is_flipped[one] == is_flipped[other])
    twist: Twist = if is_straight { :straight } else { :reversed }
    moved = moved.glued(Gluing { first, second, twist }) else panic("both are free")
  }

  moved
}

test "it doesn't matter where the labels start, or which way round they go" (
  sample: Sample,
  steps: [u8; 4],
  is_flipped: [Bool; 4],
) {
  board = sample.board()
  expect names(rearranged(board, steps, is_flipped)).sorted() == names(board).sorted()
}
