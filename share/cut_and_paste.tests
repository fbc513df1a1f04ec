// A second way to work out what a board has made, to compare with topology.stet. It shares no code
// with that, and never merges a corner. It follows the textbook's cut-and-paste argument instead: a
// piece is a sphere with some handles, cross-caps and holes, and gluings sew up the holes' rims.
import ./board {
  Board, Gluing, Twist, blank_board, board_from, eight_edges, max_polygons, max_sides, min_sides,
}
import ./topology { Piece, Topology }

// A free edge, and whether the rim that it's on goes along it clockwise.
data Letter { edge: Int, is_forward: Bool }

type Rim = List<Letter>

data Patch {
  polygons: List<Int>,
  rims: List<Rim>,
  seams: Int = 0,
  handles: Int = 0,
  cross_caps: Int = 0,
}

fn is_on(rim: Rim, edge: Int) -> Bool { rim.any(letter => letter.edge == edge) }

fn Patch.has(self, edge: Int) -> Bool { @rims.any(rim => is_on(rim, edge)) }

fn backward(word: [Letter]) -> Rim {
  word.reversed().map(letter => Letter { ..letter, is_forward: not letter.is_forward })
}

// Takes out the rim that has this edge. Returns the edge's letter, and the rest from there on.
fn Patch.open_at(edit self, edge: Int) -> (Letter, Rim) {
  rim = @rims.remove(@rims.find_where(it => is_on(it, edge)) else panic("it's free"))
  at = rim.find_where(letter => letter.edge == edge) else never
  (rim[at], rim[at + 1..] + rim[..at])
}

fn take_patch(edit patches: List<Patch>, edge: Int) -> Patch {
  patches.remove(patches.find_where(patch => patch.has(edge)) else panic("it's free"))
}

// Whether the gluing has a twist in it, as seen from the rims, which may have been turned over.
fn is_twisted(gluing: Gluing, one: Letter, other: Letter) -> Bool {
  (gluing.twist == :reversed) == (one.is_forward == other.is_forward)
}

fn sew(edit patches: List<Patch>, gluing: Gluing) {
  var patch = take_patch(edit patches, gluing.first)
  (one, rest) = patch.open_at(gluing.first)
  if rest.find_where(letter => letter.edge == gluing.second) is some(at) {
    // Within one rim, a X a Y is a cross-cap, and a X a⁻¹ Y splits the hole in two.
    if is_twisted(gluing, one, rest[at]) {
      patch.cross_caps += 1
      patch.rims.push(rest[..at] + backward(rest[at + 1..]))
    } else {
      patch.rims.push(rest[..at])
      patch.rims.push(rest[at + 1..])
    }
  } else if patch.has(gluing.second) {
    // A bridge between two holes is a handle, and a twisted one is worth two cross-caps.
    (other, others_rest) = patch.open_at(gluing.second)
    if is_twisted(gluing, one, other) {
      patch.cross_caps += 2
      patch.rims.push(rest + backward(others_rest))
    } else {
      patch.handles += 1
      patch.rims.push(rest + others_rest)
    }
  } else {
    // Two pieces make their connected sum. Turning one of them over takes out any twist.
    var added = take_patch(edit patches, gluing.second)
    (other, others_rest) = added.open_at(gluing.second)
    is_turned = is_twisted(gluing, one, other)
    patch.rims.push(rest + if is_turned { backward(others_rest) } else { others_rest })
    patch.rims += if is_turned { added.rims.map(rim => backward(rim)) } else { added.rims }
    patch.polygons += added.polygons
    patch.seams += added.seams
    patch.handles += added.handles
    patch.cross_caps += added.cross_caps
  }

  patch.seams += 1
  patch.rims.retain(rim => not rim.is_empty())
  patches.push(patch)
}

// The corners are whatever number gives this surface its Euler characteristic.
fn Patch.piece(self) -> Piece {
  free_edges = @rims.sum(rim => rim.size)
  edges = free_edges + @seams
  euler = 2 - 2 * @handles - @cross_caps - @rims.size
  Piece {
    polygons: @polygons.sorted(),
    corners: euler + edges - @polygons.size,
    edges,
    free_edges,
    boundaries: @rims.size,
    is_one_sided: @cross_caps > 0,
  }
}

pub fn sewn_pieces(board: Board) -> List<Piece> {
  var patches = List<Patch>(), start = 0
  for i, polygon in board.polygons {
    rim = List.filled_by(polygon.size, side => Letter { edge: start + side, is_forward: true })
    patches.push(Patch { polygons: [i], rims: [rim] })
    start += polygon.size
  }

  for gluing in board.gluings { sew(edit patches, gluing) }
  patches.map(patch => patch.piece()).sorted_by(piece => piece.polygons[0])
}

// Compares this board, and each that adds gluings among the edges from `from` on. Returns how many.
fn compare_all(board: Board, from: Int) -> Int {
  expect Topology(board).pieces == sewn_pieces(board)
  var compared = 1
  free = board.free_edges().filter(edge => edge >= from)
  for i, first in free {
    for second in free[i + 1..] {
      for twist in Twist.all {
        next = board.glued(Gluing { first, second, twist }) else panic("both are free")
        compared += compare_all(next, first)
      }
    }
  }

  compared
}

test "cutting and pasting agrees on every board of eight edges, finished or not" {
  polygons = eight_edges[each(0..eight_edges.size)]

  // Those are the ways to make 0, 1, 2, 3 and 4 gluings.
  expect compare_all(board_from(polygons), 0) == 1 + 56 + 840 + 3_360 + 1_680
}

type Sides = Int where min_sides <= it <= max_sides
type PolygonCount = Int where 1 <= it <= max_polygons

// With twists at random, a large piece is nearly always one-sided. So until `first_twist`, each
// gluing suits polygons that lie as `is_face_down` says, which keeps every piece two-sided.
data WholeGame {
  polygon_count: PolygonCount,
  sides: [Sides; 6],
  is_face_down: [Bool; 6],
  first_twist: u8,
  moves: [(u8, u8, Bool); 30],
}

test "cutting and pasting agrees after each move of a game of any size" (game: WholeGame) {
  sides = game.sides[..game.polygon_count]
  var board = blank_board(sides.map(count => Int(count)))
  var is_face_down = List<Bool>()  // by edge
  for i, count in sides { is_face_down.grow_by(count, game.is_face_down[i]) }

  for made, (one, other, adds_twist) in game.moves[..board.edge_count() / 2] {
    var free = board.free_edges()
    first = free.remove(Int(one) % free.size)
    second = free[Int(other) % free.size]
    is_straight =
      (is_face_down[first] == is_face_down[second]) != (adds_twist and made >= game.first_twist)
    twist: Twist = if is_straight { :straight } else { :reversed }
    board = board.glued(Gluing { first, second, twist }) else panic("both are free")
    expect Topology(board).pieces == sewn_pieces(board)
  }
}
