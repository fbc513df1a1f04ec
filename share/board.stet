// The polygons that a tutor has set out, and the gluings that have been made between their edges.
//
// Edges are numbered from 0, clockwise round the first polygon, then round the second, and so on.

import bytes { Bytes }
import json { Json }

part proofs/board

pub const max_polygons = 6
pub const min_sides = 2
pub const max_sides = 10

pub type Label = Text
  where 1 <= it.char_count() <= 3 and not it.chars.any(char => char.is_space() or char == ','),
    "A label has 1 to 3 characters, and no spaces or commas."

// The labels of a polygon's edges, clockwise.
pub type Polygon = List<Label>
  where min_sides <= it.size <= max_sides, "A polygon has 2 to 10 edges."

// Glued straight, two polygons meet face up. Reversed, one is turned over first.
pub type Twist = straight | reversed

// The student in seat 0 moves first.
pub type Seat = Int where 0 <= it <= 1

pub data Gluing { first: Size, second: Size, twist: Twist }

pub fn Gluing.has(self, edge: Int) -> Bool { @first == edge or @second == edge }

pub type Board { pub readonly polygons: List<Polygon>, pub readonly gluings: List<Gluing> }
  // A gluing joins two different edges of these polygons.
  // allow(slow-guard): A board has at most 30 gluings, and no caller can send one.
  claim every gluing in @gluings {
    gluing.first != gluing.second
      and gluing.first < count_edges(@polygons)
      and gluing.second < count_edges(@polygons)
  }
  // Each edge is glued at most once.
  // allow(slow-guard): A board has at most 30 gluings, and no caller can send one.
  claim every later in 0..@gluings.size {
    every earlier in 0..later {
      not @gluings[earlier].has(@gluings[later].first)
        and not @gluings[earlier].has(@gluings[later].second)
    }
  }

pub Board is Json, Bytes

pub fn count_edges(polygons: [Polygon]) -> Int { polygons.sum(polygon => polygon.size) }

pub fn Board.new(take polygons: List<Polygon>) -> Board { Board { polygons, gluings: [] } }

pub fn Board.edge_count(self) -> Int { count_edges(@polygons) }

pub fn Board.sides(self) -> List<Size> { @polygons.map(polygon => polygon.size) }

// Whose turn it is.
pub fn Board.mover(self) -> Seat { @gluings.size % 2 }

pub fn Board.is_complete(self) -> Bool { @gluings.size >= @edge_count() / 2 }

pub fn Board.is_free(self, edge: Int) -> Bool {
  claim result
    == (0 <= edge < count_edges(@polygons)
      and every gluing in @gluings { gluing.first != edge and gluing.second != edge })

  0 <= edge < @edge_count() and not @gluings.any(gluing => gluing.has(edge))
}

// The board with one more gluing, or none unless that joins two different free edges.
pub fn Board.glued(self, gluing: Gluing) -> Board? {
  claim (result is not none)
    == (gluing.first != gluing.second and @is_free(gluing.first) and @is_free(gluing.second))
  claim if result is some(next) {
    next.polygons == @polygons and next.gluings == @gluings + [gluing]
  }

  if gluing.first == gluing.second { return none }
  if not @is_free(gluing.first) or not @is_free(gluing.second) { return none }
  Board { polygons: copy @polygons, gluings: copy @gluings + [gluing] }
}

pub fn Board.free_edges(self) -> List<Size> {
  List.filled_by(@edge_count(), edge => Size(edge)).filter(edge => @is_free(edge))
}

// Each gluing that could come next, by first edge and then second, with straight before reversed.
pub fn Board.legal_gluings(self) -> List<Gluing> {
  free = @free_edges()
  var found = List<Gluing>()
  for i, first in free {
    for second in free[i + 1..] {
      for twist in Twist.all { found.push(Gluing { first, second, twist }) }
    }
  }

  found
}

// The board as it was after this many moves.
pub fn Board.after(self, moves: Size) -> Board {
  require moves <= @gluings.size
  claim result.polygons == @polygons and result.gluings == @gluings[..moves]

  Board { polygons: copy @polygons, gluings: copy @gluings[..moves] }
}

// Each gluing uses up two edges, so counting the gluings tells whether any edge is free.
pub proof fn free_edges_are_left(board: Board) {
  claim (2 * board.gluings.size < count_edges(board.polygons))
    == any edge: Int { board.is_free(edge) }

  edges = range_list(0, count_edges(board.polygons))
  count_unused(count_edges(board.polygons), board.gluings)
  count_range(edges, edge => is_unused(board.gluings, edge))
}

// This is what a Board claims of its gluings, for proofs that have only those.
pub spec fn share_no_edge(gluings: [Gluing]) -> Bool {
  every later, gluing in gluings {
    gluing.first != gluing.second and every earlier in 0..later {
      not gluings[earlier].has(gluing.first) and not gluings[earlier].has(gluing.second)
    }
  }
}
