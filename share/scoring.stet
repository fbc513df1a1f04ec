// Points, and who has won.
import ./board { Seat }
import ./surface { Target }
import ./topology { Piece }

pub type Status = to_move(Seat) | won(Seat) | drawn | stopped

pub fn scores(piece: Piece, target: Target) -> Bool { piece.surface() == target.surface() }

pub fn points(pieces: [Piece], target: Target) -> Int {
  // A point for each piece that has no free edges and is the target, and for nothing else.
  claim result == pieces.count(piece => {
    piece.free_edges == 0
      and piece.is_one_sided == target.is_one_sided
      and piece.corners - piece.edges + piece.polygons.size == target.euler
  })

  pieces.count(piece => scores(piece, target))
}

pub fn outcome(first_points: Int, second_points: Int) -> Status {
  if first_points == second_points { return :drawn }
  :won(if first_points > second_points { 0 } else { 1 })
}
