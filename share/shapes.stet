// All that matters about a piece for the rest of a game. Either twist is allowed between any two
// free edges, so it makes no difference which edges are on a rim, or which way round they go.
import ./board { Board }
import ./groups { distinct, leaders }
import ./surface { Surface }
import ./topology { Topology }

// A piece is the surface `capped` with some holes in it. `rims` has the number of free edges round
// each hole, shortest first.
pub data Shape { capped: Surface, rims: List<Int> }

// The pieces that still have free edges.
pub fn open_shapes(board: Board) -> List<Shape> {
  made = Topology(board)
  corners = made.corner_groups
  free = board.free_edges().map(edge => made.edges[edge])
  loops = leaders(corners.size, free.map(edge => (corners[edge.tail], corners[edge.head])))
  made.pieces.filter(piece => piece.free_edges > 0).map(piece => {
    own = free.filter(edge => piece.polygons.has(edge.polygon))
    holes = own.map(edge => loops[corners[edge.tail]])
    rims = distinct(holes).map(hole => Int(holes.count(other => other == hole)))
    Shape { capped: piece.capped(), rims: rims.sorted() }
  })
}
