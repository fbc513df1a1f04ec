// All that matters about a piece for the rest of a game. Either twist is allowed between any two
// free edges, so it makes no difference which edges are on a rim, or which way round they go.
import ./board { Board }
import ./groups { distinct, leaders }
import ./surface { Surface }
import ./topology { Topology }

// A piece is the surface `capped` with some holes in it. `rims` has the number of free edges round
// each hole, shortest first.
pub data Shape { capped: Surface, rims: List<Int> }

// The pieces that still have free edges.
pub fn open_shapes(board: Board) -> List<Shape> {
  made = Topology(board)
  corners = made.corner_groups
  free = board.free_edges().map(edge => made.edges[edge])
  loops = leaders(corners.size, free.map(edge => (corners[edge.tail], corners[edge.head])))
  made.pieces.filter(piece => piece.free_edges > 0).map(piece => {
    own = free.filter(edge => piece.polygons.has(edge.polygon))
    holes = own.map(edge => loops[corners[edge.tail]])
    rims = distinct(holes).map(hole => Int(holes.count(other => other == hole)))
    Shape { capped: piece.capped(), rims: rims.sorted() }
  })
}

// What one gluing leaves: the pieces that are still open, and the one that it closed, if any.
pub data Sequel { open: List<Shape>, closed: Surface? }

// All that one more gluing could leave. Some may come twice.
pub fn sequels(open: [Shape]) -> List<Sequel> {
  var found = List<Sequel>()
  for i, one in open {
    others = without(open, i)
    for made in glued_to_itself(one) { found.push(sequel(others, made)) }
    for j in 0..i {
      for made in glued_together(one, others[j]) { found.push(sequel(without(others, j), made)) }
    }
  }

  found
}

fn sequel(others: [Shape], made: Shape) -> Sequel {
  if made.rims.is_empty() {
    return Sequel { open: in_order(others), closed: made.capped }
  }

  Sequel { open: in_order(others + [made]), closed: none }
}

// So that two positions with the same pieces are equal.
fn in_order(open: [Shape]) -> List<Shape> {
  open.sorted_by(shape => (shape.capped.euler, shape.capped.is_one_sided, shape.rims[..]))
}

fn glued_to_itself(shape: Shape) -> List<Shape> {
  Surface { euler, is_one_sided } = shape.capped
  var made = List<Shape>()
  for i, rim in shape.rims {
    others = without(shape.rims, i)

    // Two edges of one rim either split it in two, or add a cross-cap.
    for between in 0..rim / 2 {
      made.push(Shape(euler, is_one_sided, copy others + [between, rim - 2 - between]))
    }

    if rim >= 2 { made.push(Shape(euler - 1, true, others + [rim - 2])) }

    // A bridge between two rims is a handle, which may be twisted.
    for j in 0..i {
      rims = without(others, j) + [rim + others[j] - 2]
      made.push(Shape(euler - 2, true, rims))
      if not is_one_sided { made.push(Shape(euler - 2, false, rims)) }
    }
  }

  made
}

// Two pieces make their connected sum, whichever the twist.
fn glued_together(one: Shape, other: Shape) -> List<Shape> {
  euler = one.capped.euler + other.capped.euler - 2
  is_one_sided = one.capped.is_one_sided or other.capped.is_one_sided
  var made = List<Shape>()
  for i, rim in one.rims {
    for j, other_rim in other.rims {
      rims = without(one.rims, i) + without(other.rims, j) + [rim + other_rim - 2]
      made.push(Shape(euler, is_one_sided, rims))
    }
  }

  made
}

fn Shape.new(euler: Int, is_one_sided: Bool, rims: [Int]) -> Shape {
  Shape { capped: Surface { euler, is_one_sided }, rims: rims.filter(rim => rim > 0).sorted() }
}

fn without<T: Copy>(items: [T], index: Size) -> List<T> { items[..index] + items[index + 1..] }
