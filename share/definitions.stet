// What it means for a Topology to be right. topology.stet is proved to meet these definitions. They
// call none of its code, so that a slip there can't change them too.
import ./board { Gluing }
import ./topology { Edge, Piece, Topology }

pub spec fn is_topology_of(sides: [Size], gluings: [Gluing], made: Topology) -> Bool {
  go_round(sides, made.edges)
    and are_merged_corners(made.edges, gluings, made.corner_groups)
    and made.piece_groups.size == sides.size
    and are_connected_polygons(made.edges, gluings, made.piece_groups)
    and are_the_groups(made.piece_groups, made.pieces)
    and every piece in made.pieces { is_described(made.edges, gluings, made.corner_groups, piece) }
}

// The edges go round each polygon in turn, and a polygon's last edge ends where its first starts.
pub spec fn go_round(sides: [Size], edges: [Edge]) -> Bool {
  edges.size == sides.sum() and every i, edge in edges { is_in_place(sides, i, edge) }
}

spec fn is_in_place(sides: [Size], number: Int, edge: Edge) -> Bool {
  if not (0 <= edge.polygon < sides.size) { return false }
  start = sides[..edge.polygon].sum()
  end = start + sides[edge.polygon]
  start <= number < end
    and edge.tail == number
    and edge.head == if number + 1 < end { number + 1 } else { start }
}

// ## What the gluings join
// Each definition has two halves. What a gluing joins is in one group. And nothing else is: however
// things are colored, if the colors match across every gluing, then each has its leader's color.

pub spec fn are_merged_corners(edges: [Edge], gluings: [Gluing], groups: [Int]) -> Bool {
  groups.size == edges.size and corners_match(edges, gluings, groups) and every colors: List<Int> {
    if colors.size == groups.size and corners_match(edges, gluings, colors) {
      follows_leaders(groups, colors)
    }
  }
}

pub spec fn are_connected_polygons(edges: [Edge], gluings: [Gluing], groups: [Int]) -> Bool {
  polygons_match(edges, gluings, groups) and every colors: List<Int> {
    if colors.size == groups.size and polygons_match(edges, gluings, colors) {
      follows_leaders(groups, colors)
    }
  }
}

pub spec fn follows_leaders(groups: [Int], colors: [Int]) -> Bool {
  every i, leader in groups { colors.get(leader) == colors.get(i) }
}

pub spec fn corners_match(edges: [Edge], gluings: [Gluing], colors: [Int]) -> Bool {
  every gluing in gluings { ends_match(edges, gluing, colors) }
}

// Straight is a … a⁻¹, where the two edges run opposite ways, and reversed is a … a.
pub spec fn ends_match(edges: [Edge], gluing: Gluing, colors: [Int]) -> Bool {
  opaque

  (some(one), some(other)) = (edges.get(gluing.first), edges.get(gluing.second)) else return false
  (from, to) = if gluing.twist is :straight {
    (other.head, other.tail)
  } else {
    (other.tail, other.head)
  }

  colors.get(one.tail) == colors.get(from) and colors.get(one.head) == colors.get(to)
}

pub spec fn polygons_match(edges: [Edge], gluings: [Gluing], colors: [Int]) -> Bool {
  every gluing in gluings {
    edges.get(gluing.first) is some(one)
      and edges.get(gluing.second) is some(other)
      and colors.get(one.polygon) == colors.get(other.polygon)
  }
}

// ## Pieces

// Every polygon is in exactly one piece, and a piece has each polygon of one group, once.
pub spec fn are_the_groups(groups: [Int], pieces: [Piece]) -> Bool {
  (every polygon in 0..groups.size { pieces.count(piece => piece.polygons.has(polygon)) == 1 })
    and every piece in pieces {
      any leader in groups { is_group(groups, leader, piece.polygons) }
    }
}

pub spec fn is_group(groups: [Int], leader: Int, polygons: [Int]) -> Bool {
  polygons.all_distinct(polygon => polygon)
    and every polygon: Int { polygons.has(polygon) == (groups.get(polygon) == leader) }
}

// A glued pair of edges counts once. So do merged corners, which have one leader between them.
pub spec fn is_described(edges: [Edge], gluings: [Gluing], corners: [Int], piece: Piece) -> Bool {
  piece.free_edges == count_free(edges, gluings, piece.polygons)
    and piece.edges == piece.free_edges + count_seams(edges, gluings, piece.polygons)
    and piece.corners == edges.count(edge => starts_at_leader(corners, piece.polygons, edge))
    and piece.is_one_sided != can_be_oriented(edges, gluings, piece.polygons)
}

pub spec fn count_free(edges: [Edge], gluings: [Gluing], polygons: [Int]) -> Int {
  edges.count(edge => polygons.has(edge.polygon) and is_free(gluings, edge))
}

pub spec fn is_free(gluings: [Gluing], edge: Edge) -> Bool {
  every gluing in gluings { gluing.first != edge.tail and gluing.second != edge.tail }
}

pub spec fn count_seams(edges: [Edge], gluings: [Gluing], polygons: [Int]) -> Int {
  gluings.count(gluing => edges.get(gluing.first) is some(edge) and polygons.has(edge.polygon))
}

pub spec fn starts_at_leader(corners: [Int], polygons: [Int], edge: Edge) -> Bool {
  polygons.has(edge.polygon) and corners.get(edge.tail) == edge.tail
}

// ## One side or two
// A piece is two-sided if some of its polygons can be turned over, so that no seam has a twist.

pub spec fn can_be_oriented(edges: [Edge], gluings: [Gluing], polygons: [Int]) -> Bool {
  any turned: List<Int> { undoes_twists(edges, gluings, polygons, turned) }
}

pub spec fn undoes_twists(
  edges: [Edge],
  gluings: [Gluing],
  polygons: [Int],
  turned: [Int],
) -> Bool {
  every gluing in gluings {
    if edges.get(gluing.first) is some(one)
        and edges.get(gluing.second) is some(other)
        and polygons.has(one.polygon) {
      (turned.has(one.polygon) == turned.has(other.polygon)) == (gluing.twist is :straight)
    }
  }
}
