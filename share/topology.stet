// What a board's gluings have made: which corners have merged, and what each piece is. Nothing here
// reads a label, only how many sides each polygon has.
import ./board { Board, Gluing, share_no_edge }
import ./definitions {
  are_merged_corners, are_connected_polygons, are_the_groups, can_be_oriented, corners_match,
  count_free, count_seams, ends_match, follows_leaders, go_round, is_described, is_free, is_group,
  is_topology_of, polygons_match, starts_at_leader, undoes_twists,
}
import ./groups { Link, agrees_across, distinct, leaders, members }
import ./surface { Surface }

part proofs/topology

// An edge runs clockwise from its `tail` to its `head`. A corner has the number of the edge that
// starts at it.
pub data Edge { polygon: Int, tail: Int, head: Int }

// Some polygons that gluings connect. Merged corners count once, and so does a glued pair of edges.
// `boundaries` is the number of loops that its free edges form.
pub data Piece {
  polygons: List<Int>,
  corners: Int,
  edges: Int,
  free_edges: Size,
  boundaries: Int,
  is_one_sided: Bool,
}

pub fn Piece.euler(self) -> Int { @corners - @edges + @polygons.size }

// The closed surface that this is, or none while it has free edges.
pub fn Piece.surface(self) -> Surface? {
  if @free_edges > 0 { return none }
  Surface { euler: @euler(), is_one_sided: @is_one_sided }
}

// The closed surface that this would be with a disc over each of its holes.
pub fn Piece.capped(self) -> Surface {
  Surface { euler: @euler() + @boundaries, is_one_sided: @is_one_sided }
}

pub fn Piece.name(self) -> Text {
  match (@capped().euler, @boundaries) {
    (_, 0) => @capped().name()
    (2, 1) => "Disc"
    (2, 2) => "Cylinder"
    (1, 1) => "Möbius band"
    (_, holes) => "{@capped().name()} with {holes.with_noun("hole", "holes")}"
  }
}

// `corner_groups` has, for each corner, the first of those that it has merged with. `piece_groups`
// is the same for each polygon and those that it's connected to.
pub data Topology {
  edges: List<Edge>,
  corner_groups: List<Int>,
  piece_groups: List<Int>,
  pieces: List<Piece>,
}

pub fn Topology.new(board: Board) -> Topology {
  claim is_topology_of(board.polygons.map(it => it.size), board.gluings, result)

  work_out(board.sides(), board.gluings)
}

pub fn piece_with_edge(board: Board, edge: Size) -> Piece {
  made = Topology(board)
  polygon = made.edges[edge].polygon
  made.pieces.first_where(piece => piece.polygons.has(polygon))
    else panic("every polygon is in a piece")
}

// Two boards that differ only in their labels have the same pieces, and so give the same points.
pub proof fn labels_make_no_difference(one: Board, other: Board) {
  require one.polygons.map(polygon => polygon.size) == other.polygons.map(polygon => polygon.size)
  require one.gluings == other.gluings

  claim if Topology(one) returns made and Topology(other) returns relabeled { made == relabeled }
}

fn work_out(sides: [Size], gluings: [Gluing]) -> Topology {
  proved require share_no_edge(gluings)
  claim is_topology_of(sides, gluings, result)

  edges = edges_of(sides)
  free = free_edges(edges, gluings)
  joined = Joined(sides.size, edges, free, gluings)
  proof merges_stay_in_piece(edges, gluings, joined.corners, joined.polygons)
  found = distinct(joined.polygons)
  pieces = found.map(leader => piece_led_by(leader, edges, free, joined))

  proof pieces_are_the_groups(joined.polygons, found, pieces)
  prove every i, piece in pieces { is_described(edges, gluings, joined.corners, piece) } by {
    free_edges_are_counted(edges, gluings, free, piece.polygons)
    seams_pair_edges(edges, gluings, joined.polygons, found[i], piece.polygons)
    sidedness_is_right(edges, gluings, joined.faces, joined.polygons, found[i], piece.polygons)
  }

  Topology { edges, corner_groups: joined.corners, piece_groups: joined.polygons, pieces }
}

// Each of these has a leader for each thing. `loops` groups the corners along each boundary.
data Joined { corners: List<Int>, polygons: List<Int>, faces: List<Int>, loops: List<Int> }

fn Joined.new(polygon_count: Size, edges: [Edge], free: [Edge], gluings: [Gluing]) -> Joined {
  claim result.polygons.size == polygon_count and result.faces.size == 2 * polygon_count
  claim are_merged_corners(edges, gluings, result.corners)
  claim are_connected_polygons(edges, gluings, result.polygons)
  claim are_joined_faces(edges, gluings, result.faces)

  merges = all_corner_links(edges, gluings)
  Joined {
    corners: leaders(edges.size, merges),
    polygons: leaders(polygon_count, gluings.map(gluing => polygon_link(edges, gluing))),
    faces: leaders(2 * polygon_count, all_face_links(edges, gluings)),
    loops: leaders(edges.size, merges + free.map(edge => (edge.tail, edge.head))),
  }
}

fn piece_led_by(leader: Int, edges: [Edge], free: [Edge], joined: Joined) -> Piece {
  proved require are_numbered(edges, joined.polygons.size)
  proved require leaders_stay_in_piece(edges, joined.corners, joined.polygons)

  // A piece has the polygons of one connected group, and no others.
  claim every polygon, group in joined.polygons {
    result.polygons.has(polygon) == (group == leader)
  }

  // The lemmas get from these to the definitions.
  spec sides = edges.count(edge => result.polygons.has(edge.polygon))
  claim result.free_edges == free.count(edge => result.polygons.has(edge.polygon))
  claim result.edges == result.free_edges + (sides - result.free_edges) / 2
  claim result.corners
    == edges.count(edge => starts_at_leader(joined.corners, result.polygons, edge))
  claim result.is_one_sided == (joined.faces.get(2 * leader) == joined.faces.get(2 * leader + 1))

  polygons = members(joined.polygons, leader)
  own = edges.filter(edge => joined.polygons[edge.polygon] == leader)
  own_free = free.filter(edge => joined.polygons[edge.polygon] == leader)
  corners = distinct(own.map(edge => joined.corners[edge.tail]))
  proof one_leader_each(edges, joined.corners, polygons, corners)
  Piece {
    polygons,
    corners: corners.size,
    edges: own_free.size + (own.size - own_free.size) / 2,
    free_edges: own_free.size,
    boundaries: distinct(own_free.map(edge => joined.loops[edge.tail])).size,
    is_one_sided: joined.faces[front(leader)] == joined.faces[back(leader)],
  }
}

fn edges_of(sides: [Size]) -> List<Edge> {
  claim go_round(sides, result)

  var edges = List<Edge>()
  for polygon, count in sides {
    start = edges.size
    for side in 0..count {
      edges.push(Edge { polygon, tail: start + side, head: start + (side + 1) % count })
    }
  }

  edges
}

fn free_edges(edges: [Edge], gluings: [Gluing]) -> List<Edge> {
  claim result == edges.filter(edge => is_free(gluings, edge))

  edges.filter(edge => not gluings.any(gluing => gluing.has(edge.tail)))
}

fn polygon_link(edges: [Edge], gluing: Gluing) -> Link {
  (edges[gluing.first].polygon, edges[gluing.second].polygon)
}

fn all_corner_links(edges: [Edge], gluings: [Gluing]) -> List<Link> {
  claim every colors: List<Int> {
    agrees_across(result, colors) == corners_match(edges, gluings, colors)
  }

  gluings.flat_map(gluing => corner_links(edges, gluing))
}

// Two polygons that meet face up run opposite ways along their seam, so each tail meets a head.
fn corner_links(edges: [Edge], gluing: Gluing) -> List<Link> {
  claim every colors: List<Int> {
    agrees_across(result, colors) == ends_match(edges, gluing, colors)
  }

  (one, other) = (edges[gluing.first], edges[gluing.second])
  match gluing.twist {
    :straight => [(one.tail, other.head), (one.head, other.tail)]
    :reversed => [(one.tail, other.tail), (one.head, other.head)]
  }
}

fn all_face_links(edges: [Edge], gluings: [Gluing]) -> List<Link> {
  claim every colors: List<Int> {
    agrees_across(result, colors) == faces_match(edges, gluings, colors)
  }

  gluings.flat_map(gluing => face_links(edges, gluing))
}

// Where an ant gets to by walking over the seam. A piece is one-sided if the ant can walk from a
// polygon's front to its back.
fn face_links(edges: [Edge], gluing: Gluing) -> List<Link> {
  claim every colors: List<Int> {
    agrees_across(result, colors) == faces_match_at(edges, gluing, colors)
  }

  (one, other) = polygon_link(edges, gluing)
  match gluing.twist {
    :straight => [(front(one), front(other)), (back(one), back(other))]
    :reversed => [(front(one), back(other)), (back(one), front(other))]
  }
}

fn front(polygon: Int) -> Int { 2 * polygon }
fn back(polygon: Int) -> Int { 2 * polygon + 1 }
