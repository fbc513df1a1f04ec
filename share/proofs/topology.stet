// The lemmas by which topology.stet meets definitions.stet.
part of topology

proof fn pieces_are_the_groups(groups: [Int], found: [Int], pieces: [Piece]) {
  require found.all_distinct(it => it), every group: Int { found.has(group) == groups.has(group) }
  require pieces.size == found.size
  require every i, piece in pieces { is_group(groups, found[i], piece.polygons) }
  claim are_the_groups(groups, pieces)
}

// An edge has its own number, and ends at a corner of its own polygon.
spec fn are_numbered(edges: [Edge], polygon_count: Int) -> Bool {
  every i, edge in edges {
    edge.tail == i
      and 0 <= edge.polygon < polygon_count
      and 0 <= edge.head < edges.size
      and edges[edge.head].polygon == edge.polygon
  }
}

// ## Counts

proof fn free_edges_are_counted(edges: [Edge], gluings: [Gluing], free: [Edge], polygons: [Int]) {
  require free == edges.filter(edge => is_free(gluings, edge))
  claim free.count(edge => polygons.has(edge.polygon)) == count_free(edges, gluings, polygons)
}

// Each gluing takes two free edges from one piece, and none from any other.
proof fn seams_pair_edges(
  edges: [Edge],
  gluings: [Gluing],
  groups: [Int],
  leader: Int,
  polygons: [Int],
) {
  require are_numbered(edges, groups.size), share_no_edge(gluings)
  require polygons_match(edges, gluings, groups), is_group(groups, leader, polygons)
  claim edges.count(edge => polygons.has(edge.polygon))
    == count_free(edges, gluings, polygons) + 2 * count_seams(edges, gluings, polygons)

  if gluings.last() is some(last) {
    earlier = gluings[..gluings.size - 1]
    seams_pair_edges(edges, earlier, groups, leader, polygons)

    // The last gluing takes its first edge, and then its second.
    count_differs_at(
      edges,
      last.first,
      edge => polygons.has(edge.polygon) and is_free(earlier, edge),
      edge => polygons.has(edge.polygon) and is_free(earlier, edge) and edge.tail != last.first,
    )
    count_differs_at(
      edges,
      last.second,
      edge => polygons.has(edge.polygon) and is_free(earlier, edge) and edge.tail != last.first,
      edge => polygons.has(edge.polygon) and is_free(gluings, edge),
    )
  }
}

spec fn leaders_stay_in_piece(edges: [Edge], corners: [Int], groups: [Int]) -> Bool {
  corners.size == edges.size and every i, leader in corners {
    0 <= leader < edges.size
      and corners[leader] == leader
      and groups.get(edges[leader].polygon) == groups.get(edges[i].polygon)
  }
}

// Corners only merge within a piece, as coloring each corner by its piece shows.
proof fn merges_stay_in_piece(edges: [Edge], gluings: [Gluing], corners: [Int], groups: [Int]) {
  require are_numbered(edges, groups.size)
  require are_merged_corners(edges, gluings, corners), polygons_match(edges, gluings, groups)
  claim leaders_stay_in_piece(edges, corners, groups)

  colors = edges.map(edge => groups[edge.polygon])
  prove corners_match(edges, gluings, colors)
  prove follows_leaders(corners, colors)
  prove follows_leaders(corners, corners)
}

proof fn one_leader_each(edges: [Edge], corners: [Int], polygons: [Int], found: [Int]) {
  require corners.size == edges.size, every i, edge in edges { edge.tail == i }
  require found.all_distinct(it => it)
  require every corner in found {
    edges.get(corner) is some(edge) and starts_at_leader(corners, polygons, edge)
  }

  require every edge in edges {
    if starts_at_leader(corners, polygons, edge) { found.has(edge.tail) }
  }

  claim found.size == edges.count(edge => starts_at_leader(corners, polygons, edge))

  leading = edges.filter(edge => starts_at_leader(corners, polygons, edge))
  pigeonhole(leading, edge => edge.tail, found)
  pigeonhole(found, it => it, leading.map(edge => edge.tail))
}

// ## One side or two
// The code asks whether an ant can walk from a polygon's front to its back, and the definition asks
// whether turning polygons over can undo every twist.

spec fn faces_match(edges: [Edge], gluings: [Gluing], colors: [Int]) -> Bool {
  every gluing in gluings { faces_match_at(edges, gluing, colors) }
}

spec fn faces_match_at(edges: [Edge], gluing: Gluing, colors: [Int]) -> Bool {
  opaque

  (some(one), some(other)) = (edges.get(gluing.first), edges.get(gluing.second)) else return false
  twist = if gluing.twist is :straight { 0 } else { 1 }
  colors.get(2 * one.polygon) == colors.get(2 * other.polygon + twist)
    and colors.get(2 * one.polygon + 1) == colors.get(2 * other.polygon + 1 - twist)
}

spec fn are_joined_faces(edges: [Edge], gluings: [Gluing], faces: [Int]) -> Bool {
  faces_match(edges, gluings, faces) and every colors: List<Int> {
    if colors.size == faces.size and faces_match(edges, gluings, colors) {
      follows_leaders(faces, colors)
    }
  }
}

proof fn sidedness_is_right(
  edges: [Edge],
  gluings: [Gluing],
  faces: [Int],
  groups: [Int],
  leader: Int,
  polygons: [Int],
) {
  require are_numbered(edges, groups.size), are_connected_polygons(edges, gluings, groups)
  require faces.size == 2 * groups.size, are_joined_faces(edges, gluings, faces)
  require groups.has(leader), is_group(groups, leader, polygons)
  claim (faces.get(2 * leader) == faces.get(2 * leader + 1))
    != can_be_oriented(edges, gluings, polygons)

  prove every turned: List<Int> {
    if undoes_twists(edges, gluings, polygons, turned) {
      faces[2 * leader] != faces[2 * leader + 1]
    }
  } by {
    top_is_not_bottom(edges, gluings, faces, groups, leader, polygons, turned)
  }

  if faces[2 * leader] != faces[2 * leader + 1] {
    two_sides_orient(edges, gluings, faces, groups, leader, polygons)
  }
}

// Once the twists are undone, paint the piece's top. An ant that starts on paint stays on it.
proof fn top_is_not_bottom(
  edges: [Edge],
  gluings: [Gluing],
  faces: [Int],
  groups: [Int],
  leader: Int,
  polygons: [Int],
  turned: [Int],
) {
  require are_numbered(edges, groups.size), polygons_match(edges, gluings, groups)
  require faces.size == 2 * groups.size, are_joined_faces(edges, gluings, faces)
  require groups.get(leader) == leader, is_group(groups, leader, polygons)
  require undoes_twists(edges, gluings, polygons, turned)
  claim faces[2 * leader] != faces[2 * leader + 1]

  paint = range_list(0, faces.size).map(face => {
    Int(polygons.has(face / 2) and turned.has(face / 2) == (face % 2 == 1))
  })

  prove every polygon in 0..groups.size {
    paint[2 * polygon] == Int(polygons.has(polygon) and not turned.has(polygon))
      and paint[2 * polygon + 1] == Int(polygons.has(polygon) and turned.has(polygon))
  }

  // Paint meets paint at every seam.
  prove faces_match(edges, gluings, paint)
}

// Turn over each polygon whose front isn't on the side that the leader's front is on.
proof fn two_sides_orient(
  edges: [Edge],
  gluings: [Gluing],
  faces: [Int],
  groups: [Int],
  leader: Int,
  polygons: [Int],
) {
  require are_numbered(edges, groups.size), are_connected_polygons(edges, gluings, groups)
  require faces.size == 2 * groups.size, faces_match(edges, gluings, faces)
  require groups.get(leader) == leader, is_group(groups, leader, polygons)
  require faces[2 * leader] != faces[2 * leader + 1]
  claim can_be_oriented(edges, gluings, polygons)

  (top, bottom) = (faces[2 * leader], faces[2 * leader + 1])
  marks = range_list(0, groups.size).map(polygon => Int(lies_between(faces, polygon, top, bottom)))
  prove polygons_match(edges, gluings, marks)

  // The piece is connected, so all its polygons have the same two sides as its leader.
  prove follows_leaders(groups, marks)
  prove every polygon in polygons { lies_between(faces, polygon, top, bottom) }
  turned = polygons.filter(polygon => faces.get(2 * polygon) != top)
  prove undoes_twists(edges, gluings, polygons, turned)
}

spec fn lies_between(faces: [Int], polygon: Int, top: Int, bottom: Int) -> Bool {
  (faces.get(2 * polygon) == top and faces.get(2 * polygon + 1) == bottom)
    or (faces.get(2 * polygon) == bottom and faces.get(2 * polygon + 1) == top)
}
