// The lemmas by which topology.stet meets definitions.stet.
part of topology

proof fn pieces_are_the_groups(groups: [Int], found: [Int], pieces: [Piece]) {
  require found.all_distinct(it => it), every group: Int { found.has(group) == groups.has(group) }
  require pieces.size == found.size
  require every i, piece in pieces { is_group(groups, found[i], piece.polygons) }
  claim are_the_groups(groups, pieces)

  prove every polygon in 0..groups.size {
    pieces.count(piece => piece.polygons.has(polygon)) == 1
  } by {
    prove found.has(groups[polygon])
    if found.find(groups[polygon]) is some(at) {
      count_differs_at(pieces, at, piece => piece.polygons.has(polygon), _ => false)
    }
  }

  prove every i in 0..found.size { found.has(found[i]) and groups.has(found[i]) }
}
