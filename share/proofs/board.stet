// The lemma behind `free_edges_are_left`.
part of board

spec fn is_unused(gluings: [Gluing], edge: Int) -> Bool {
  every gluing in gluings { gluing.first != edge and gluing.second != edge }
}

proof fn count_unused(edge_count: Int, gluings: [Gluing]) {
  require edge_count >= 0, share_no_edge(gluings)
  require every gluing in gluings { gluing.first < edge_count and gluing.second < edge_count }
  claim range_list(0, edge_count).count(edge => is_unused(gluings, edge))
    == edge_count - 2 * gluings.size

  if gluings.last() is some(last) {
    (edges, earlier) = (range_list(0, edge_count), gluings[..gluings.size - 1])
    count_unused(edge_count, earlier)
    count_differs_at(
      edges,
      last.first,
      edge => is_unused(earlier, edge),
      edge => is_unused(earlier, edge) and edge != last.first,
    )
    count_differs_at(
      edges,
      last.second,
      edge => is_unused(earlier, edge) and edge != last.first,
      edge => is_unused(gluings, edge),
    )
  }
}
