// Tells what each of a board's moves did.
import ../../share/board { Board }
import ../../share/groups
import ../../share/topology { Piece, Topology, piece_with_edge }
import ./diagram { labels_of, polygon_names }

// `piece` is the one that has the new seam, as it was just after the move.
pub data Step { key number: Size, gluing: Text, piece: Piece, effects: List<Text> }

pub fn steps(board: Board) -> List<Step> {
  List.filled_by(board.gluings.size, made => step(board.after(made), board.after(made + 1)))
}

fn step(before: Board, after: Board) -> Step {
  (gluing, labels) = (after.gluings[before.gluings.size], labels_of(after))
  (one, other) = (piece_with_edge(before, gluing.first), piece_with_edge(before, gluing.second))
  piece = piece_with_edge(after, gluing.first)

  var effects = List<Text>()
  if one != other {
    effects.push("Joins {polygon_names(one)} to {polygon_names(other)}.")
  }

  effects.push(merges(Topology(before).corner_groups, Topology(after).corner_groups))
  if piece.is_one_sided and not one.is_one_sided and not other.is_one_sided {
    effects.push("Makes the piece one-sided.")
  }

  if piece.free_edges == 0 { effects.push("Closes the piece.") }
  Step {
    number: after.gluings.size,
    gluing: "{labels[gluing.first]} to {labels[gluing.second]}, {gluing.twist.name}",
    piece,
    effects,
  }
}

// The corners go by the numbers that they had before the move.
fn merges(before: [Int], after: [Int]) -> Text {
  var merged = List<Text>()
  for leader in groups.distinct(after) {
    parts = groups.distinct(groups.members(after, leader).map(corner => before[corner]))
    if parts.size > 1 { merged.push(parts.map(corner => "{corner + 1}").join(" = ")) }
  }

  if merged.is_empty() { "Merges no corners." } else { "Merges corners {merged.join(" and ")}." }
}
