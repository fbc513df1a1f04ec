// Tells what each of a game's moves did, and who should have won.
import ../../share/board { Board, Gluing, Seat }
import ../../share/forecasts { Forecast }
import ../../share/groups
import ../../share/reach
import ../../share/review { Review }
import ../../share/surface { Target }
import ../../share/topology { Piece, Topology, piece_with_edge }
import ./diagram { labels_of, polygon_names }

// `forecasts` goes by position, and is empty unless the game was reviewed.
pub data Story { steps: List<Step>, forecasts: List<Forecast?> }

// `piece` is the one that has the new seam, as it was just after the move. `lost` has the seats
// whose targets the move lost. It has a `better` move just if it was a mistake.
pub data Step {
  key number: Size,
  mover: Seat,
  gluing: Text,
  piece: Piece,
  effects: List<Text>,
  lost: List<Seat>,
  better: BetterMove?,
}

// `board` is the one that this move would have left.
pub data BetterMove { gluing: Text, board: Board }

// `tracked` has, by seat, the targets whose loss is to be told. `reviewed` has both targets, if
// forecasts and mistakes are to be.
pub data StoryTargets { tracked: List<Target?> = [], reviewed: [Target; 2]? = none }

pub fn Story.new(board: Board, targets: StoryTargets = StoryTargets {}) -> Story {
  review = targets.reviewed.map(both => Review(board, both))
  steps = List.filled_by(board.gluings.size, made => {
    better = if review is some(found) { found.better_moves[made] } else { none }
    step(board.after(made), board.after(made + 1), targets.tracked, better)
  })

  Story { steps, forecasts: review?.forecasts else [] }
}

fn step(before: Board, after: Board, tracked: [Target?], better: Gluing?) -> Step {
  gluing = after.gluings[before.gluings.size]
  (one, other) = (piece_with_edge(before, gluing.first), piece_with_edge(before, gluing.second))
  piece = piece_with_edge(after, gluing.first)

  var effects = List<Text>()
  if one != other {
    effects.push("Joins {polygon_names(one)} to {polygon_names(other)}.")
  }

  effects.push(merges(Topology(before).corner_groups, Topology(after).corner_groups))
  if piece.is_one_sided and not one.is_one_sided and not other.is_one_sided {
    effects.push("Makes the piece one-sided.")
  }

  if piece.free_edges == 0 { effects.push("Closes the piece.") }

  var lost = List<Seat>()
  for seat, known in tracked {
    if known is some(target) and reach.loses(before, after, target) { lost.push(seat) }
  }

  Step {
    number: after.gluings.size,
    mover: before.mover(),
    gluing: in_words(after, gluing),
    piece,
    effects,
    lost,
    better: better.map(instead => BetterMove(before, instead)),
  }
}

fn BetterMove.new(before: Board, gluing: Gluing) -> BetterMove {
  board = before.glued(gluing) else panic("a better move is legal")
  BetterMove { gluing: in_words(board, gluing), board }
}

fn in_words(board: Board, gluing: Gluing) -> Text {
  labels = labels_of(board)
  "{labels[gluing.first]} to {labels[gluing.second]}, {gluing.twist.name}"
}

// The corners go by the numbers that they had before the move.
fn merges(before: [Int], after: [Int]) -> Text {
  var merged = List<Text>()
  for leader in groups.distinct(after) {
    parts = groups.distinct(groups.members(after, leader).map(corner => before[corner]))
    if parts.size > 1 { merged.push(parts.map(corner => "{corner + 1}").join(" = ")) }
  }

  if merged.is_empty() { "Merges no corners." } else { "Merges corners {merged.join(" and ")}." }
}
