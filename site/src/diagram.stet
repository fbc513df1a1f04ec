// What to write on a board's polygons: their names, their arrows and their corners' numbers.
import ../../share/board { Board, Gluing }
import ../../share/isolation { EdgeLabel }
import ../../share/topology { Piece, Topology }

// One side of a gluing. The two sides' arrows show which ends meet. `letter` is what both are
// called in an edge word.
pub data Seam { move: Int, partner: EdgeLabel, letter: EdgeLabel, is_backward: Bool }

// `corner` is the number on the corner where the edge starts. Merged corners share one.
pub data MarkedEdge {
  number: Size,
  label: EdgeLabel,
  seam: Seam?,
  corner: Int,
  is_corner_merged: Bool,
}

// Polygons in one piece have the same `piece`.
pub data Diagram { name: Text, piece: Int, edges: List<MarkedEdge> }

const numerals: List<Text> = ["I", "II", "III", "IV", "V", "VI"]

pub fn diagrams(board: Board) -> List<Diagram> {
  (made, labels) = (Topology(board), labels_of(board))
  var drawn = List.filled_by(board.polygons.size, i => {
    Diagram { name: numerals[i], piece: made.piece_groups[i], edges: [] }
  })

  for number, edge in made.edges {
    corner = made.corner_groups[edge.tail]
    drawn[edge.polygon].edges.push(MarkedEdge {
      number,
      label: labels[number],
      seam: seam_at(number, board.gluings, labels),
      corner: corner + 1,
      is_corner_merged: made.corner_groups.count(other => other == corner) > 1,
    })
  }

  drawn
}

fn seam_at(edge: Int, gluings: [Gluing], labels: [EdgeLabel]) -> Seam? {
  position = try gluings.find_where(gluing => gluing.has(edge))
  Gluing { first, second, twist } = gluings[position]
  Seam {
    move: position + 1,
    partner: labels[if edge == first { second } else { first }],
    letter: labels[min(first, second)],
    is_backward: twist == :straight and edge == max(first, second),
  }
}

// Every edge's label, by its number.
pub fn labels_of(board: Board) -> List<EdgeLabel> {
  board.polygons.flat_map(polygon => polygon.map(label => EdgeLabel(label)))
}

// The polygon as a textbook would write it, such as "a b a⁻¹ b⁻¹".
pub fn Diagram.word(self) -> Text { @edges.map(edge => edge.letter()).join(" ") }

fn MarkedEdge.letter(self) -> Text {
  letter = as_letter("{@seam?.letter else @label}")
  if @seam?.is_backward == true { "{letter}⁻¹" } else { letter }
}

// Without its quotes, an edge that's labeled a⁻¹ would seem to be glued to a.
fn as_letter(label: Str) -> Text {
  if label.chars.any(char => "⁻⁰¹²³⁴⁵⁶⁷⁸⁹".contains("{char}")) { "“{label}”" } else { label }
}

pub fn polygon_names(piece: Piece) -> Text { piece.polygons.map(i => copy numerals[i]).join(" + ") }

// Turning by about the golden angle keeps each move's color far from those just before it.
pub fn move_hue(move: Int) -> Int { (move * 137 + 113) % 360 }

const piece_hues = [90, 215, 335, 150, 30, 280]

pub fn piece_hue(leader: Int) -> Int { piece_hues[leader] }
