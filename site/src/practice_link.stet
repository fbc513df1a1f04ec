// A position in Practice's address. Its gluings are written as "a c straight,b d reversed".
import ../../share/board { Board, Gluing, Polygon, Twist }
import ../../share/setting_out
import ./diagram { labels_of }
import ./polygon_text { join_lines, lines_in, spare_labels, words_in }

// A board has no names or targets, so the link can't carry any.
pub fn address_of(board: Board) -> Href {
  // An old game may have labels that Practice refuses, and retyping one would clear the gluings.
  is_allowed = setting_out.problem_with(board.polygons) is none
  labels = if is_allowed { typed_labels(board) } else { spare_labels([], board.edge_count()) }

  sides = board.sides()
  polygons =
    List.filled_by(sides.size, i => labels[sides[..i].sum()..sides[..i + 1].sum()].join(" "))
  gluings = board.gluings.map(it => "{labels[it.first]} {labels[it.second]} {it.twist.name}")
  "/practice?polygons={join_lines(polygons)}&gluings={join_lines(gluings)}"
}

// Returns none unless all the gluings can be made.
pub fn read_gluings(polygons: [Polygon], gluings: Str) -> Board? {
  var board = Board(polygons)
  if gluings.is_blank() { return board }

  labels = typed_labels(board)
  for line in lines_in(gluings) {
    [first, second, twist] = words_in(line) else return none
    board = try board.glued(Gluing {
      first: try labels.find(first),
      second: try labels.find(second),
      twist: try Twist.from_name(twist),
    })
  }

  board
}

// An address is read back, so it has each label just as it was typed.
fn typed_labels(board: Board) -> List<Text> { labels_of(board).map(label => Text(label)) }
