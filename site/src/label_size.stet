// How large to draw an edge's label. The page doesn't measure a label, so this goes by its
// characters. board_view.css has the sizes.
import unicode
import ../../share/board { Board }

pub type LabelSize = large | medium | small

// With more sides than a hexagon, an edge's label has little room before the next polygon's.
const max_few_sides = 6

// Even there, two capitals with two more for their partner fit at the medium size.
const max_breadth = 4

pub fn has_few_sides(board: Board) -> Bool { board.sides().all(count => count <= max_few_sides) }

// `partner` is the label that's written after a glued edge's own, and is "" for a free edge.
pub fn label_size(label: Str, partner: Str, has_room: Bool) -> LabelSize {
  if not has_room and breadth(label) + breadth(partner) > max_breadth { return :small }
  if label.char_count() > 1 { :medium } else { :large }
}

// Roughly how much wider a label is than one of small letters and digits. A capital adds 1, and a
// wide character, such as 边, adds 2.
fn breadth(label: Str) -> Int {
  label.chars.list().sum(char => if unicode.is_lower(char) or char.is_digit() {
    0
  } else {
    unicode.char_width(char)
  })
}
