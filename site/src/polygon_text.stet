// Polygons as people type them: a line of labels for each, with commas between them in an address.
import unicode
import ../../share/board { Label, Polygon, max_sides, min_sides }
import ../../share/isolation { EdgeLabel }
import ../../share/setting_out

pub table Preset | title: Str       | polygons: Str {
  square         | "Square"         | "a b c d"
  octagon        | "Octagon"        | "a b c d e f g h"
  two_hexagons   | "Two hexagons"   | "a b c d e f,g h i j k l"
  three_squares  | "Three squares"  | "a b c d,e f g h,i j k l"
  four_triangles | "Four triangles" | "a b c,d e f,g h i,j k l"
  mixed          | "Mixed bag"      | "a b,c d e,f g h i,j k l m n,o p q r s t"
}

pub type Reading = ready(List<Polygon>) | wrong(Text)

pub fn read_lines(lines: [Text]) -> Reading {
  var polygons = List<Polygon>()
  for line in lines {
    var labels = List<Label>()
    for word in words_in(line) {
      if setting_out.problem_with_label(word) is some(problem) { return :wrong(problem) }
      label = Label.of(word)
        else return :wrong("“{EdgeLabel(word)}” is too long. A label has 1 to 3 characters.")
      labels.push(label)
    }

    polygon = Polygon.of(labels) else return :wrong(
      "Give each polygon {min_sides} to {max_sides} labels, with spaces between."
    )
    polygons.push(polygon)
  }

  if setting_out.problem_with(polygons) is some(problem) { return :wrong(problem) }
  :ready(polygons)
}

// `unicode.words` would also split at U+FEFF, which is invisible, and so has to be refused.
pub fn words_in(line: Str) -> List<Text> {
  parts = unicode.split_where(line, char => char.is_space() or char == ',')
  parts.filter(part => not part.is_empty()).map(word => Text(word))
}

// A comma that was typed in a line is written as a line break, which can't be typed there.
pub fn join_lines(lines: [Text]) -> Text { lines.map(line => line.replace(",", "\n")).join(",") }

pub fn lines_in(address: Str) -> List<Text> {
  address.split(',').list().map(line => line.replace("\n", ","))
}

pub fn for_address(polygons: [Polygon]) -> Text {
  join_lines(polygons.map(polygon => polygon.join(" ")))
}

// The first labels of a, b, … z, a2, b2, … that aren't in use.
pub fn spare_labels(lines: [Text], count: Size) -> List<Text> {
  used = lines.flat_map(line => words_in(line))
  var spare = List<Text>()
  for suffix in ["", "2", "3"] {
    for letter in "abcdefghijklmnopqrstuvwxyz".chars {
      label: Text = "{letter}{suffix}"
      if spare.size < count and not used.has(label) { spare.push(label) }
    }
  }

  spare
}

expect Preset.all.all(preset => read_lines(lines_in(preset.polygons)) is :ready(_))
expect read_lines([" a, b ", "α  b'"]) is :ready(polygons) and for_address(polygons) == "a b,α b'"
expect spare_labels(["a c", "d x"], 2) == ["b", "e"]

// A pasted line may have no-break spaces, and a Chinese or Japanese keyboard types wide ones.
expect words_in("a\u{a0}b\u{3000}c\u{2009}d") == ["a", "b", "c", "d"]
