import random
import ../../share/board { Twist, board_from, reversed, straight }
import ../../share/reading_order { reads }

fn words(polygons: Str, gluings: [Gluing]) -> List<Text> {
  diagrams(board_from(polygons, gluings)).map(diagram => diagram.word())
}

test "edge words are the textbook's, whichever edge was picked first" {
  expect words("a b c d", [straight(0, 2), straight(3, 1)]) == ["a b a⁻¹ b⁻¹"]
  expect words("a b c d", [reversed(2, 0), straight(1, 3)]) == ["a b a b⁻¹"]
  expect words("p q r, x y z", [straight(5, 1)]) == ["p q r", "x y q⁻¹"]
}

test "a label that looks like a power isn't written as one" {
  expect words("a b a⁻¹ b²", []) == ["a b “a⁻¹” “b²”"]
  expect words("a b a⁻¹ b⁻¹", [straight(0, 1), straight(2, 3)]) == ["a a⁻¹ “a⁻¹” “a⁻¹”⁻¹"]
}

// As a student would read them: two edges with one letter are glued, straight if just one is a⁻¹.
fn gluings_in(written: [Text]) -> List<Gluing> {
  letters = written.join(" ").words().list().map(word => {
    (Text(word.strip_suffix("⁻¹") else word), word.ends_with("⁻¹"))
  })

  var gluings = List<Gluing>()
  for first, (letter, is_inverse) in letters {
    for second, (other, is_other_inverse) in letters {
      if first < second and letter == other {
        twist: Twist = if is_inverse == is_other_inverse { :reversed } else { :straight }
        gluings.push(Gluing { first, second, twist })
      }
    }
  }

  gluings
}

test "whatever the labels, the words say just which edges are glued, and how" (seed: u32) {
  var rng = random.new(seed)
  var labels: List<Text> = ["a", "a⁻¹", "a⁻", "a¹", "“a”", "α", "α⁻¹", "⁻¹", "⁻", "“⁻”"]
  rng.shuffle(edit labels)
  polygons: Text = "{labels[..4].join(" ")}, {labels[4..].join(" ")}"
  var edges = board_from(polygons).free_edges(), gluings = List<Gluing>()
  rng.shuffle(edit edges)
  for pair in edges.chunks(2) {
    (first, second) = (min(pair[0], pair[1]), max(pair[0], pair[1]))
    gluings.push(Gluing { first, second, twist: Twist.all[rng.below(2)] })
    expect gluings_in(words(polygons, gluings)) == gluings.sorted_by(gluing => gluing.first)
  }
}

// Each is a label, and how it reads by itself. Only an old game can have the last two.
const mixed_labels: List<(Text, Text)> = [
  ("a", "a"),
  ("1", "1"),
  ("+", "+"),
  ("\u{5d0}", "\u{5d0}"),
  ("\u{5d1}\u{5d2}", "\u{5d2}\u{5d1}"),
  ("\u{5d3}2", "2\u{5d3}"),
  ("\u{628}", "\u{628}"),
  ("\u{1e900}", "\u{1e900}"),
  ("b\u{202e}", "b"),
  ("\u{2069}c\u{2067}", "c"),
]

test "whatever their script, labels are drawn clockwise from the left, each before its ⁻¹" (
  seed: u32,
) {
  var rng = random.new(seed), labels = copy mixed_labels
  rng.shuffle(edit labels)
  (first, second) = (rng.below(5), 5 + rng.below(5))
  var drawn = labels.map(label => copy label.1)
  drawn[second] = "{drawn[first]}⁻¹"
  [word] = words(labels.map(label => copy label.0).join(" "), [straight(first, second)])
    else panic("there's one polygon")
  expect reads(word) == drawn.join(" ")
}

test "corners that meet across two polygons share a number" {
  (twisted, flat) = (reversed(0, 3), straight(0, 3))
  expect diagrams(board_from("a b c, d e f", [flat]))[1].edges.map(it => it.corner) == [2, 1, 6]
  expect diagrams(board_from("a b c, d e f", [twisted]))[1].edges.map(it => it.corner) == [1, 2, 6]
}
