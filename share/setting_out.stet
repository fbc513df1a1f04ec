// What a tutor may set out. The page asks as they type, and the server asks again.
import unicode
import ./board { Polygon, count_edges, max_polygons }
import ./characters { is_invisible }
import ./isolation { EdgeLabel }
import ./surface { Target }

// Why a game can't be played on these polygons, or none if it can.
pub fn problem_with(polygons: [Polygon]) -> Text? {
  claim (result is none)
    == (1 <= polygons.size <= 6
      and polygons.sum(polygon => polygon.size) % 2 == 0
      and have_visible_labels(polygons)
      and have_own_labels(polygons))

  if not (1 <= polygons.size <= max_polygons) { return "Set out 1 to {max_polygons} polygons." }

  var seen = Set<Text>()
  for done, polygon in polygons {
    for side, label in polygon {
      invariant polygon[..side].all_distinct(it => unicode.nfc(it))
      invariant every i in 0..side { not is_used(polygons[..done], unicode.nfc(polygon[i])) }
      invariant every text: Text {
        seen.has(text)
          == (is_used(polygons[..done], text)
            or any i in 0..side { unicode.nfc(polygon[i]) == text })
      }

      if problem_with_label(label) is some(problem) { return problem }
      composed = unicode.nfc(label)
      if seen.has(composed) {
        return "Two edges are labeled {EdgeLabel(label)}. Give each edge its own label."
      }

      seen.add(composed)
    }
  }

  edges = count_edges(polygons)
  if edges % 2 == 1 {
    return "With {edges} edges, one would be left over. Add or remove an edge."
  }

  none
}

// This isn't part of the type Label, since saved games have to open whatever their labels.
pub fn problem_with_label(label: Str) -> Text? {
  claim (result is none) == is_all_visible(label)

  if not label.chars.any(is_invisible) { return none }
  var spelled = ""
  for char in label.chars {
    spelled.add(if is_invisible(char) { "[U+{Int(char).hex(4).upper_ascii()}]" } else { "{char}" })
  }

  "“{EdgeLabel(spelled)}” has an invisible character. Type it again."
}

spec fn have_visible_labels(polygons: [Polygon]) -> Bool {
  every polygon in polygons {
    every label in polygon { is_all_visible(label) }
  }
}

spec fn is_all_visible(label: Str) -> Bool {
  label.chars.all(char => {
    unicode.category(char) is not :control and not unicode.is_default_ignorable(char)
  })
}

// No label comes twice, on one polygon or on two, however its accents are encoded.
spec fn have_own_labels(polygons: [Polygon]) -> Bool {
  every i, polygon in polygons {
    polygon.all_distinct(label => unicode.nfc(label))
      and every label in polygon { not is_used(polygons[..i], unicode.nfc(label)) }
  }
}

spec fn is_used(polygons: [Polygon], composed: Str) -> Bool {
  any polygon in polygons {
    any label in polygon { unicode.nfc(label) == composed }
  }
}

// Whether some way of gluing these polygons makes the target. Corners minus edges plus faces is
// lowest when they're all in one piece with one corner, and any surface above that can be made too.
pub fn can_make(polygons: [Polygon], target: Target) -> Bool {
  target.euler >= 1 - count_edges(polygons) / 2 + polygons.size
}

// The students know that their targets differ, and that both can be made. So if the polygons made
// only two, each student would know the other's.
pub fn keeps_targets_secret(polygons: [Polygon]) -> Bool {
  // This rules out nothing but a board whose polygons all have two edges.
  claim if count_edges(polygons) >= 2 * polygons.size + 2 { result }

  Target.all.count(target => can_make(polygons, target)) > 2
}
