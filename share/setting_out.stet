// What a tutor may set out. The page asks as they type, and the server asks again.
import ./board { Polygon, count_edges, max_polygons }
import ./surface { Target }

// Why a game can't be played on these polygons, or none if it can.
pub fn problem_with(polygons: [Polygon]) -> Text? {
  if not (1 <= polygons.size <= max_polygons) { return "Set out 1 to {max_polygons} polygons." }

  var seen = Set<Text>()
  for polygon in polygons {
    for label in polygon {
      if seen.has(label) {
        return "Two edges are labeled {label}. Give each edge its own label."
      }

      seen.add(label)
    }
  }

  edges = count_edges(polygons)
  if edges % 2 == 1 {
    return "With {edges} edges, one would be left over. Add or remove an edge."
  }

  none
}

// Whether some way of gluing these polygons makes the target. Corners minus edges plus faces is
// lowest when they're all in one piece with one corner, and any surface above that can be made too.
pub fn can_make(polygons: [Polygon], target: Target) -> Bool {
  target.euler >= 1 - count_edges(polygons) / 2 + polygons.size
}
