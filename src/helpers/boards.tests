// Polygons and moves that several scenes play.
import ../../share/board { Gluing, straight }

pub const three_squares = "a b c d, e f g h, i j k l"

// These close each of the three squares as a sphere.
pub const three_spheres: List<Gluing> = [
  straight(0, 1), straight(4, 5), straight(2, 3), straight(8, 9), straight(6, 7), straight(10, 11),
]

// The largest board that's allowed. Its labels run from a0 to f9, each after `prefix`.
pub fn six_decagons(prefix: Str = "") -> Text {
  ["a", "b", "c", "d", "e", "f"]
    .map(letter => List.filled_by(10, side => "{prefix}{letter}{side}").join(" "))
    .join(",")
}

// Five gluings that chain those decagons into one disc.
pub fn chain_of_decagons() -> List<Gluing> {
  List.filled_by(5, i => straight(10 * i + 9, 10 * i + 10))
}
