import ../../share/board { board_from, polygons_from, reversed, straight }

test "gluings are read in order, and each keeps the edge that came first" {
  square = polygons_from("a b c d")
  expect read_gluings(square, "") == board_from("a b c d")
  expect read_gluings(square, "d b reversed,a c straight")
    == board_from("a b c d", [reversed(3, 1), straight(0, 2)])
}

test "one impossible gluing refuses them all" {
  last =
    each("a d reversed", "b b straight", "b x straight", "b d twisted", "b d", "b d straight x", "")
  expect read_gluings(polygons_from("a b c d"), "a c straight,{last}") is none
}
