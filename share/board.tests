// Reads polygons that are written as "a b c, d e f".
pub fn polygons_from(text: Str) -> List<Polygon> {
  text.split(',').list().map(part => {
    labels = part.words().list().map(word => Label.of(word) else panic("not a label"))
    Polygon.of(labels) else panic("not a polygon")
  })
}

pub fn straight(first: Size, second: Size) -> Gluing { Gluing { first, second, twist: :straight } }
pub fn reversed(first: Size, second: Size) -> Gluing { Gluing { first, second, twist: :reversed } }

pub fn board_from(polygons: Str, gluings: [Gluing] = []) -> Board {
  var board = Board(polygons_from(polygons))
  for gluing in gluings {
    board = board.glued(gluing) else panic("those edges aren't free")
  }

  board
}

test "an edge can't be glued twice, whichever way round" {
  board = board_from("a b c d", [straight(0, 2)])
  expect board.glued(reversed(each(0, 2), 1)) is none
  expect board.glued(straight(1, each(0, 2))) is none
  expect board.glued(straight(3, 1)) is not none
}

test "an edge can't be glued to itself, or to one that isn't there" {
  board = board_from("a b c, d e f")
  expect board.glued(straight(1, each(1, 6))) is none
  expect board.glued(straight(1, 5)) is not none
}

test "a board is complete once no edge is free" {
  expect not board_from("a b c d", [straight(0, 2)]).is_complete()
  expect board_from("a b c d", [straight(0, 2), straight(1, 3)]).is_complete()
}
