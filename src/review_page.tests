// Going through a game move by move.
import test_tabs { css }
import server/scenarios
import ../share/board { reversed, straight }
import ./helpers/boards { chain_of_decagons, six_decagons }
import ./helpers/classroom { Classroom }
import ./helpers/screens { await_headline }
import ./main { play }
import ./moves

with scenarios, test_tabs

test "a tutor steps through a game, and sees the board as it was after each move" {
  play(() => {
    room = Classroom()
    id = room.game("a b c d, e f", :klein_bottle, :sphere)
    room.make_moves(id, [straight(0, 2), reversed(1, 3), straight(4, 5)])
    tab = room.tess.open_tab("/games/{id}")
    expect tab.is_visible("A draw")
    expect tab.texts(css(".move .gluing"))
      == ["Ann: a to c, straight", "Bo: b to d, reversed", "Ann: e to f, straight"]
    expect tab.texts(css(".move small")) == ["Cylinder", "Klein bottle", "Sphere"]
    expect tab.texts(css(".move .badge")) == ["Point for Ann", "Point for Bo"]

    tab.click("First position")
    expect tab.texts(css(".word")) == ["a b c d", "e f"]
    tab.click("Next move")
    expect tab.texts(css(".piece .name")) == ["Cylinder", "Disc"]
    tab.press("right")
    tab.reload()
    expect tab.texts(css(".word")) == ["a b a⁻¹ b", "e f"]
    expect tab.texts(css(".story")) == [
      "Move 2: Bo glued b to d, reversed. Merges corners 1 = 2. Makes the piece one-sided. Closes the piece.",
    ]

    tab.click(css(".gluing", text: "Ann: a to c, straight"))
    expect tab.texts(css(".word")) == ["a b a⁻¹ d", "e f"]
    tab.type("Move", "3")
    expect tab.address() == "/games/{id}"
    tab.visit("/games/{id}?move=99")
    expect tab.texts(css(".piece .name")) == ["Klein bottle", "Sphere"]
  })
}

test "a student who is looking back stays there as the game goes on, and can't move from there" {
  play(() => {
    room = Classroom()
    id = room.game("a b c d e f")
    room.make_moves(id, [straight(0, 2)])
    tab = room.ann.open_tab("/games/{id}")
    tab.click("Previous move")
    room.bo.send(Server.moves.glue(id, 1, straight(1, 3)))
    await_headline(tab, "Your turn")
    expect tab.texts(css(".word")) == ["a b c d e f"] and not tab.is_visible("Edge e")
    tab.click("You're looking back. Return to the game")
    expect tab.is_visible("Edge e") and not tab.is_visible("Edge b")
  })
}

// Five gluings chain the six decagons into a disc. Each of the other 25 twists two neighboring
// edges of its boundary together, which adds a cross-cap.
test "the largest game can be played to the end and reviewed" {
  set_time_limit(2m)
  play(() => {
    var gluings = chain_of_decagons()
    for i in 0..6 {
      for side in 1..9 by 2 { gluings.push(reversed(10 * i + side, 10 * i + side + 1)) }
    }

    gluings.push(reversed(0, 59))
    room = Classroom()
    id = room.game(six_decagons(prefix: "e"))
    room.make_moves(id, gluings)
    tab = room.tess.open_tab("/games/{id}")
    expect tab.count(css(".move")) == 30
    expect tab.texts(css(".piece .name")) == ["25-cross-cap surface"]
    expect tab.texts(css(".sum")) == ["1 corner − 30 edges + 6 faces = −23"]
  })
}
