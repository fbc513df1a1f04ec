// Playing a game through the page, with a tab for each person.
import test_tabs { css, open_tab }
import server/scenarios { becomes_true, kill, start, wait }
import ../share/board { reversed, straight }
import ./games
import ./helpers/accounts { joined, sign_in_by_form }
import ./helpers/classroom { Classroom }
import ./helpers/screens { await_headline, glue_by_hand, reaches }
import ./main { play }

with scenarios, test_tabs

test "two students play to the end, and only then see each other's target and points" {
  play(() => {
    room = Classroom()
    address = "/games/{room.game("a b, c d e f", :torus, :sphere)}"
    (ann, bo) = (room.ann.open_tab(address), room.bo.open_tab(address))
    expect bo.is_visible("Ann to move") and not bo.is_visible("Edge a")

    glue_by_hand(ann, "a", "b", "Straight: Sphere")
    await_headline(bo, "Your turn")
    expect ann.texts(css(".target")) == ["Torus", "Secret target"]
    expect ann.texts(css(".points")) == ["0 points", "Points hidden"]
    expect not ann.screen().contains("Point for") and not ann.received_text().contains(`"sphere"`)
    expect bo.texts(css(".target")) == ["Secret target", "Sphere"]
    expect bo.texts(css(".points")) == ["Points hidden", "1 point"]
    expect bo.texts(css(".piece .success")) == ["Point for you"]
    expect bo.is_visible("1 of 3 moves made · Set by Tess")
    expect bo.texts(css(".moving .who strong")) == ["Bo (you)"]

    glue_by_hand(bo, "c", "e", "Reversed: Möbius band")
    await_headline(ann, "Your turn")
    glue_by_hand(ann, "d", "f", "Straight: Klein bottle")
    await_headline(bo, "You won")
    expect ann.is_visible("Bo won") and ann.texts(css(".piece .success")) == ["Point for Bo"]
    for tab in [ann, bo] {
      expect tab.texts(css(".target")) == ["Torus", "Sphere"]
      expect tab.texts(css(".points")) == ["0 points", "1 point"]
      expect tab.texts(css(".aim small")) == ["Two-sided, χ = 0", "Two-sided, χ = 2"]
    }
  })
}

test "a tutor's screen covers the secrets until they ask, and stopping reveals them to all" {
  play(() => {
    room = Classroom()
    id = room.game("a b, c d e f", :torus, :sphere)
    room.make_moves(id, [straight(0, 1)])
    (tess, bo) = (room.tess.open_tab("/games/{id}"), room.bo.open_tab("/games/{id}"))
    expect tess.texts(css(".target")) == ["Secret target", "Secret target"]
    expect not tess.screen().contains("Point for") and not tess.is_visible("Edge c")
    tess.click("Show secrets")
    expect tess.texts(css(".target")) == ["Torus", "Sphere"]

    expect not bo.is_visible("Stop the game")
    tess.click("Stop the game")
    tess.click("Stop it")
    await_headline(bo, "Stopped by a tutor")
    expect bo.texts(css(".target")) == ["Torus", "Sphere"] and not bo.is_visible("Edge c")
  })
}

test "a game that's stopped before any move has no replay, and takes a note on its start" {
  play(() => {
    room = Classroom()
    address = "/games/{room.square_game()}"
    (tess, bo) = (room.tess.open_tab(address), room.bo.open_tab(address))
    tess.click("Stop the game")
    tess.click("Cancel")
    expect tess.texts(css("h1")) == ["Ann to move"]
    tess.click("Stop the game")
    tess.click("Stop it")

    await_headline(bo, "Stopped by a tutor")
    expect reaches(bo) == ["Within reach", "Within reach"] and bo.is_visible("Forecast: A draw")
    expect bo.count(css(".replay, .moves")) == 0
    bo.type("Your note", "We never began.")
    bo.click("Add to the start")
    expect bo.texts(css(".note :is(.about > *, p)")) == ["Student", "Start", "We never began."]
  })
}

test "a game waits for a student who has been disabled, who plays on once they're enabled" {
  play(() => {
    room = Classroom()
    id = room.square_game()
    room.make_moves(id, [straight(0, 2)])
    tess = room.tess.open_tab("/people")
    tess.click("Disable bo@example.com")
    (ann, bo) = (room.ann.open_tab("/games/{id}"), open_tab("/games/{id}", browser: "phone"))
    sign_in_by_form(bo, "bo", "a-password")
    expect bo.is_visible("That account has been disabled.")
    expect ann.is_visible("Bo to move") and ann.is_visible("Waiting for Bo…")

    tess.click("Enable bo@example.com")
    sign_in_by_form(bo, "bo", "a-password")
    await_headline(bo, "Your turn")
    glue_by_hand(bo, "b", "d", "Reversed: Klein bottle")
    await_headline(bo, "You won")
    await_headline(ann, "Bo won")
  })
}

test "a move is made once, whatever the network does, and the opponent sees it after a restart" {
  set_time_limit(2m)
  play(() => {
    room = Classroom()
    id = room.game("a b c d")
    (ann, bo) = (room.ann.open_tab("/games/{id}"), room.bo.open_tab("/games/{id}"))
    kill()
    start([])
    ann.set_network(each(:lost_request(1), :lost_reply(1), :repeat(5s)))
    glue_by_hand(ann, "a", "c", "Straight: Cylinder")
    await_headline(bo, "Your turn")
    await_headline(ann, "Bo to move")
    wait(1m)  // so that a repeated request has arrived too
    expect not ann.screen().contains("It isn't your turn.")
    expect room.tess.send(Server.games.one(id)).board.gluings == [straight(0, 2)]
  })
}

test "a move that arrives after the game has moved on is refused, and its student is told" {
  play(() => {
    room = Classroom()
    id = room.game("a b c d e f")
    tab = room.ann.open_tab("/games/{id}")
    tab.set_network(:late_request(5s))
    glue_by_hand(tab, "e", "f", "Straight: Disc")
    room.make_moves(id, [straight(0, 2), reversed(1, 3)])
    expect becomes_true(20s, () => tab.screen().contains("The game has moved on since you chose."))
    wait(1m)
    expect room.tess.send(Server.games.one(id)).board.gluings.size == 2
  })
}

test "a game's polygons can be taken to practice, or set again, whatever their labels" {
  play(() => {
    room = Classroom()
    tab = room.tess.open_tab("/games/{room.game("α & a+b, # %20 <b>")}")
    tab.click(each("Practice from here", "Set these again"))
    expect tab.address().contains("?polygons=")
    expect tab.texts(css(".word")) == ["α & a+b", "# %20 <b>"]
  })
}

test "a stranger with a game's address sees none of it" {
  play(() => {
    tab = joined("cy").open_tab("/games/{Classroom().game("a b c d")}")
    expect tab.is_visible("There's no such game among yours.")
  })
}
