import test_tabs { css }
import server/scenarios { TestClient, becomes_true }
import ../share/board { straight }
import ./account { joined, signed_in }
import ./classroom { Classroom }
import ./main { play }
import ./moves
import ./people { invited, joined_as }

with scenarios

test "a tutor's notes reach the students, in the order of their moves" with test_tabs {
  play(() => {
    room = Classroom()
    id = room.game("a b c d")
    room.make_moves(id, [straight(0, 2), straight(1, 3)])
    (tess, bo) = (room.tess.open_tab("/games/{id}"), room.bo.open_tab("/games/{id}"))
    tess.type("Your note", "A twist would have drawn.")
    tess.click("Add to move 2")
    tess.click("Previous move")
    tess.type("Your note", "No sphere after this.")
    tess.press_in("Your note", "left")
    tess.click("Add to move 1")

    expect becomes_true(
      5s,
      () => bo.texts(css(".note p")) == ["No sphere after this.", "A twist would have drawn."],
    )
    expect bo.has_text(css(".note:first-of-type small"), "Tess")
      and not bo.is_visible("Remove your note")
    bo.reload()
    bo.click("Move 1")
    expect bo.texts(css(".piece .name")) == ["Cylinder"]

    tess.click(css(".note:first-of-type button.icon"))
    tess.click("Remove")
    expect tess.texts(css(".note p")) == ["A twist would have drawn."]
  })
}

test "notes are refused during play, from strangers, and on moves that weren't made" {
  play(() => {
    (room, cy) = (Classroom(), joined("cy"))
    id = room.game("a b c d")
    adding = Server.notes.add(id, 0, "Ann wants a torus")
    expect room.tess.send(adding) fails e
      and e.message == "Notes have to wait until the game is over."

    room.make_moves(id, [straight(0, 2), straight(1, 3)])
    expect cy.send(adding) fails e and e.kind is :not_found
    expect room.bo.send(Server.notes.add(id, 3, "Hm")) fails e
      and e.message == "This game has no move 3."
    room.tess.send(adding)
    expect cy.send(Server.notes.list(id)) fails e and e.kind is :not_found

    removing = Server.notes.remove(id, room.bo.send(Server.notes.list(id))[0].id)
    expect room.bo.send(removing) fails e and e.message == "Only its author can remove a note."
    room.tess.send(removing)
    expect room.tess.send(removing) fails e and e.message == "That note has already been removed."
  })
}

test "one person can't bury a game in notes, or use up anyone else's room" {
  set_time_limit(2m)
  play(() => {
    room = Classroom()
    (id, other_id) = (room.game("a b c d"), room.game("a b c d"))
    for game_id in [copy id, copy other_id] { room.tess.send(Server.moves.stop(game_id)) }

    adding = Server.notes.add(id, 0, "Hm")
    for _ in 0..200 { room.ann.send(adding) }
    expect room.ann.send(adding) fails e
      and e.message == "You have 200 notes on this game. Remove one to add another."

    room.tess.send(adding)
    room.ann.send(Server.notes.add(other_id, 0, "Hm"))
    room.ann.send(Server.notes.remove(id, room.ann.send(Server.notes.list(id))[0].id))
    room.ann.send(adding)
    expect room.tess.send(Server.notes.list(id)).size == 201
  })
}

fn badges(person: TestClient, id: Str) -> List<Text> {
  person.open_tab("/games/{id}").texts(css(".note .badge"))
}

test "a student's note doesn't pass for that of a tutor with the same name" with test_tabs {
  play(() => {
    (namesake, namesake_id) = joined_as("Tess", "other-tess")
    room = Classroom { ..Classroom(), ann: namesake, ann_id: namesake_id }
    id = room.finished_square_game()
    for author in [copy room.ann, copy room.tess] { author.send(Server.notes.add(id, 2, "Tutor")) }

    expect room.bo.send(Server.notes.list(id)).map(note => note.author) == ["Tess", "Tess"]
    expect badges(room.bo, id) == ["Student", "Tutor"]
  })
}

test "a note's badge goes by who played, and not by anyone's role today" with test_tabs {
  play(() => {
    (room, admin, (uma, uma_id)) = (Classroom(), signed_in("admin"), invited("Uma", :tutor))
    id = room.finished_square_game()
    uma.send(Server.notes.add(id, 1, "By Uma"))
    admin.send(Server.people.set_role(room.ann_id, :tutor))
    room.ann.send(Server.notes.add(id, 2, "By Ann"))
    admin.send(Server.people.set_role(uma_id, :student))
    expect badges(room.bo, id) == ["Tutor", "Student"]
  })
}
