import sim
import tasks
import test_tabs { css }
import server/scenarios { TestClient, becomes_true }
import ../share/board { straight }
import ./helpers/accounts { invited, joined, signed_in }
import ./helpers/classroom { Classroom }
import ./main { play }
import ./moves
import ./people

with scenarios

test "a tutor's notes reach the students, in the order of their moves" with test_tabs {
  play(() => {
    room = Classroom()
    id = room.game("a b c d")
    room.make_moves(id, [straight(0, 2), straight(1, 3)])
    (tess, bo) = (room.tess.open_tab("/games/{id}"), room.bo.open_tab("/games/{id}"))
    tess.type("Your note", "A twist would have drawn.")
    tess.click("Add to move 2")
    tess.click("Previous move")
    tess.type("Your note", "No sphere after this.")
    tess.press_in("Your note", "left")
    tess.click("Add to move 1")

    expect becomes_true(
      5s,
      () => bo.texts(css(".note p")) == ["No sphere after this.", "A twist would have drawn."],
    )
    expect bo.has_text(css(".note:first-of-type small"), "Tess")
      and not bo.is_visible("Remove your note")
    bo.reload()
    bo.click("Move 1")
    expect bo.texts(css(".piece .name")) == ["Cylinder"]

    tess.click(css(".note:first-of-type button.icon"))
    tess.click("Remove")
    expect tess.texts(css(".note p")) == ["A twist would have drawn."]
  })
}

test "notes are refused during play, from strangers, and on moves that weren't made" {
  play(() => {
    (room, cy) = (Classroom(), joined("cy"))
    id = room.game("a b c d")
    adding = Server.notes.add(id, 0, "Ann wants a torus")
    expect room.tess.send(adding) fails e
      and e.message == "Notes have to wait until the game is over."

    room.make_moves(id, [straight(0, 2), straight(1, 3)])
    expect cy.send(adding) fails e and e.kind is :not_found
    expect room.bo.send(Server.notes.add(id, 3, "Hm")) fails e
      and e.message == "This game has no move 3."
    room.tess.send(adding)
    expect cy.send(Server.notes.list(id)) fails e and e.kind is :not_found

    removing = Server.notes.remove(id, room.bo.send(Server.notes.list(id))[0].id)
    expect room.bo.send(removing) fails e
      and e.message == "Only its author can remove a tutor's note."
    room.tess.send(removing)
    expect room.tess.send(removing) fails e and e.message == "That note has already been removed."
  })
}

test "one person can't bury a game in notes, or use up anyone else's room" {
  set_time_limit(2m)
  play(() => {
    room = Classroom()
    (id, other_id) = (room.game("a b c d"), room.game("a b c d"))
    for game_id in [copy id, copy other_id] { room.tess.send(Server.moves.stop(game_id)) }

    adding = Server.notes.add(id, 0, "Hm")
    for _ in 0..200 { room.ann.send(adding) }
    expect room.ann.send(adding) fails e
      and e.message == "You have 200 notes on this game. Remove one to add another."

    room.tess.send(adding)
    room.ann.send(Server.notes.add(other_id, 0, "Hm"))
    for remover in [copy room.ann, copy room.tess] {
      remover.send(Server.notes.remove(id, room.ann.send(Server.notes.list(id))[0].id))
      room.ann.send(adding)
    }

    expect room.tess.send(Server.notes.list(id)).size == 201
  })
}

fn badges(person: TestClient, id: Str) -> List<Text> {
  person.open_tab("/games/{id}").texts(css(".note .badge"))
}

test "a student's note doesn't pass for that of a tutor with the same name" with test_tabs {
  play(() => {
    room = Classroom().with_first_student("Tess", "other-tess")
    id = room.finished_square_game()
    for author in [copy room.ann, copy room.tess] { author.send(Server.notes.add(id, 2, "Tutor")) }

    expect room.bo.send(Server.notes.list(id)).map(note => note.author) == ["Tess", "Tess"]
    expect badges(room.bo, id) == ["Student", "Tutor"]
  })
}

test "a note's badge goes by who played, and not by anyone's role today" with test_tabs {
  play(() => {
    (room, admin, (uma, uma_id)) = (Classroom(), signed_in("admin"), invited("Uma", :tutor))
    id = room.finished_square_game()
    uma.send(Server.notes.add(id, 1, "By Uma"))
    admin.send(Server.people.set_role(room.ann_id, :tutor))
    room.ann.send(Server.notes.add(id, 2, "By Ann"))
    admin.send(Server.people.set_role(uma_id, :student))
    expect badges(room.bo, id) == ["Tutor", "Student"]
  })
}

test "a tutor removes a student's note after confirming, and nobody removes any other"
    with test_tabs {
  play(() => {
    (room, admin, (uma, _)) = (Classroom(), signed_in("admin"), invited("Uma", :tutor))
    id = room.finished_square_game()
    for author in [copy room.ann, copy room.bo, copy room.tess, copy uma] {
      author.send(Server.notes.add(id, 2, "By {author.name}"))
    }

    [_, by_bo, by_tess, by_uma] = uma.send(Server.notes.list(id))
        .map(it => Server.notes.remove(id, it.id))
      else panic("there should be four notes")
    expect room.tess.send(by_uma) fails e and e.kind is :forbidden
    expect admin.send(by_uma) fails e and e.kind is :forbidden
    expect room.ann.send(by_bo) fails e and e.kind is :forbidden
    expect room.ann.send(by_tess) fails e and e.kind is :forbidden

    tab = room.tess.open_tab("/games/{id}")
    expect tab.texts(css(".note:has(button.icon) p")) == ["By Ann", "By Bo", "By Tess"]
    tab.click("Remove Bo's note")
    tab.click("Cancel")
    tab.click("Remove Ann's note")
    expect tab.is_visible("Remove Ann's note?")
    tab.click("Remove")
    expect tab.texts(css(".note p")) == ["By Bo", "By Tess", "By Uma"]
  })
}

test "a player who is later made a tutor is still a student in that game's notes" {
  play(() => {
    (room, (uma, _)) = (Classroom(), invited("Uma", :tutor))
    id = room.finished_square_game()
    signed_in("admin").send(Server.people.set_role(room.ann_id, :tutor))
    for author in [copy room.bo, copy room.ann] { author.send(Server.notes.add(id, 2, "Hm")) }

    [bos, anns] = room.ann.send(Server.notes.list(id)) else panic("there should be two notes")
    expect anns.may_remove and not bos.may_remove
    expect room.ann.send(Server.notes.remove(id, bos.id)) fails e
      and e.message == "Only its author, or a tutor who didn't play, can remove a student's note."
    uma.send(Server.notes.remove(id, anns.id))
    expect room.bo.send(Server.notes.list(id)).map(note => note.author) == ["Bo"]
  })
}

test "if its author and a tutor remove a note at once, one is told that it has gone" (
  _seed: sim.Seed,
) {
  set_time_limit(2m)
  play(() => {
    room = Classroom()
    id = room.finished_square_game()
    for _ in 0..2 { room.ann.send(Server.notes.add(id, 2, "Hm")) }

    [rude, other] = room.bo.send(Server.notes.list(id)) else panic("there should be two notes")
    (removers, removing) = ([copy room.ann, copy room.tess], Server.notes.remove(id, rude.id))
    simulate(only: [], () => {
      statuses = tasks.map_index(2, i => removers[i].post_call(removing).status())
      expect statuses.sorted() == [200, 404]
      expect room.bo.send(Server.notes.list(id)) == [copy other]
    })
  })
}
