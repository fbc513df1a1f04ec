// Nobody's role rises while they play in a game that's on.
import test_tabs
import server/scenarios { TestClient }
import ./account { signed_in }
import ./classroom { Classroom }
import ./main { play }
import ./moves
import ./people
import ./roles { Role }

with scenarios

fn role_of(admin: TestClient, id: Str) -> Role? {
  admin.send(Server.people.list()).first_where(person => person.id == id)?.role
}

fn refusal_for(name: Str) -> Text {
  "{name} can't be promoted yet. Their games must finish or be stopped first."
}

test "a student who has a game on isn't promoted, even with no move made, or once disabled"
    with test_tabs {
  play(() => {
    (room, admin) = (Classroom(), signed_in("admin"))
    _ = room.square_game()
    tab = admin.open_tab("/people")
    for (name, role) in [("Ann", "tutor"), ("Bo", "tutor"), ("Ann", "admin")] {
      tab.click("Make {name.lower_ascii()}@example.com {role}")
      expect tab.screen().contains(refusal_for(name))
    }

    tab.reload()
    tab.click("Disable bo@example.com")
    tab.click("Make bo@example.com tutor")
    expect tab.is_visible(refusal_for("Bo")) and tab.is_visible("Enable bo@example.com")
    expect role_of(admin, room.ann_id) == :student and role_of(admin, room.bo_id) == :student
  })
}

test "a promotion waits until each of their games has finished or been stopped" {
  play(() => {
    (room, admin) = (Classroom(), signed_in("admin"))
    (other_id, _) = (room.square_game(), room.finished_square_game())
    promoting = Server.people.set_role(room.ann_id, :tutor)
    expect admin.send(promoting) fails e and e.message == refusal_for("Ann")
    room.tess.send(Server.moves.stop(other_id))
    admin.send(promoting)
    expect role_of(admin, room.ann_id) == :tutor
  })
}
