// Nobody's role rises while they play in a game that's on.
import sim
import tasks
import test_tabs
import server/scenarios { TestClient }
import ./games
import ./helpers/accounts { signed_in }
import ./helpers/classroom { Classroom }
import ./helpers/old_data
import ./main { play }
import ./moves
import ./people
import ./roles { Role }

with scenarios

fn role_of(admin: TestClient, id: Str) -> Role? {
  admin.send(Server.people.list()).first_where(person => person.id == id)?.role
}

fn refusal_for(name: Str) -> Text {
  "{name} can't be promoted yet. Their games must finish or be stopped first."
}

test "a student who has a game on isn't promoted, even with no move made, or once disabled"
    with test_tabs {
  play(() => {
    (room, admin) = (Classroom(), signed_in("admin"))
    _ = room.square_game()
    tab = admin.open_tab("/people")
    for (name, role) in [("Ann", "tutor"), ("Bo", "tutor"), ("Ann", "admin")] {
      tab.click("Make {name.lower_ascii()}@example.com {role}")
      expect tab.screen().contains(refusal_for(name))
    }

    tab.reload()
    tab.click("Disable bo@example.com")
    tab.click("Make bo@example.com tutor")
    expect tab.is_visible(refusal_for("Bo")) and tab.is_visible("Enable bo@example.com")
    expect role_of(admin, room.ann_id) == :student and role_of(admin, room.bo_id) == :student
  })
}

test "a promotion waits until each of their games has finished or been stopped" {
  play(() => {
    (room, admin) = (Classroom(), signed_in("admin"))
    (other_id, _) = (room.square_game(), room.finished_square_game())
    promoting = Server.people.set_role(room.ann_id, :tutor)
    expect admin.send(promoting) fails e and e.message == refusal_for("Ann")
    room.tess.send(Server.moves.stop(other_id))
    admin.send(promoting)
    expect role_of(admin, room.ann_id) == :tutor
  })
}

test "someone who was once promoted mid-game keeps their role, which can fall but not rise" {
  (was, wanted) = (each(Role.tutor, Role.admin), each(Role.student, Role.tutor, Role.admin))
  old_data.play_from_old_release(() => {
    (room, admin) = (Classroom(), signed_in("admin"))
    _ = room.square_game()
    old_data.promote_unchecked(room.ann_id, was)
    old_data.upgrade()
    expect role_of(admin, room.ann_id) == was

    changing = Server.people.set_role(room.ann_id, wanted)
    if was is :tutor and wanted is :admin {
      expect admin.send(changing) fails e and e.message == refusal_for("Ann")
      expect role_of(admin, room.ann_id) == was
    } else {
      admin.send(changing)
      expect role_of(admin, room.ann_id) == wanted
    }
  })
}

test "a player can't be promoted by inviting them again" {
  play(() => {
    (room, admin) = (Classroom(), signed_in("admin"))
    _ = room.square_game()
    expect admin.post_call(Server.people.invite("Ann", "ann@example.com", :admin)).status() == 409
    expect role_of(admin, room.ann_id) == :student
  })
}

test "if a promotion and a new game come at once, just one of them is saved" (_seed: sim.Seed) {
  set_time_limit(2m)
  play(() => {
    (room, admin) = (Classroom(), signed_in("admin"))
    requests = [
      admin.new_call(Server.people.set_role(room.ann_id, :tutor)),
      room.tess.new_call(room.setting_up("a b c d", :torus, :klein_bottle)),
    ]
    simulate(only: [], () => {
      were_saved = tasks.map_index(2, i => requests[i].send().status() == 200)
      has_game = not room.bo.send(Server.games.list()).is_empty()
      expect were_saved[0] != were_saved[1]
      expect were_saved == [role_of(admin, room.ann_id) == :tutor, has_game]
    })
  })
}
