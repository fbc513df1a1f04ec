import test_tabs { open_tab }
import server/scenarios { TestClient, anonymous }
import ./account { join_by_form, joined, signed_in }
import ./classroom { Classroom }
import ./main { play }
import ./people

with scenarios

test "a new student has no games, and a visitor can't ask" with test_tabs {
  play(() => {
    tab = open_tab("/")
    join_by_form(tab, "ann")
    expect tab.is_visible("No games yet")
    expect anonymous().send(Server.games.list()) fails e and e.kind is :signed_out
  })
}

test "a sign-out clears every tab" with test_tabs {
  play(() => {
    tab = open_tab("/")
    join_by_form(tab, "ann")
    open_tab("/").click("Sign out")
    expect tab.is_visible("Sign in") and not tab.is_visible("No games yet")
  })
}

// Each student's target and points, as this person is told them by both queries.
pub fn secrets(person: TestClient, id: Str) -> List<Text> {
  game = person.send(Server.games.one(id))
  expect person.send(Server.games.list()).has(game)
  game.players.map(it => match it.secret {
    some(secret) => "{secret.target.name} {secret.points}"
    none => "hidden"
  })
}

test "each student is told their own target, every tutor both, and a stranger nothing" {
  play(() => {
    room = Classroom()
    id = room.game("a b c d", :torus, :sphere)
    expect secrets(room.ann, id) == ["torus 0", "hidden"]
    expect secrets(room.bo, id) == ["hidden", "sphere 0"]
    expect secrets(room.tess, id) == ["torus 0", "sphere 0"]
    expect secrets(signed_in("admin"), id) == ["torus 0", "sphere 0"]
    expect joined("cy").send(Server.games.one(id)) fails e and e.kind is :not_found
  })
}

test "a student who is made a tutor still can't see their opponent's target" {
  play(() => {
    room = Classroom()
    id = room.game("a b c d", :torus, :sphere)
    signed_in("admin").send(Server.people.set_role(room.bo_id, each(:tutor, :admin)))
    expect secrets(room.bo, id) == ["hidden", "sphere 0"]
  })
}
