import server/scenarios
import ./account { joined }
import ./classroom { Classroom }
import ./main { play }
import ./games
import ./people

with scenarios

test "a game is listed for its students and the tutors, and for nobody else" {
  play(() => {
    room = Classroom()
    id = room.game("a b c d")
    for person in [copy room.tess, copy room.ann, copy room.bo] {
      expect person.send(Server.games.list()).map(game => game.id) == [copy id]
    }

    expect joined("cy").send(Server.games.list()).is_empty()
  })
}

test "a student can't set up a game, or list the class" {
  play(() => {
    room = Classroom()
    expect joined("cy").send(room.setting_up("a b c d", :torus, :sphere)) fails e
      and e.kind is :forbidden
    expect room.ann.send(Server.setup.students()) fails e and e.kind is :forbidden
  })
}

test "a tutor is told what's wrong with the polygons or the targets" {
  play(() => {
    room = Classroom()
    expect room.game("a b c d e") fails e and e.message.starts_with("With 5 edges")
    expect room.game("a b a b") fails e and e.message.starts_with("Two edges are labeled a.")
    expect room.game("a b c d", :torus, :torus) fails e
      and e.message == "Give the students different targets."
    too_few = "These polygons have too few edges for the target Double torus."
    expect room.game("a b c d", :double_torus, :torus) fails e and e.message == too_few
    expect room.game("a b c d", :torus, :double_torus) fails e and e.message == too_few
  })
}

test "a game needs two different students who can sign in" {
  play(() => {
    room = Classroom()
    room.tess.send(Server.people.invite("Di", "di@example.com", :student))
    room.tess.send(Server.people.set_disabled(room.bo_id, true))
    expect room.tess.send(Server.setup.students()).map(student => student.name) == ["Ann"]

    // That's the admin, Tess, Ann herself, Bo, Di, and someone who doesn't exist.
    others = room.tess.send(Server.people.list()).map(person => person.id) + ["nobody"]
    for id in others {
      expect Classroom { ..room, bo_id: id }.game("a b c d") fails e and e.kind is :invalid
      expect Classroom { ..room, ann_id: id, bo_id: room.ann_id }.game("a b c d") fails e
        and e.kind is :invalid
    }
  })
}
