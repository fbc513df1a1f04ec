import json
import server/scenarios
import ./games
import ./helpers/accounts { invited, joined, signed_in }
import ./helpers/classroom { Classroom }
import ./main { play }
import ./people

with scenarios

test "a game is listed for its students and the tutors, and for nobody else" {
  play(() => {
    room = Classroom()
    id = room.game("a b c d")
    for person in [copy room.tess, copy room.ann, copy room.bo] {
      expect person.send(Server.games.list()).map(game => game.id) == [copy id]
    }

    expect joined("cy").send(Server.games.list()).is_empty()
  })
}

test "a change of role changes which games someone sees, even those that they set up" {
  play(() => {
    (room, admin) = (Classroom(), signed_in("admin"))
    (cy, cy_id) = invited("Cy")
    id = room.game("a b c d")
    admin.send(Server.people.set_role(room.tess_id, :student))
    admin.send(Server.people.set_role(cy_id, :tutor))
    expect room.tess.send(Server.games.list()).is_empty()
    expect room.tess.send(Server.games.one(id)) fails e and e.kind is :not_found
    expect cy.send(Server.games.list()).map(game => game.id) == [id]
  })
}

test "a student can't set up a game, or list the class" {
  play(() => {
    room = Classroom()
    expect joined("cy").send(room.setting_up("a b c d", :torus, :sphere)) fails e
      and e.kind is :forbidden
    expect room.ann.send(Server.setup.students()) fails e and e.kind is :forbidden
  })
}

test "a tutor is told what's wrong with the polygons or the targets" {
  play(() => {
    room = Classroom()
    expect room.game("a b c d e") fails e and e.message.starts_with("With 5 edges")
    expect room.game("a b a b") fails e and e.message.starts_with("Two edges are labeled a.")
    expect room.game("a b c d", :torus, :torus) fails e
      and e.message == "Give the students different targets."
    too_few = "These polygons have too few edges for the target Double torus."
    expect room.game("a b c d", :double_torus, :torus) fails e and e.message == too_few
    expect room.game("a b c d", :torus, :double_torus) fails e and e.message == too_few
  })
}

// These make only spheres and projective planes, so whoever has one knows that the other is taken.
test "a game is refused if its students could work out each other's targets" {
  play(() => {
    room = Classroom()
    for polygons in ["a b", "a b, c d, e f", "a b, c d, e f, g h, i j, k l"] {
      expect room.game(polygons, :sphere, :projective_plane) fails e
        and e.message.contains("each student would know the other's")
    }

    // These are the smallest that leave some doubt.
    for polygons in ["a b c d", "a b c, d e f", "a b, c d e f"] {
      _ = room.game(polygons, :sphere, :projective_plane)
    }
  })
}

// The page's types can't hold a bad polygon, so this sends the JSON itself.
fn status_for(room: Classroom, labels: [Text]) -> Int {
  body = json.fill(
    `{"polygons": [?, ?], "first": {"student_id": ?, "target": "sphere"}, "second": {"student_id": ?, "target": "projective_plane"}, "has_hints": true}`,
    labels,
    ["v", "w", "x", "y", "z"][..4 + labels.size % 2],  // so that the edges are even
    room.ann_id,
    room.bo_id,
  )
  room.tess.post("/_calls/setup/start", body).status()
}

test "the server itself limits a label's characters and a polygon's edges" {
  play(() => {
    room = Classroom()
    for label in ["A", "abc", "αβγ"] { expect status_for(room, ["a", label]) == 200 }
    for label in ["", "abcd", "b c", "b,c"] { expect status_for(room, ["a", label]) == 400 }
    for (sides, status) in [(1, 400), (2, 200), (10, 200), (11, 400)] {
      expect status_for(room, List.filled_by(sides, side => "{side}")) == status
    }
  })
}

test "a game needs two different students who can sign in" {
  play(() => {
    room = Classroom()
    room.tess.send(Server.people.invite("Di", "di@example.com", :student))
    room.tess.send(Server.people.set_disabled(room.bo_id, true))
    expect room.tess.send(Server.setup.students()).map(student => student.name) == ["Ann"]

    // That's the admin, Tess, Ann herself, Bo, Di, and someone who doesn't exist.
    others = room.tess.send(Server.people.list()).map(person => person.id) + ["nobody"]
    for id in others {
      expect Classroom { ..room, bo_id: id }.game("a b c d") fails e and e.kind is :invalid
      expect Classroom { ..room, ann_id: id, bo_id: room.ann_id }.game("a b c d") fails e
        and e.kind is :invalid
    }
  })
}
