import sim
import tasks
import server/scenarios { kill, start }
import ../share/board { reversed, straight }
import ./games
import ./helpers/accounts { joined }
import ./helpers/classroom { Classroom, secrets }
import ./helpers/old_data
import ./main { play }

with scenarios

fn gluings(room: Classroom, id: Str) -> List<Gluing> {
  room.tess.send(Server.games.one(id)).board.gluings
}

test "a piece scores for the student whose target it is, and the end reveals both" {
  play(() => {
    room = Classroom()
    id = room.game("a b, c d e f, g h", :torus, :sphere)
    room.make_moves(id, [straight(0, 1), straight(2, 4), straight(3, 5)])
    expect secrets(room.ann, id) == ["torus 1", "hidden"]
    expect secrets(room.bo, id) == ["hidden", "sphere 1"]

    room.bo.send(Server.moves.glue(id, 3, straight(6, 7)))
    for person in [copy room.ann, copy room.bo, copy room.tess] {
      expect secrets(person, id) == ["torus 1", "sphere 2"]
      expect person.send(Server.games.one(id)).status == :won(1)
    }
  })
}

test "a move that isn't allowed is refused with a reason, and changes nothing" {
  play(() => {
    room = Classroom()
    id = room.game("a b c d e f")
    room.make_moves(id, [straight(0, 2), straight(1, 3)])
    last = Server.moves.glue(id, 2, straight(4, 5))
    expect room.bo.send(last) fails e and e.message == "It isn't your turn."
    expect room.tess.send(last) fails e and e.message == "Only its two students can move."
    expect joined("cy").send(last) fails e and e.kind is :not_found
    expect room.ann.send(Server.moves.glue(id, 0, straight(4, 5))) fails e
      and e.message.starts_with("The game has moved on")
    for gluing in [straight(4, 4), straight(4, 3), reversed(0, 5), straight(4, 6)] {
      expect room.ann.send(Server.moves.glue(id, 2, gluing)) fails e
        and e.message == "Choose two different free edges."
    }

    expect gluings(room, id).size == 2
    room.ann.send(last)
    expect room.bo.send(last) fails e and e.message == "This game is over."
  })
}

test "only a tutor who isn't playing can stop a game, which reveals its targets" {
  old_data.play_from_old_release(() => {
    room = Classroom()
    id = room.game("a b c d")
    old_data.promote_unchecked(room.bo_id, :tutor)
    old_data.upgrade()
    for player in [copy room.ann, copy room.bo] {
      expect not player.send(Server.games.one(id)).may_stop
      expect player.send(Server.moves.stop(id)) fails e and e.kind is :forbidden
    }

    room.tess.send(Server.moves.stop(id))
    expect secrets(room.ann, id) == ["torus 0", "sphere 0"]
    expect room.ann.send(Server.games.one(id)).status == :stopped
    expect room.make_moves(id, [straight(0, 2)]) fails e and e.message == "This game is over."
    expect room.tess.send(Server.moves.stop(id)) fails e
      and e.message == "This game is already over."
  })
}

// A scene this long gets only 10 orders of its tasks. With a seed, it gets another for each of 128.
test "of several moves that are sent at once for one turn, just one is made" (_seed: sim.Seed) {
  set_time_limit(2m)
  play(() => {
    room = Classroom()
    id = room.game("a b c d e f")
    movers = [copy room.ann, copy room.ann, copy room.bo]
    simulate(only: [], () => {
      replies = tasks.map_index(
        3,
        i => movers[i].post_call(Server.moves.glue(id, 0, straight(2 * i, 2 * i + 1))),
      )
      expect replies.count(reply => reply.status() == 200) == 1 and replies[2].status() != 200
      expect gluings(room, id)
        == [if replies[0].status() == 200 { straight(0, 1) } else { straight(2, 3) }]
    })
  })
}

test "if the last move and a stop come at once, just one of them counts" (_seed: sim.Seed) {
  set_time_limit(2m)
  play(() => {
    room = Classroom()
    id = room.game("a b c d", :sphere, :projective_plane)
    room.make_moves(id, [straight(0, 1)])
    senders = [copy room.bo, copy room.tess]
    requests = [Server.moves.glue(id, 1, straight(2, 3)), Server.moves.stop(id)]
    simulate(only: [], () => {
      were_saved = tasks.map_index(2, i => senders[i].post_call(requests[i]).status() == 200)
      status = room.tess.send(Server.games.one(id)).status
      expect were_saved[0] != were_saved[1]
      expect were_saved == [status == :won(0), status == :stopped]
    })
  })
}

test "a move is made once and kept, through crashes and a failing disk" {
  play(() => {
    room = Classroom()
    id = room.game("a b c d")
    ann = room.ann.with_header("idempotency-key", "first-move")
    move = Server.moves.glue(id, 0, reversed(0, 2))
    _ = simulate(() => ann.post_call(move))
    ann.send(move)
    kill()
    start([])
    expect gluings(room, id) == [reversed(0, 2)]
    expect secrets(room.bo, id) == ["hidden", "sphere 0"]
  })
}
