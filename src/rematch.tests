// Starting a rematch, as the server sees it.
import sim
import tasks
import server/scenarios { TestClient, anonymous, kill, start }
import ../share/game_view { GameView }
import ../share/surface { Target }
import ./account
import ./dealing { deals_of }
import ./games
import ./helpers/accounts { invited, joined, signed_in }
import ./helpers/boards { three_squares }
import ./helpers/classroom { Classroom }
import ./helpers/old_data
import ./main { play }
import ./moves
import ./notes
import ./people
import ./setup
import ./state { Targets }

with scenarios

fn rematch(tutor: TestClient, id: Str) -> GameView {
  tutor.send(Server.games.one(tutor.send(Server.setup.rematch(id))))
}

fn targets_of(game: GameView) -> Targets {
  [some(first), some(second)] =
    game.players.map(player => player.secret?.target) else panic("a tutor is told both")
  Targets { first, second }
}

fn Targets.has(self, target: Target) -> Bool { @first == target or @second == target }

test "a rematch has the same set-up the other way round, and leaves the earlier game alone" {
  play(() => {
    room = Classroom()
    id = room.won_game()
    room.bo.send(Server.notes.add(id, 6, "Next time."))
    (earlier, written) = (room.tess.send(Server.games.one(id)), room.bo.send(Server.notes.list(id)))
    game = rematch(room.tess, id)
    expect game.board == earlier.board.after(0) and game.has_hints and game.status == :to_move(0)
    expect game.players.map(player => player.name) == ["Bo", "Ann"]
    expect deals_of([:double_torus, :projective_plane, :klein_bottle, :dyck_surface])
      .has(targets_of(game))
    expect room.bo.send(Server.notes.list(game.id)).is_empty()
    expect room.bo.send(Server.games.one(game.id)).players.map(player => player.secret?.target)
      == [some(targets_of(game).first), none]

    kill()
    start([])
    expect room.tess.send(Server.games.one(game.id)) == game
    expect room.tess.send(Server.games.one(id)) == earlier and earlier.status == :won(0)
    expect room.bo.send(Server.notes.list(id)) == written and written.size == 1
  })
}

// Rematches the game many times, and expects every deal from the pool and no other.
fn check_deals(tutor: TestClient, id: Str, pool: [Target]) {
  wanted = deals_of(pool)
  dealt = List.filled_by(20 * wanted.size, _ => targets_of(rematch(tutor, id)))
  expect dealt.all(targets => wanted.has(targets)) and wanted.all(targets => dealt.has(targets))
}

test "many rematches of one game deal its other targets in every way" {
  set_time_limit(2m)
  play(() => {
    id = Classroom().stopped_game("a b c, d e f, g h i, j k l", :projective_plane, :klein_bottle)
    check_deals(invited("Uma", :tutor).0, id, [:sphere, :torus, :dyck_surface])
  })
}

// With just the sphere and the projective plane to deal, each student would know the other's.
test "a square's rematches deal from all four of its targets" {
  set_time_limit(2m)
  play(() => {
    room = Classroom()
    id = room.finished_square_game()
    check_deals(room.tess, id, [:sphere, :torus, :projective_plane, :klein_bottle])
  })
}

test "in a chain of rematches the first move alternates, and only the last targets are left out" {
  set_time_limit(2m)
  play(() => {
    room = Classroom()
    id = room.stopped_game("a b c d e f g h", :klein_bottle, :dyck_surface)
    var dealt = List<Targets>()
    for _ in 0..30 {
      second = rematch(room.tess, id)
      expect second.players[0].name == "Bo"
      expect deals_of([:sphere, :torus, :double_torus, :projective_plane]).has(targets_of(second))
      room.tess.send(Server.moves.stop(second.id))

      third = rematch(room.tess, second.id)
      (last, next) = (targets_of(second), targets_of(third))
      expect third.players[0].name == "Ann" and not (last.has(next.first) or last.has(next.second))
      dealt.push(next)
    }

    expect dealt.any(it => it.has(:klein_bottle)) and dealt.any(it => it.has(:dyck_surface))
  })
}

test "only a tutor who didn't play gets a rematch, and only of a game that's over" {
  play(() => {
    room = Classroom()
    asking = Server.setup.rematch(room.won_game())
    for student in [copy room.ann, copy room.bo, joined("cy")] {
      expect student.send(asking) fails e and e.kind is :forbidden
    }

    expect anonymous().send(asking) fails e and e.kind is :signed_out
    expect room.tess.send(Server.setup.rematch("none")) fails e and e.kind is :not_found

    going_on = room.game(three_squares)
    expect room.tess.send(Server.setup.rematch(going_on)) fails e
      and e.message == "A rematch has to wait until the game is over."

    room.tess.send(Server.moves.stop(going_on))
    signed_in("admin").send(Server.people.set_role(room.bo_id, :tutor))
    expect room.bo.send(asking) fails e
      and e.message == "Only a tutor who didn't play can start a rematch."
    expect room.game_count() == 2
  })
}

test "an old game whose polygons make only two targets has no rematch" {
  old_data.play_from_old_release(() => {
    room = Classroom()
    id = old_data.game_unchecked(room, "a b, c d", :sphere, :projective_plane)
    old_data.upgrade()
    room.tess.send(Server.moves.stop(id))
    expect room.tess.send(Server.setup.rematch(id)) fails e
      and e.message.contains("each student would know the other's")
    expect room.game_count() == 1
  })
}

test "two tutors' rematches and a promotion at once never give a tutor a game" (_seed: sim.Seed) {
  set_time_limit(2m)
  play(() => {
    (room, admin) = (Classroom(), signed_in("admin"))
    asking = Server.setup.rematch(room.finished_square_game())
    requests = [
      admin.new_call(Server.people.set_role(room.bo_id, :tutor)),
      admin.new_call(asking),
      room.tess.new_call(asking),
    ]
    simulate(only: [], () => {
      were_saved = tasks.map_index(3, i => requests[i].send().status() == 200)
      is_promoted = room.bo.send(Server.account.is_tutor())
      expect were_saved == [is_promoted, not is_promoted, not is_promoted]
      expect room.game_count() == if is_promoted { 1 } else { 3 }
    })
  })
}
