import server/access_test { Customer }
import server/request_search
import server/scenarios { Reply, anonymous }
import server/two_worlds
import ../share/board { reversed, straight }
import ../share/surface { Target }
import ./games
import ./helpers/accounts { invited, joined, signed_in }
import ./helpers/classroom { Classroom }
import ./main { play }
import ./moves
import ./notes
import ./people
import ./roles { Role }
import ./setup

// This fails if a user can see or change what's another's, or use what's only for staff. It finds
// each export by itself. If the app is meant to share
// something, list that here.
test "each route keeps users apart" with scenarios {
  set_time_limit(5m)
  access_test.run(play, set_up_users, [
    :shared("/_calls/account/join"),
    :shared("/_calls/reset/*"),
  ])
}

test "no request breaks a rule or panics" (seed: request_search.Seed) with scenarios {
  set_time_limit(5m)
  request_search.run(play, seed, set_up_users)
}

// The first test lets a `:shared` route send anything. This one plays a scene twice, changing only
// a secret, and fails if any route then sends an outsider something different.
test "only tutors can tell what a student's email address is" with scenarios {
  set_time_limit(5m)
  two_worlds.run(play, worlds => {
    (admin, room) = (signed_in("admin"), Classroom())
    _ = worlds.secretly_either(
      owner: admin,
      outsiders: [copy room.bo, anonymous()],
      () => admin.post_call(Server.people.invite("Cy", "cy@example.com", :student)),
      () => admin.post_call(Server.people.invite("Cy", "cyril@example.com", :student)),
    )

    for outsider in [copy room.bo, anonymous()] {
      expect outsider.send(room.setting_up("a b c d", :torus, :sphere)) fails _
    }
  })
}

test "a student who has played two namesakes is sent neither one's address" with scenarios {
  play(() => {
    room = Classroom()
    for mailbox in ["alex-one", "alex-two"] {
      with_alex = room.with_first_student("Alex", mailbox)
      with_alex.ann.send(Server.notes.add(with_alex.finished_square_game(), 0, "Hm"))
    }

    var replies: List<Reply> = [room.bo.post_call(Server.games.list())]
    for game in room.bo.send(Server.games.list()) {
      replies.push(room.bo.post_call(Server.games.one(game.id)))
      replies.push(room.bo.post_call(Server.notes.list(game.id)))
    }

    expect replies.all(reply => reply.contains("Alex") and not reply.contains("alex-"))
    expect room.bo.send(Server.people.list()) fails e and e.kind is :forbidden
    expect room.bo.send(Server.setup.students()) fails e and e.kind is :forbidden
  })
}

// The first move closes a sphere, so in one world the opponent has scored, and in the other not.
test "nothing that a student reads or does tells them their opponent's target" with scenarios {
  set_time_limit(5m)
  is_anns_secret = each(true, false)
  two_worlds.run(play, worlds => {
    (room, polygons) = (Classroom(), "a b, c d e f")
    outsider = if is_anns_secret { copy room.bo } else { copy room.ann }
    [one, other] = [Target.sphere, Target.klein_bottle].map(secret => {
      if is_anns_secret {
        room.setting_up(polygons, secret, :torus)
      } else {
        room.setting_up(polygons, :torus, secret)
      }
    }) else never

    _ = worlds.secretly_either(
      owner: room.tess,
      outsiders: [copy outsider],
      () => room.tess.post_call(one),
      () => room.tess.post_call(other),
    )

    expect outsider.send(one) fails e and e.kind is :forbidden
    room.make_moves(outsider.send(Server.games.list())[0].id, [straight(0, 1), reversed(2, 4)])
  })
}

// List what a lower role may use after `except`, so that a route that's added later is refused too.
const only_for_admins = """
  /_calls/people/* except /_calls/people/list /_calls/people/invite /_calls/people/withdraw
  /_calls/people/set_disabled
  """

// This is called for each of two users, on one server. If the test can't make an export work, it
// prints a line to add here, and a release waits for that.
fn set_up_users(name: Str) -> Customer {
  (signed_out, admin) = (joined("old-{name}"), signed_in("admin"))
  expect signed_out.post("/_calls/sign_out", "").status() == 204
  ((tutor, tutor_id), (leaver, leaver_id)) =
    (invited("tutor-{name}", :tutor), invited("left-{name}", :tutor))
  admin.send(Server.people.invite("new-{name}", "new-{name}@example.com", :student))

  // The students below have games on, so they can't be promoted.
  (_, spare_id) = invited("spare-{name}")
  for role in [Role.tutor, Role.admin, Role.student] {
    admin.send(Server.people.set_role(spare_id, role))
  }

  ((ann, ann_id), (bo, bo_id)) = (invited(name), invited("rival-{name}"))
  room = Classroom { tess: tutor, ann, bo, tess_id: tutor_id, ann_id, bo_id }
  for i, target in Target.all {
    _ = room.game("a b c d, e f g h i j", target, Target.all[(i + 1) % Target.all.size])
  }

  tutor.send(Server.moves.stop(room.game("a b c d", has_hints: false)))
  finished = room.game("a b c d")
  room.make_moves(finished, [straight(0, 2), straight(1, 3)])
  ann.send(Server.notes.add(finished, 1, "A note by {name}"))
  room.make_moves(room.game("a b c d e f g h"), [straight(0, 2), straight(1, 3)])
  Customer {
    people: [ann, bo],
    staff: [copy admin, copy tutor],  // They may see every user's data.
    staff_only: ["/_calls/people/*", "/_calls/setup/*", "/_calls/moves/stop"],
    refused: [(signed_out, "/_calls/account/my_name"), (tutor, only_for_admins)],
    leavers: [(leaver, admin.new_call(Server.people.set_disabled(leaver_id, true)))],
  }
}
