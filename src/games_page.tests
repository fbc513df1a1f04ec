// The first screen's cards, tables and totals.
import test_tabs { css }
import server/scenarios { becomes_true, wait }
import ../share/board { reversed, straight }
import ./games
import ./helpers/accounts { id_of, invited, joined, signed_in }
import ./helpers/classroom { Classroom }
import ./helpers/screens { standings }
import ./main { play }
import ./moves
import ./people

with scenarios, test_tabs

// Ann wins 2–1 and draws 1–1 with Bo, and leads in a game that's stopped. Cy beats her 1–0.
fn play_four_games(room: Classroom) {
  won = room.game("a b, c d, e f g h", :sphere, :projective_plane)
  room.make_moves(won, [straight(0, 1), reversed(2, 3), straight(4, 5), straight(6, 7)])
  room.make_moves(room.game("a b, c d e f", :projective_plane, :sphere), [
    straight(0, 1), reversed(2, 3), straight(4, 5),
  ])

  stopped = room.game("a b, c d e f", :sphere, :torus)
  room.make_moves(stopped, [straight(0, 1)])
  room.tess.send(Server.moves.stop(stopped))

  (cy, cy_id) = invited("Cy")
  other_room = Classroom { ..room, bo: cy, bo_id: cy_id }
  other_room.make_moves(other_room.game("a b c d", :torus, :klein_bottle), [
    straight(0, 2), reversed(1, 3),
  ])
}

test "past games are listed newest first, and records leave out one that was stopped" {
  play(() => {
    room = Classroom()
    play_four_games(room)
    tess = room.tess.open_tab("/")
    expect tess.texts(css(".past td:nth-child(-n+4)")).chunks(4).map(row => row.join(" | ")) == [
      "Ann vs Cy | Torus vs Klein bottle | 0–1 | Cy won",
      "Ann vs Bo | Sphere vs Torus | 1–0 | Stopped by a tutor",
      "Ann vs Bo | Projective plane vs Sphere | 1–1 | A draw",
      "Ann vs Bo | Sphere vs Projective plane | 2–1 | Ann won",
    ]
    expect standings(tess) == ["Ann 1 1 1 3", "Cy 1 0 0 1", "Bo 0 1 1 2"]

    bo = room.bo.open_tab("/")
    expect bo.texts(css(".stats dd")) == ["0", "1", "1", "2"]
    expect bo.count(css(".past tbody tr")) == 3 and not bo.is_visible("Standings")
  })
}

test "students who have the same name are told apart by their addresses, for tutors alone" {
  play(() => {
    room = Classroom()
    [winners, losers] =
      ["alex-one", "alex-two"].map(mailbox => room.with_first_student("Alex", mailbox)) else never

    _ = winners.finished_square_game()
    expect standings(room.tess.open_tab("/")) == ["Alex alex-one@example.com 1 0 0 1", "Bo 0 0 1 0"]
    losers.make_moves(losers.square_game(), [straight(0, 2), reversed(1, 3)])
    rows: List<Text> = [
      "Bo 1 0 1 1",
      "Alex alex-one@example.com 1 0 0 1",
      "Alex alex-two@example.com 0 0 1 0",
    ]
    expect standings(room.tess.open_tab("/")) == rows
    expect not room.bo.open_tab("/").screen().contains("@")

    // A tutor who has a row still counts, but not one who has none, or a name that's only similar.
    _ = joined("Bo", mailbox: "tutor-bo")
    for id in [copy losers.ann_id, id_of("tutor-bo", room.tess)] {
      signed_in("admin").send(Server.people.set_role(id, :tutor))
    }

    _ = joined("bo", mailbox: "small-bo")
    expect standings(room.tess.open_tab("/")) == rows
  })
}

// Each pair has whether the two are namesakes.
const similar_names: List<(Text, Text, Bool)> = [
  ("Ann Lee", "Ann Lee ", true),
  ("Ann Lee", "Ann  Lee", true),
  ("Ann Lee", "Ann\u{a0}Lee", true),
  ("Ann Lee", "A\u{200b}nn Lee", true),
  ("Zo\u{eb}", "Zoe\u{308}", true),
  ("Ann Lee", "AnnLee", false),
  ("Ann Lee", "ann lee", false),
  ("Ann Lee", "\u{391}nn Lee", false),
]

test "names that differ only in spaces, invisible characters or composition are the same" {
  set_time_limit(2m)
  (one, other, are_namesakes) = copy similar_names[each(0..similar_names.size)]
  play(() => {
    room = Classroom.named(one, other)
    id = room.finished_square_game()
    shown = room.tess.open_tab("/").texts(css(".standings td .muted"))
    expect shown == if are_namesakes { ["ann@example.com", "bo@example.com"] } else { [] }
    expect room.tess.send(Server.games.one(id)).players.map(it => Text(it.name)) == [one, other]
    expect not room.ann.open_tab("/").received_text().contains("bo@")
    expect not room.bo.open_tab("/").received_text().contains("ann@")
  })
}

test "a new game appears by itself, and those that wait for the student come first" {
  play(() => {
    room = Classroom()
    tab = room.ann.open_tab("/")
    waiting = room.game("a b c d")
    wait(1m)
    room.make_moves(room.game("a b c, d e f"), [straight(0, 3)])
    expect becomes_true(5s, () => tab.texts(css(".game .badge")) == ["Your turn", "Bo to move"])
    expect tab.count(css(".thumbnail .edge")) == 10 and tab.count(css(".thumbnail .glued")) == 2
    expect tab.title() == "Your turn · Glue the Edges"
    wait(1s)
    tab.click(css(".my-turn"))
    expect tab.address() == "/games/{waiting}"
  })
}
