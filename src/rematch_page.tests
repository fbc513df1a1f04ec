// The Rematch button.
import test_tabs { BrowserTab, css }
import server/scenarios { kill, start, wait }
import ../share/board { neighbors_glued }
import ./games
import ./helpers/accounts { invited, signed_in }
import ./helpers/boards { three_spheres, three_squares }
import ./helpers/classroom { Classroom }
import ./helpers/old_data
import ./helpers/screens { await_headline, standings }
import ./main { play }
import ./notes
import ./people

with scenarios, test_tabs

const covered: List<Text> = ["Secret target", "Secret target"]

// Uncovers the targets, which have to be two of these.
fn check_targets(tab: BrowserTab, pool: [Str]) -> List<Text> {
  expect tab.texts(css(".target")) == covered
  tab.click("Show secrets")
  shown = tab.texts(css(".target"))
  expect shown.size == 2 and shown[0] != shown[1] and shown.all(name => pool.has(name))
  shown
}

fn newest_id(room: Classroom) -> Text { room.tess.send(Server.games.list())[0].id }

test "one press opens a new game, the other way round, with its secrets covered" {
  play(() => {
    room = Classroom()
    id = room.won_game()
    room.bo.send(Server.notes.add(id, 6, "Next time."))
    tab = room.tess.open_tab("/games/{id}?move=2")
    tab.click("Rematch")
    await_headline(tab, "Bo to move")
    expect tab.address() == "/games/{newest_id(room)}"
    expect tab.is_visible("0 of 6 moves made · Set by Tess") and tab.is_visible("Hints on")
    expect tab.texts(css(".word")) == ["a b c d", "e f g h", "i j k l"]
    expect tab.count(css(".note")) == 0 and not tab.is_visible("Rematch")
    pool: [Str] = ["Double torus", "Projective plane", "Klein bottle", "Dyck's surface"]
    dealt = check_targets(tab, pool)
    expect room.bo.open_tab("/").texts(css(".game .badge")) == ["Your turn"]

    kill()
    start([])
    tab.reload()
    expect check_targets(tab, pool) == dealt

    tab.visit("/games/{id}")
    expect tab.is_visible("Ann won") and tab.is_visible("6 of 6 moves made · Set by Tess")
    expect tab.texts(css(".points")) == ["3 points", "0 points"]
    expect tab.texts(css(".note p")) == ["Next time."]
  })
}

test "another tutor rematches a stopped game, goes back, and does so again" {
  play(() => {
    room = Classroom()
    id = room.stopped_game("a b c, d e f, g h i, j k l", :projective_plane, :klein_bottle)
    tab = invited("Uma", :tutor).0.open_tab("/games/{id}")
    for made in 1..=2 {
      tab.click("Rematch")
      await_headline(tab, "Bo to move")
      expect tab.is_visible("0 of 6 moves made · Set by Uma") and tab.is_visible("Hints off")
      _ = check_targets(tab, ["Sphere", "Torus", "Dyck's surface"])
      expect room.game_count() == 1 + made
      tab.back()
      await_headline(tab, "Stopped by a tutor")
    }
  })
}

test "a rematch of a rematch has the first student first, and is covered again" {
  play(() => {
    room = Classroom()
    id = room.stopped_game("a b c d e f g h", :klein_bottle, :dyck_surface)
    tab = room.tess.open_tab("/games/{id}")
    tab.click("Rematch")
    await_headline(tab, "Bo to move")
    second = check_targets(tab, ["Sphere", "Torus", "Double torus", "Projective plane"])
    tab.click("Stop the game")
    tab.click("Stop it")
    await_headline(tab, "Stopped by a tutor")

    tab.click("Rematch")
    await_headline(tab, "Ann to move")
    expect tab.texts(css(".target")) == covered
    tab.click("Show secrets")
    expect tab.texts(css(".target")).all(name => not second.has(name))
  })
}

test "a rematch is played to its end, and counts in the standings" {
  play(() => {
    room = Classroom()
    tab = room.tess.open_tab("/games/{room.won_game()}")
    tab.click("Rematch")
    await_headline(tab, "Bo to move")

    // These make three spheres again, which is now nobody's target.
    Classroom { ..room, ann: room.bo, bo: room.ann }.make_moves(newest_id(room), three_spheres)
    tab.visit("/")
    expect tab.texts(css(".past td:first-child")) == ["Bo vs Ann", "Ann vs Bo"]
    expect standings(tab) == ["Ann 1 1 0 3", "Bo 0 1 1 0"]
  })
}

test "the players have no button, and nor has a tutor while the game is on" {
  play(() => {
    room = Classroom()
    address = "/games/{room.won_game()}"
    for player in [copy room.ann, copy room.bo] {
      tab = player.open_tab(address)
      expect tab.is_visible("Practice from here") and not tab.is_visible("Rematch")
    }

    tess = room.tess.open_tab("/games/{room.game(three_squares)}")
    expect tess.is_visible("Stop the game") and not tess.is_visible("Rematch")
  })
}

test "a tutor is told that a player can't be given a game, and can press again once they can" {
  is_promoted = each(false, true)
  play(() => {
    (room, admin) = (Classroom(), signed_in("admin"))
    address = "/games/{room.won_game()}"
    if is_promoted {
      admin.send(Server.people.set_role(room.bo_id, :tutor))
      bo = room.bo.open_tab(address)
      expect bo.is_visible("Set these again") and not bo.is_visible("Rematch")
    } else {
      admin.send(Server.people.set_disabled(room.bo_id, true))
    }

    tab = room.tess.open_tab(address)
    tab.click("Rematch")
    expect tab.screen().contains("One of those people isn't a student who can sign in.")
    expect tab.address() == address and tab.is_visible("Ann won") and room.game_count() == 1

    admin.send(Server.people.set_role(room.bo_id, :student))
    admin.send(Server.people.set_disabled(room.bo_id, false))
    wait(5s)
    tab.click("Rematch")
    await_headline(tab, "Bo to move")
    expect room.game_count() == 2 and not tab.screen().contains("isn't a student")
  })
}

fn check_on_only_rematch(room: Classroom, tab: BrowserTab) {
  await_headline(tab, "Bo to move")
  wait(1m)  // so that a repeated request has arrived too
  expect room.game_count() == 2 and tab.address() == "/games/{newest_id(room)}"
}

test "a press makes one game and opens it, whatever the network does" {
  set_time_limit(2m)
  play(() => {
    room = Classroom()
    tab = room.tess.open_tab("/games/{room.won_game()}")
    tab.set_network(each(:lost_request(1), :lost_reply(1), :repeat(5s)))
    tab.click("Rematch")
    check_on_only_rematch(room, tab)
  })
}

test "a press whose reply is lost opens its game once the connection is back" {
  set_time_limit(2m)
  play(() => {
    room = Classroom()
    tab = room.tess.open_tab("/games/{room.won_game()}")
    tab.set_network(:lost_reply(1))
    tab.click("Rematch")
    tab.set_network(:offline)
    wait(each(5s, 2m))
    expect tab.is_visible("Ann won") and room.game_count() == 2
    tab.set_network(:ok)
    check_on_only_rematch(room, tab)
  })
}

test "a double click makes one game" {
  play(() => {
    room = Classroom()
    tab = room.tess.open_tab("/games/{room.won_game()}")
    tab.double_click("Rematch")
    check_on_only_rematch(room, tab)
  })
}

test "pressing again while the reply or the new screen is on its way makes no more games" {
  play(() => {
    room = Classroom()
    tab = room.tess.open_tab("/games/{room.won_game()}")
    tab.set_network(:late_reply(2s))
    tab.click("Rematch")
    tab.set_network(:late_reply(3s), only: newest_id(room))

    // The reply comes after two seconds, and the new screen once its query is sent again, after
    // four.
    for pause in [1s, 2500ms] {
      wait(pause)
      expect tab.is_visible("Ann won")
      tab.click("Rematch")
    }

    check_on_only_rematch(room, tab)
  })
}

test "the guide mentions rematches" {
  play(() => {
    tab = Classroom().ann.open_tab("/guide")
    expect tab.is_visible("Rematches") and tab.screen().contains("a tutor can press Rematch")
  })
}

// Tess's screen for a game on two hexagons, which was saved and played before there were hints.
fn open_old_game(room: Classroom, first_label: Str) -> BrowserTab {
  id = old_data.game_unchecked(room, "{first_label} b c d e f, g h i j k l", :sphere, :torus)
  room.make_moves(id, neighbors_glued(6))
  old_data.upgrade()
  room.tess.open_tab("/games/{id}")
}

test "a game from before there were hints has a rematch without them" {
  old_data.play_from_old_release(() => {
    tab = open_old_game(Classroom(), "a")
    tab.click("Rematch")
    await_headline(tab, "Bo to move")
    expect tab.is_visible("Hints off")
  })
}

test "an old game with an invisible character in a label is refused, with New game's reason" {
  old_data.play_from_old_release(() => {
    room = Classroom()
    tab = open_old_game(room, "a\u{200b}")
    tab.click("Rematch")
    expect tab.is_visible("“a[U+200B]” has an invisible character. Type it again.")
    expect tab.is_visible("Ann won") and room.game_count() == 1
  })
}
