import test_tabs { BrowserTab, css }
import server/scenarios { wait }
import ../share/board { polygons_from }
import ./games
import ./helpers/classroom { Classroom, secrets }
import ./helpers/screens { forecast }
import ./main { play }

with scenarios, test_tabs

fn choose_students(tab: BrowserTab, first: Str, second: Str) {
  tab.type("Student who moves first", "{first} ({first.lower_ascii()}@example.com)")
  tab.type("Student who moves second", "{second} ({second.lower_ascii()}@example.com)")
}

fn choose_targets(tab: BrowserTab, first: Str, second: Str) {
  tab.click(css(".first .target", text: first))
  tab.click(css(".second .target", text: second))
}

test "a tutor's game is saved as they set it out, and only once if the reply is lost" {
  play(() => {
    room = Classroom()
    tab = room.tess.open_tab("/")
    tab.click("New game")
    tab.click("Octagon")
    choose_students(tab, "Bo", "Ann")
    choose_targets(tab, "Klein bottle", "Double torus")
    tab.set_network(each(:ok, :lost_reply(1)))
    tab.click("Start the game")
    wait(45s)

    [game] = room.tess.send(Server.games.list()) else panic("there should be one game")
    expect tab.address() == "/games/{game.id}"
    expect game.players.map(player => player.name) == ["Bo", "Ann"]
    expect game.board.polygons == polygons_from("a b c d e f g h")
    expect secrets(room.tess, game.id) == ["klein_bottle 0", "double_torus 0"]
  })
}

test "hints are on unless the tutor turns them off, and both students see which" {
  play(() => {
    (room, has_hints) = (Classroom(), each(true, false))
    tab = room.tess.open_tab("/games/new")
    expect tab.is_checked("Hints")
    if not has_hints { tab.click("Hints") }
    choose_students(tab, "Ann", "Bo")
    choose_targets(tab, "Torus", "Sphere")
    tab.click("Start the game")
    for student in [copy room.ann, copy room.bo] {
      expect student.open_tab(tab.address())
        .is_visible(if has_hints { "Hints on" } else { "Hints off" })
    }
  })
}

test "the form gives the opening forecast, and an unfair game can still be started" {
  play(() => {
    tab = Classroom().tess.open_tab("/games/new")
    (preset, stronger, weaker) =
      each(("Four triangles", "Projective plane", "Klein bottle"), ("Mixed bag", "Sphere", "Torus"))
    tab.click(preset)
    choose_targets(tab, weaker, stronger)
    expect forecast(tab) == "A draw"
    choose_targets(tab, stronger, weaker)
    expect forecast(tab) == "The first student wins"
    choose_students(tab, "Ann", "Bo")
    tab.click("Start the game")
    expect tab.is_visible("Ann to move")
  })
}

test "there's no forecast until the polygons and both targets are allowed" {
  play(() => {
    tab = Classroom().tess
      .open_tab("/games/new?polygons=a+b+c+d+e+f+g+h,i+j+k+l+m+n+o+p,q+r+s+t+u+v+w+x")
    expect forecast(tab) == ""
    choose_targets(tab, "Torus", "Torus")
    expect forecast(tab) == ""
    choose_targets(tab, "Torus", "Double torus")
    expect forecast(tab) == "Too early to tell"
    tab.click("Square")
    expect forecast(tab) == ""
    choose_targets(tab, "Sphere", "Projective plane")
    expect forecast(tab) == "A draw"
    for line in ["a b c", "a b"] {
      tab.type("Labels of polygon 1", line)
      expect forecast(tab) == ""
    }
  })
}

test "a tutor's mistakes are explained" {
  play(() => {
    tab = Classroom().tess.open_tab("/games/new")
    tab.click("Square")
    expect tab.count(css(".first .target:disabled")) == 2
    choose_students(tab, "Ann", "Ann")
    tab.click("Start the game")
    expect tab.is_visible("Choose a target for each student.")
    choose_targets(tab, "Torus", "Sphere")
    tab.click("Start the game")
    expect tab.is_visible("Choose two different students.")
  })
}

test "a tutor's polygons are still there when they come back from inviting a student" {
  play(() => {
    tab = Classroom().tess.open_tab("/games/new")
    tab.type("Labels of polygon 1", "p q r s t u")
    tab.click("Add a polygon")
    tab.click("People")
    tab.back()
    expect tab.texts(css(".word")) == ["p q r s t u", "e f g h", "i j k l", "a b c d"]
  })
}

fn check_octagon_with_no_targets(tab: BrowserTab) {
  expect tab.texts(css(".word")) == ["a b c d e f g h"]
  expect tab.count(css(".target[aria-pressed=true]")) == 0 and forecast(tab) == ""
}

test "setting a game again brings only its polygons, and targets don't outlast Back or a reload" {
  play(() => {
    room = Classroom()
    tab = room.tess.open_tab("/games/{room.stopped_game("a b c d e f g h", :torus, :sphere)}")
    expect tab.is_visible("Hints off")
    tab.click("Set these again")
    check_octagon_with_no_targets(tab)
    expect tab.value("Student who moves first") == ""
      and tab.value("Student who moves second") == ""
    expect tab.is_checked("Hints")

    choose_targets(tab, "Sphere", "Klein bottle")
    expect tab.is_visible("Forecast: A draw")
    tab.click("Guide")
    tab.back()
    check_octagon_with_no_targets(tab)

    choose_targets(tab, "Sphere", "Klein bottle")
    expect tab.is_visible("Forecast: A draw")
    tab.reload()
    check_octagon_with_no_targets(tab)
  })
}

test "a student isn't offered the form, and can't open it" {
  play(() => {
    tab = Classroom().ann.open_tab("/")
    expect not tab.is_visible("New game")
    tab.visit("/games/new")
    expect tab.is_visible("You don't have permission to do that.")
  })
}
