// Who is shown whether a target is within reach, and which moves lost one.
import test_tabs { BrowserTab, css }
import server/scenarios { kill, start }
import ../share/board { reversed, straight }
import ./helpers/classroom { Classroom }
import ./helpers/old_data
import ./helpers/screens { await_headline, forecast, marks, reaches }
import ./main { play }
import ./moves

with scenarios, test_tabs

fn warns(tab: BrowserTab) -> Bool {
  tab.is_visible("This gluing would put your target out of reach.")
}

// Ann has the sphere and Bo the torus, and she has glued a to c on a hexagon.
fn check_tutors_screen(tess: BrowserTab) {
  expect reaches(tess) == ["", ""] and marks(tess) == [""] and forecast(tess) == ""
  tess.click("Show secrets")
  expect reaches(tess) == ["Out of reach", "Within reach"]
  expect marks(tess) == ["Loses Ann's target"] and forecast(tess) == "A draw"
}

test "with hints, a player is warned, and sees their own target's reach and marks" {
  play(() => {
    room = Classroom()
    address = "/games/{room.game("a b c d e f", :sphere, :torus)}"
    ann = room.ann.open_tab(address)
    for label in ["a", "d"] { ann.click("Edge {label}") }
    expect ann.texts(css(".piece .name")) == ["Cylinder"] and not warns(ann)
    ann.click("Reversed: Möbius band")
    expect warns(ann)
    ann.click("Straight: Cylinder")
    ann.click("Edge c")
    expect ann.texts(css(".piece .name")) == ["Cylinder"] and warns(ann)
    expect reaches(ann) == ["Within reach", ""]

    ann.click("Glue a to c")
    expect reaches(ann) == ["Out of reach", ""] and marks(ann) == ["Loses your target"]
    ann.click("First position")
    expect reaches(ann) == ["Within reach", ""]

    bo = room.bo.open_tab(address)
    expect reaches(bo) == ["", "Within reach"] and marks(bo) == [""]
    expect forecast(ann) == "" and forecast(bo) == ""
    for label in ["b", "d"] { bo.click("Edge {label}") }
    expect not warns(bo)
    bo.click("Reversed: Klein bottle with 1 hole")
    expect warns(bo)
    check_tutors_screen(room.tess.open_tab(address))
  })
}

test "covering the secrets covers a player's reach, marks and warning" {
  play(() => {
    room = Classroom()
    ann = room.ann.open_tab("/games/{room.game("a b c d e f", :sphere, :torus)}")
    for label in ["a", "c"] { ann.click("Edge {label}") }
    ann.click("Cover secrets")
    expect not warns(ann)
    ann.click("Glue a to c")
    expect reaches(ann) == ["", ""] and marks(ann) == [""]
  })
}

fn play_without_hints(room: Classroom, id: Str) {
  (ann, bo) = (room.ann.open_tab("/games/{id}"), room.bo.open_tab("/games/{id}"))
  for label in ["a", "c"] { ann.click("Edge {label}") }
  expect not warns(ann)
  ann.click("Glue a to c")
  await_headline(bo, "Your turn")
  for tab in [ann, bo] {
    expect tab.is_visible("Hints off") and reaches(tab) == ["", ""] and marks(tab) == [""]
  }

  check_tutors_screen(room.tess.open_tab("/games/{id}"))
  room.tess.send(Server.moves.stop(id))
  for tab in [ann, bo] {
    await_headline(tab, "Stopped by a tutor")
    expect reaches(tab) == ["Out of reach", "Within reach"] and tab.count(css(".winner")) == 0
    expect forecast(tab) == "A draw"
  }

  expect marks(ann) == ["Loses your target"] and marks(bo) == ["Loses Ann's target"]
}

test "without hints, only a tutor sees any of it until the end, even after a restart" {
  set_time_limit(2m)
  play(() => {
    room = Classroom()
    id = room.game("a b c d e f", :sphere, :torus, has_hints: false)
    kill()
    start([])
    play_without_hints(room, id)
  })
}

test "a game that was saved before there were hints has none" {
  set_time_limit(2m)
  old_data.play_from_old_release(() => {
    room = Classroom()
    id = old_data.game_unchecked(room, "a b c d e f", :sphere, :torus)
    old_data.upgrade()
    play_without_hints(room, id)
  })
}

test "the scoreboard has the points and the reach at the position that's shown" {
  play(() => {
    room = Classroom()
    id = room.game("a b c d, e f g h", :sphere, :projective_plane)
    room.make_moves(id, [straight(0, 1), straight(2, 3), straight(4, 5), reversed(6, 7)])
    tab = room.tess.open_tab("/games/{id}")
    expect tab.texts(css(".points")) == ["1 point", "1 point"] and reaches(tab) == ["", ""]
    tab.type("Move", "2")
    expect tab.texts(css(".points")) == ["1 point", "0 points"]
    expect reaches(tab) == ["Within reach", "Within reach"]
  })
}
