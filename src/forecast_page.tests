// Who is shown a game's forecasts, mistakes and better moves.
import test_tabs { BrowserTab, css }
import server/scenarios
import ../share/board { reversed, straight }
import ../share/game_view { GameView }
import ./games
import ./helpers/boards { chain_of_decagons, six_decagons }
import ./helpers/classroom { Classroom }
import ./helpers/old_data
import ./helpers/screens { await_headline, forecast, marks, reaches }
import ./main { play }
import ./moves

with scenarios, test_tabs

// Steps through the whole game.
fn all_forecasts(tab: BrowserTab) -> List<Text> {
  List.filled_by(tab.count(css(".move")) + 1, position => {
    tab.click(if position == 0 { "First position" } else { "Next move" })
    forecast(tab)
  })
}

test "once a game is over, its tutor and its students see who should have won, and how" {
  play(() => {
    room = Classroom()
    address = "/games/{room.finished_square_game()}"
    (tess, bo) = (room.tess.open_tab(address), room.bo.open_tab(address))
    expect all_forecasts(tess) == ["A draw", "Bo wins", "Ann wins"]
    expect all_forecasts(bo) == ["A draw", "You win", "Ann wins"]
    for (tab, whose) in [(tess, "Bo's"), (bo, "your")] {
      expect marks(tab) == [
        "Mistake. Better: a to b, straight",
        "Loses {whose} target. Mistake. Better: b to d, reversed",
      ]
    }
  })
}

test "a game on two squares has three mistakes, and loses a target by a move that isn't one" {
  play(() => {
    room = Classroom()
    id = room.game("a b c d, e f g h", :sphere, :projective_plane)
    room.make_moves(id, [straight(0, 1), straight(2, 3), straight(4, 5), reversed(6, 7)])
    tab = room.tess.open_tab("/games/{id}")
    expect all_forecasts(tab) == ["A draw", "Bo wins", "Ann wins", "A draw", "A draw"]
    expect marks(tab) == [
      "Mistake. Better: a to c, straight",
      "Mistake. Better: c to d, reversed",
      "Mistake. Better: e to g, straight",
      "Loses Ann's target",
    ]
  })
}

test "a tutor has a forecast before any move, which follows the game until they cover it" {
  play(() => {
    room = Classroom()
    id = room.square_game()
    tab = room.tess.open_tab("/games/{id}")
    tab.click("Show secrets")
    expect forecast(tab) == "A draw"
    room.make_moves(id, [straight(0, 2)])
    await_headline(tab, "Bo to move")
    expect forecast(tab) == "Bo wins" and marks(tab) == ["Mistake. Better: a to b, straight"]
    tab.click("Cover secrets")
    expect forecast(tab) == "" and marks(tab) == [""]
  })
}

test "the opponent's target changes what a tutor sees, and nothing that a player is sent or shown" {
  play(() => {
    room = Classroom()
    ids = [room.game("a b c d", :torus, :klein_bottle), room.game("a b c d", :torus, :sphere)]
    for id in ids { room.make_moves(id, [straight(0, 2)]) }

    tutors = ids.map(id => {
      tab = room.tess.open_tab("/games/{id}")
      tab.click("Show secrets")
      "{forecast(tab)}. {marks(tab)[0]}"
    })

    expect tutors == ["Bo wins. Mistake. Better: a to b, straight", "A draw. Loses Bo's target"]

    screens = ids.map(id => room.ann.open_tab("/games/{id}").screen().replace(id, ""))
    expect screens[0] == screens[1]
    sent = ids.map(id => {
      GameView { ..room.ann.send(Server.games.one(id)), id: "", changed_at: Moment.epoch() }
    })

    expect sent[0] == sent[1]
  })
}

test "a player who was once promoted mid-game gets no more than any other player" {
  old_data.play_from_old_release(() => {
    room = Classroom()
    id = old_data.game_unchecked(room, "a b c d")
    old_data.promote_unchecked(room.bo_id, each(:tutor, :admin))
    old_data.upgrade()
    room.make_moves(id, [straight(0, 2)])
    tab = room.bo.open_tab("/games/{id}")
    expect forecast(tab) == "" and marks(tab) == [""] and reaches(tab) == ["", ""]
  })
}

test "six decagons have reach from the start, and a forecast once 12 edges are free" {
  set_time_limit(2m)
  play(() => {
    var gluings = chain_of_decagons()
    gluings.push(straight(0, 2))
    for i in 1..6 {
      for side in 1..9 by 2 { gluings.push(straight(10 * i + side, 10 * i + side + 1)) }
    }

    room = Classroom()
    id = room.game(six_decagons(), :projective_plane, :torus)
    room.make_moves(id, gluings[..24])
    room.tess.send(Server.moves.stop(id))
    tab = room.tess.open_tab("/games/{id}?move=5")
    expect reaches(tab) == ["Within reach", "Within reach"]
    expect marks(tab)
      == List.filled_by(24, i => Text(if i == 5 { "Loses Ann's target" } else { "" }))
    expect all_forecasts(tab) == List.filled(24, Text("Too early to tell")) + ["A draw"]
    expect reaches(tab) == ["Out of reach", "Within reach"]
  })
}
