// Taking a game's position to Practice.
import test_tabs { BrowserTab, css }
import server/scenarios
import ../share/board { reversed, straight }
import ./games
import ./helpers/accounts { joined }
import ./helpers/classroom { Classroom }
import ./helpers/old_data
import ./helpers/screens { glue_by_hand }
import ./main { play }

with scenarios, test_tabs

const impossible = "This link's gluings are impossible, so here are the bare polygons."

fn pieces(tab: BrowserTab) -> List<Text> { tab.texts(css(".piece .name")) }
fn words(tab: BrowserTab) -> List<Text> { tab.texts(css(".word")) }

test "a better move can be tried and undone, and a reload returns to it" {
  play(() => {
    room = Classroom()
    id = room.finished_square_game()
    before = room.tess.send(Server.games.one(id))
    tab = room.bo.open_tab("/games/{id}")
    tab.click(css(".moves li:nth-of-type(2) a", text: "Try it"))
    link = tab.address()
    expect link == "/practice?polygons=a%20b%20c%20d&gluings=a%20c%20straight%2Cb%20d%20reversed"
    expect pieces(tab) == ["Klein bottle"] and tab.is_visible("Closed")
    for name in ["Cylinder", "Disc"] {
      tab.click("Undo")
      expect pieces(tab) == [name]
    }

    glue_by_hand(tab, "a", "b", "Straight: Disc")
    tab.reload()
    expect pieces(tab) == ["Klein bottle"] and not tab.is_visible(impossible)
    expect room.tess.send(Server.games.one(id)) == before

    tab.visit(link.replace("%2Cb", "%2Ca"))
    expect tab.is_visible(impossible) and words(tab) == ["a b c d"] and tab.is_disabled("Undo")
    tab.click("Octagon")
    expect not tab.is_visible(impossible)
  })
}

test "Practice opens at the position that's shown, whatever the labels" {
  play(() => {
    room = Classroom()
    id = room.game("α & a+b, # %20 <b>")
    room.make_moves(id, [straight(4, 1), reversed(2, 3), straight(0, 5)])
    tab = room.ann.open_tab("/games/{id}?move=2")
    tab.click("Practice from here")
    expect tab.is_visible("Undo") and words(tab) == ["α & a+b", "a+b &⁻¹ <b>"]
  })
}

test "changing the polygons clears the gluings, even those that could still be made" {
  play(() => {
    tab = joined("ann").open_tab("/practice?polygons=a+b+c+d&gluings=a+c+straight")
    tab.click("Set out your own polygons")
    tab.click("Square")
    expect pieces(tab) == ["Cylinder"]

    match each(some("Octagon"), some("Add a polygon"), none) {
      some(button) => tab.click(button)
      none => tab.type("Labels of polygon 1", "a b c e")
    }

    expect tab.is_disabled("Undo")
    tab.click("Square")
    tab.reload()
    expect words(tab) == ["a b c d"]
  })
}

test "polygons that were typed in Practice earlier don't replace a link's" {
  play(() => {
    room = Classroom()
    tab = room.ann.open_tab("/games/{room.finished_square_game()}")
    tab.click("Practice from here")
    tab.click("Set out your own polygons")
    tab.type("Labels of polygon 1", "w x y z")
    tab.back()
    tab.click("Practice from here")
    expect pieces(tab) == ["Torus"]
    tab.reload()
    expect pieces(tab) == ["Torus"]
    tab.click("Practice")
    expect words(tab) == ["a b c d"]
  })
}

test "an old game whose labels Practice would refuse opens there with plain ones" {
  old_data.play_from_old_release(() => {
    room = Classroom()
    id = old_data.game_unchecked(room, "a a\u{200b} \u{e9} e\u{301}")
    old_data.upgrade()
    room.make_moves(id, [reversed(1, 3)])
    tab = room.ann.open_tab("/games/{id}")
    tab.click("Practice from here")
    expect words(tab) == ["a b c b"]
  })
}
