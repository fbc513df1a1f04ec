// Every edge needs a label that people can see, and tell from the others.
import test_tabs { css }
import server/scenarios
import ./helpers/classroom { Classroom }
import ./helpers/old_data
import ./helpers/screens { glue_by_hand }
import ./main { play }

with scenarios, test_tabs

fn invisible(spelled: Str) -> Text? { "“{spelled}” has an invisible character. Type it again." }

fn repeat(label: Str) -> Text? {
  "Two edges are labeled {label}. Give each edge its own label."
}

// Each has the reason that it's refused, if it is.
const squares: List<(Text, Text?)> = [
  ("\u{200b} b c d", invisible("[U+200B]")),
  ("a a\u{200b} c d", invisible("a[U+200B]")),
  ("\u{3164} b c d", invisible("[U+3164]")),
  ("\u{0} b c d", invisible("[U+0000]")),
  ("\u{feff}a b c d", invisible("[U+FEFF]a")),
  ("\u{e9} e\u{301} c d", repeat("e\u{301}")),
  ("a A a' a₁", none),
  ("α β é 边", none),
  ("A \u{391} c d", none),
]

test "the server refuses labels that nobody can see or tell apart" {
  play(() => {
    room = Classroom()
    for (square, problem) in squares {
      if problem is some(reason) {
        expect room.game(square) fails e and e.message == reason
      } else {
        _ = room.game(square)
      }
    }
  })
}

test "New game and Practice refuse them as they're typed" {
  play(() => {
    tab = Classroom().tess.open_tab(each("/games/new", "/practice"))
    tab.click("Square")
    if not tab.is_visible("Add a polygon") { tab.click("Set out your own polygons") }
    for (square, problem) in squares {
      tab.type("Labels of polygon 1", square)
      if problem is some(reason) {
        expect tab.is_visible(reason) and tab.count(css(".word")) == 0
      } else {
        expect tab.count(css(".word")) == 1
      }
    }

    // It would be no help to say that this is too long.
    tab.type("Labels of polygon 1", "abc\u{200b} b c d")
    expect tab.texts(css("p.empty")).first() == invisible("abc[U+200B]")
  })
}

test "a game that was once saved with such labels is listed, played to its end and replayed" {
  old_data.play_from_old_release(() => {
    (room, square) = (Classroom(), "a a\u{200b} \u{e9} e\u{301}")
    id = old_data.game_unchecked(room, square)
    old_data.upgrade()

    ann = room.ann.open_tab("/")
    ann.click(css(".my-turn"))
    glue_by_hand(ann, "a", "\u{e9}", "Straight: Cylinder")
    glue_by_hand(room.bo.open_tab("/games/{id}"), "a\u{200b}", "e\u{301}", "Straight: Torus")

    tess = room.tess.open_tab("/games/{id}")
    expect tess.is_visible("Ann won")
    tess.click("First position")
    expect tess.texts(css(".word")) == [square]
    for name in ["Cylinder", "Torus"] {
      tess.click("Next move")
      expect tess.texts(css(".piece .name")) == [name]
    }
  })
}
