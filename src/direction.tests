// No name or label changes the order of the text around it.
import test_tabs { BrowserTab, css }
import unicode
import server/scenarios
import ../share/board { straight }
import ../share/reading_order { reads }
import ./games
import ./helpers/accounts { id_of, joined }
import ./helpers/classroom { Classroom }
import ./helpers/screens { standings }
import ./helpers/tour
import ./main { play }
import ./notes

with scenarios, test_tabs

const layla = "\u{644}\u{64a}\u{644}\u{649}"
const alef = "\u{5d0}"
const bet = "\u{5d1}"
const gimel = "\u{5d2}"
const dalet = "\u{5d3}"

fn read_all(tab: BrowserTab, selector: Str) -> List<Text> {
  tab.texts(css(selector)).map(text => reads(text))
}

test "a name that has direction controls turns nothing backwards, and is saved as it was typed" {
  name = each("Cy\u{202e}", "Cy\u{2069}\u{202e}", "Cy\u{2029}\u{202e}")
  play(() => {
    room = Classroom.named(name, "Ann")
    id = room.finished_square_game()
    room.ann.send(Server.notes.add(id, 1, "Hm"))
    expect Str(room.bo.send(Server.games.one(id)).players[0].name) == name

    tab = room.bo.open_tab("/games/{id}?move=1")
    expect read_all(tab, "h1") == ["Cy won"]
    expect read_all(tab, ".story")
      == ["Move 1: Cy glued a to c, straight. Merges corners 1 = 4 and 2 = 3."]
    expect read_all(tab, ".gluing") == ["Cy: a to c, straight", "Ann: b to d, straight"]
    expect read_all(tab, ".note small") == ["Cy · now"]
    expect read_all(room.tess.open_tab("/"), ".past td:nth-child(3n+1)") == ["Cy vs Ann", "Cy won"]
  })
}

test "an Arabic name reads from right to left, and keeps its place before a number" {
  play(() => {
    room = Classroom.named(layla, "Bo")
    id = room.game("1 2 3 4")
    room.make_moves(id, [straight(0, 2)])
    expect read_all(room.bo.open_tab("/games/{id}"), ".gluing")
      == ["\u{649}\u{644}\u{64a}\u{644}: 1 to 3, straight"]
  })
}

test "an Arabic name is found by searching past games, the standings and New game's students" {
  play(() => {
    room = Classroom()
    _ = room.finished_square_game()
    laylas = joined(layla, mailbox: "layla")
    _ = Classroom { ..room, bo: laylas, bo_id: id_of("layla", room.tess) }.finished_square_game()
    drawn = reads(layla)

    tab = room.tess.open_tab("/")
    expect tab.count(css(".past tbody tr")) == 2 and standings(tab).size == 3
    tab.type(css(".past [type=search]"), layla)
    expect read_all(tab, ".past td:first-child") == ["Ann vs {drawn}"]
    tab.type(css(".standings [type=search]"), layla)
    expect standings(tab).map(row => reads(row)) == ["{drawn} 0 0 1 0"]

    tab.click("New game")
    tab.type("Student who moves first", layla)
    expect read_all(tab, "[role=option]") == ["{drawn} (layla@example.com)"]
  })
}

test "words with Hebrew labels go clockwise from the left, in a game and in Practice" {
  play(() => {
    room = Classroom()
    id = room.game("a {alef} {bet} d, 1 2 {gimel} {dalet}")
    tab = room.tess.open_tab("/games/{id}")
    expect read_all(tab, ".word") == ["a {alef} {bet} d", "1 2 {gimel} {dalet}"]

    room.make_moves(id, [straight(1, 3), straight(6, 7)])
    tab.reload()
    check_hebrew_board(tab)
    tab.click("Practice from here")
    check_hebrew_board(tab)
  })
}

fn check_hebrew_board(tab: BrowserTab) {
  expect read_all(tab, ".word") == ["a {alef} {bet} {alef}⁻¹", "1 2 {gimel} {gimel}⁻¹"]
  expect tab.texts(css(".piece .name")) == ["Cylinder", "Disc"]
  partners = tab.bounding_boxes(css(".partner"))
  for i, label in tab.bounding_boxes(css(".glued .label")) { expect partners[i].x > label.x + 5.0 }
}

// The page's own words in a line, with @ for each name or label. Those have no Latin letter here.
fn outline(line: Str) -> Text {
  var kept = ""
  for char in line.chars {
    if unicode.is_default_ignorable(char) { continue }
    if unicode.script(char) is not :hebrew | :arabic | :cyrillic {
      kept.push_char(char)
    } else if not kept.ends_with("@") {
      kept.add("@")
    }
  }

  kept
}

// This reads all that's on each screen, so it covers a sentence that's added later.
test "on every screen, the page's own words keep their order around any name or label" {
  set_time_limit(3m)
  (anns, bos, tutors) = each(
    (layla, "{dalet}{bet}", "{gimel}\u{661}"),
    ("\u{42f}\u{202e}", "\u{2069}\u{202e}\u{42e}", "\u{42d}\u{2067}\u{202b}\u{200f}"),
  )

  play(() => {
    labels: [Str] = [
      alef,
      bet,
      gimel,
      dalet,
      "\u{628}",
      "1",
      "\u{62a}",
      "\u{661}",
      "\u{5d4}",
      "2",
      "\u{5d5}",
      "3",
    ]
    tour.visit_all(Classroom.named(anns, bos, tutors), labels, 1280, tab => {
      // An avatar's initials are in a box of their own.
      for text in tab.texts(css("body :not(.avatar, .avatar *, :has(.avatar))")) + [tab.title()] {
        expect outline(reads(text)) == outline(text)
      }
    })
  })
}
