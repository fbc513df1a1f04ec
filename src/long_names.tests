// However long a name is, nothing overlaps or runs off the screen. These run in Chromium.
import test_tabs { BoundingBox, BrowserTab, css }
import unicode
import server/scenarios
import ./games
import ./helpers/classroom { Classroom }
import ./helpers/tour
import ./main { play }

with scenarios, test_tabs

const widest: Text = "W".repeat(100)
const wordy = "Maria del Carmen Josefina de la Santa Cruz Fernandez de Cordoba y Alvarez de Toledo of the West Hill"

expect wordy.size == 100

fn is_inside(inner: BoundingBox, outer: BoundingBox) -> Bool {
  inner.x >= outer.x - 0.5
    and inner.y >= outer.y - 0.5
    and inner.x + inner.width <= outer.x + outer.width + 0.5
    and inner.y + inner.height <= outer.y + outer.height + 0.5
}

// The parts of each of these are inside it, and don't overlap.
fn check_each(tab: BrowserTab, whole: Str, parts: Str) {
  for i, outer in tab.bounding_boxes(css(whole)) {
    boxes = tab.bounding_boxes(css("{whole}:nth-of-type({i + 1}) :is({parts})"))
    for j, box in boxes {
      expect is_inside(box, outer) and not boxes[..j].any(other => other.overlaps(box))
    }
  }
}

test "each move and each piece keeps its words and badges to itself" {
  set_time_limit(2m)
  (first, second) = each((Text("Alexandra Richardson"), Text("Bo")), (copy widest, Text(wordy)))
  play(() => {
    room = Classroom.named(first, second)
    tab = room.tess.open_tab("/games/{room.won_game()}")
    for (width, columns) in [(1280, 2), (390, 1)] {
      tab.resize(width, 800)
      check_each(tab, ".moves li", ".seam, .words, .badge, .better")
      check_each(tab, ".piece", "h3, .sum, .badge")
      expect not tab.overflows_horizontally(css("html"))

      numbers = tab.bounding_boxes(css(".seam"))
      for i, number in numbers {
        expect number.x >= 0.0 and number.x == numbers[i % columns].x
      }

      expect tab.texts(css("h1")) == ["{first} won"]
      expect tab.texts(css(".who strong")) == [copy first, copy second]
      expect tab.texts(css(".gluing"))[..2]
        == ["{first}: a to b, straight", "{second}: e to f, straight"]
      expect tab.texts(css(".moves li:is(:nth-of-type(3), :nth-of-type(n+5)) .success"))
        == List.filled(3, Text("Point for {first}"))
      expect tab.texts(css(".moves li:nth-of-type(2) .marks > *"))
        == ["Mistake", "Better: c to d, reversed", "Try it"]
      expect tab.has_text(css(".moves li:nth-of-type(4)"), "Loses {second}'s target")
    }
  })
}

// These scroll, are drawings, are cut short, or are only for a screen reader. A table's frame is
// wider than its section by design.
const exempt = "svg, svg *, input, textarea, option, .account span, .sr-only, .sr-only *, section:has(table), section:has(table) *"

const laid_out: Text =
  ":is(.shell *, dialog, dialog *, [role=tooltip], [role=alert]):not({exempt}), td"

// This measures all that's on each screen, so it covers a part that's added later.
test "on every screen, nothing is wider than its box or off the side" {
  set_time_limit(3m)
  (width, (first, second)) =
    (each(1280, 390), each((copy widest, Text(wordy)), (Text(wordy), copy widest)))
  play(() => {
    labels = "a b c d e f g h i j k l".words().list()
    tour.visit_all(Classroom.named(first, second, first), labels, width, tab => {
      expect not tab.overflows_horizontally(css("html, {laid_out}"))
      for box in tab.bounding_boxes(css(laid_out)) {
        expect box.x >= 0.0 and box.x + box.width <= F64(width)
      }
    })
  })
}

// An accent is drawn outside its element's box, where it can't be measured. So this reads the text.
test "on every screen, each accent is on a letter of its own name or label, and in no tall pile" {
  set_time_limit(3m)
  play(() => {
    (pile, spaced_pile) = ("A{"\u{30a}".repeat(99)}", "\u{336}B{"\u{30a}\u{200d}".repeat(49)}")
    labels = "\u{336} b c d e f \u{338} h i j k l".words().list()
    room = Classroom.named(pile, spaced_pile, pile)
    tour.visit_all(room, labels, 1280, tab => {
      // The scoreboard clips a name, and an avatar has just its initials, in a box of their own.
      for text in tab.texts(css("body :not(.who *, .avatar, .avatar *, :has(.avatar))")) {
        var base = ' ', marks = 0
        for char in text.chars {
          if unicode.mark_category(char) is not none {
            marks += 1
            expect marks <= 3 and base is 'A' | 'B' | '◌'
          } else if char != '\u{200d}' {
            (base, marks) = (char, 0)
          }
        }
      }
    })

    game = room.tess.send(Server.games.list())[0]
    expect room.tess.open_tab("/games/{game.id}").texts(css(".who strong"))[0] == pile
  })
}
