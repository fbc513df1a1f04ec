// A visit to every place where the page shows a name or a label.
import test_tabs { BrowserTab, css }
import server/scenarios { wait }
import ../moves
import ../notes
import ./accounts { signed_in }
import ./boards { three_spheres }
import ./classroom { Classroom }

// Plays a game on three squares with these twelve labels, which the first student wins 3–0, and
// calls `look` at each stop. The tabs are `width` wide.
pub fn visit_all(room: Classroom, labels: [Str], width: Int, look: fn(BrowserTab)) {
  id = room.game(labels.chunks(4).map(square => square.join(" ")).join(","), :sphere, :torus)
  room.make_moves(id, three_spheres[..4])
  tabs =
    [copy room.ann, copy room.bo, copy room.tess, signed_in("admin")].map(it => it.open_tab("/"))
  [ann, bo, tess, admin] = tabs else never
  for tab in tabs { tab.resize(width, 800) }

  for tab in [ann, bo, tess] {
    look(tab)
    tab.visit("/games/{id}")
    look(tab)
  }

  for label in labels[6..8] {
    ann.press_in("Edge {label}", "enter")
    look(ann)
  }

  for button in ["Show secrets", "Stop the game"] {
    tess.click(button)
    look(tess)
  }

  admin.visit("/people")
  admin.click("Make ann@example.com tutor")
  expect admin.screen().contains("can't be promoted yet")
  look(admin)

  room.ann.send(Server.moves.glue(id, 4, three_spheres[4]))
  room.bo.send(Server.moves.glue(id, 5, three_spheres[5]))
  for author in [copy room.ann, copy room.bo] { author.send(Server.notes.add(id, 2, "Hm")) }

  for address in ["/", "/people", "/games/{id}"] {
    tess.visit(address)
    look(tess)
  }

  // A tooltip goes if the page scrolls, so the page is scrolled first.
  remove = css(".note:first-of-type button.icon")
  for target in [copy remove, css(".note:first-of-type p"), copy remove] {
    tess.hover(target)
    wait(2s)
  }

  expect tess.count(css("[role=tooltip]")) == 1
  look(tess)
  tess.click(remove)
  look(tess)

  tess.visit("/games/new")
  tess.type("Student who moves first", "example")
  look(tess)

  // These lines are refused, for a repeat, an invisible character and a label's length.
  label = labels[1]
  for line in ["{label} {label}", "{label}\u{200b}{label} b", "{label.repeat(40)} b"] {
    tess.type("Labels of polygon 1", line)
    look(tess)
  }
}
