// What has to fit on a laptop's screen. These run in Chromium, since they need a layout.
import test_tabs { BrowserTab, css }
import server/scenarios { TestClient }
import ../share/board { neighbors_glued, straight }
import ./helpers/boards { six_decagons }
import ./helpers/classroom { Classroom }
import ./main { play }
import ./moves

with scenarios, test_tabs

fn open_on_laptop(person: TestClient, address: Str) -> BrowserTab {
  tab = person.open_tab(address)
  tab.resize(1280, 800)
  tab
}

// Each of these is below the one before, and the last ends on the screen, which hasn't scrolled.
fn check_fit(tab: BrowserTab, selectors: [Str]) {
  var bottom = 0.0
  for selector in selectors {
    box = tab.bounding_box(css(selector))
    expect box.y >= bottom
    bottom = box.y + box.height
  }

  bar = tab.bounding_box(css(".shell > header"))
  expect bottom <= 800.0 and tab.bounding_box(css("main")).y >= bar.height
}

test "each ready-made board fits with its move and replay controls" {
  set_time_limit(3m)
  play(() => {
    room = Classroom()
    (ann, tess) = (open_on_laptop(room.ann, "/"), open_on_laptop(room.tess, "/practice"))
    for title in tess.texts(css(".presets button")) {
      tess.visit("/practice")
      tess.click(title)
      check_fit(tess, [".board", ".controls", ".controls + .row"])

      id = Classroom { ..room, ann_id: room.bo_id, bo_id: room.ann_id }.game(
        tess.texts(css(".word")).join(","),
        :torus,
        :sphere,
      )
      room.bo.send(Server.moves.glue(id, 0, straight(0, 1)))
      for tab in [ann, tess] { tab.visit("/games/{id}") }
      tess.click("Show secrets")
      check_fit(tess, [".scoreboard", ".board", ".replay", ".forecast"])

      // On the boards of one polygon, which are the tallest, this brings up the warning too.
      for label in ["c", "d"] { ann.click("Edge {label}") }
      ann.click(css(".twist:nth-of-type(2)"))
      expect ann.is_visible(css(".loss")) == (ann.count(css(".word")) == 1)
      check_fit(ann, [".scoreboard", ".board", ".controls", ".replay"])
    }
  })
}

test "the replay buttons stay put between the last two positions" {
  set_time_limit(2m)
  play(() => {
    room = Classroom()
    tab = open_on_laptop(room.ann, "/games/{room.finished_square_game()}")
    at_end = tab.bounding_box("Previous move")
    tab.click("Previous move")
    expect tab.bounding_box("Previous move").y == at_end.y
  })
}

test "the widest labels keep clear of the next polygon's" {
  set_time_limit(2m)
  play(() => {
    room = Classroom()
    decagons = ["WW", "MM", "WM"].map(start => {
      List.filled_by(10, i => "{start}{Char("WMNHOQGDUK"[i])}").join(" ")
    })

    id = room.game(decagons.join(","))
    room.make_moves(id, neighbors_glued(15))
    labels = open_on_laptop(room.ann, "/games/{id}").bounding_boxes(css(".label"))
    for i, label in labels { expect not labels[..i].any(other => other.overlaps(label)) }
  })
}

test "six decagons' words stand well apart" {
  set_time_limit(2m)
  play(() => {
    room = Classroom()
    tab = open_on_laptop(room.ann, "/games/{room.game(six_decagons())}")
    words = tab.bounding_boxes(css(".word"))
    for i in [0, 1, 3, 4] {
      expect words[i + 1].x - (words[i].x + words[i].width) >= 40.0
    }
  })
}

test "six decagons' words are much closer to their own polygons than to the next row" {
  set_time_limit(2m)
  play(() => {
    room = Classroom()
    tab = open_on_laptop(room.ann, "/games/{room.game(six_decagons())}")
    (words, labels) = (tab.bounding_boxes(css(".word")), tab.bounding_boxes(css(".label")))

    // A decagon's first edge is at its top, and its sixth at its bottom.
    for i in 0..3 {
      (word, own, next) = (words[i], labels[10 * i + 5], labels[10 * (i + 3)])
      (above, below) = (word.y - (own.y + own.height), next.y - (word.y + word.height))
      expect above >= 0.0 and below >= 24.0 and below >= 3.0 * above
    }
  })
}
