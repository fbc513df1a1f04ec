// The practice screen, which also tests the board and the pieces that a game shows.
import test_tabs { css }
import server/scenarios
import ./helpers/accounts { joined }
import ./helpers/screens { glue_by_hand }
import ./main { play }

with scenarios, test_tabs

test "a square becomes a Klein bottle, with the right corners, arrows and sum at each step" {
  play(() => {
    tab = joined("ann").open_tab("/practice")
    expect tab.texts(css(".corner")) == ["1", "2", "3", "4"]
    expect tab.attribute(css(".corner", text: "1"), "transform") == "translate(-65.1 -65.1)"
    expect tab.texts(css(".sum")) == ["4 corners − 4 edges + 1 face = 1"]

    glue_by_hand(tab, "a", "c", "Straight: Cylinder")
    expect tab.texts(css(".corner")) == ["1", "2", "2", "1"]
    expect tab.texts(css(".sum")) == ["2 corners − 3 edges + 1 face = 0"]
    expect tab.texts(css(".piece .badge")) == ["Two-sided", "2 free edges"]
    expect not tab.is_visible("Edge a") and not tab.is_visible("Edge c")

    glue_by_hand(tab, "d", "b", "Reversed: Klein bottle")
    expect tab.texts(css(".corner.merged")) == ["1", "1", "1", "1"]
    expect tab.texts(css(".sum")) == ["1 corner − 2 edges + 1 face = 0"]
    expect tab.texts(css(".piece .badge")) == ["One-sided", "Closed"]
    expect tab.texts(css(".label")) == ["ac", "bd", "ca", "db"]
    expect tab.texts(css(".word")) == ["a b a⁻¹ b"]

    // The top and the bottom point right, the right side down, and the left side up.
    for edge, heading in [0, 90, 0, 270] {
      arrow = css(".edge:nth-of-type({edge + 1}) .arrow")
      expect tab.attribute(arrow, "transform") == "rotate({heading})"
    }
  })
}

test "a pick can be changed or cleared, and a move undone" {
  play(() => {
    tab = joined("ann").open_tab("/practice")
    for label in ["a", "c", "b"] { tab.press_in("Edge {label}", "enter") }
    tab.click("Reversed: Möbius band")
    expect tab.is_visible("Glue a to b") and tab.texts(css(".piece .name")) == ["Möbius band"]
    tab.click("Edge a")
    expect tab.is_visible("Now pick the edge to glue to b.")
    tab.click("Edge d")
    tab.click("Clear")
    expect tab.texts(css(".piece .name")) == ["Disc"] and tab.is_disabled("Undo")

    glue_by_hand(tab, "a", "c", "Straight: Cylinder")
    glue_by_hand(tab, "b", "d", "Straight: Torus")
    tab.click("Undo")
    expect tab.texts(css(".piece .name")) == ["Cylinder"]
    tab.click("Start over")
    expect tab.texts(css(".word")) == ["a b c d"]
  })
}

test "polygons that are glued together are listed as one piece" {
  play(() => {
    tab = joined("ann").open_tab("/practice")
    tab.click("Three squares")
    glue_by_hand(tab, "j", "a", "Reversed: Disc")
    glue_by_hand(tab, "e", "g", "Reversed: Möbius band")
    expect tab.texts(css(".piece .polygons")) == ["I + III", "II"]
    expect tab.texts(css(".sum"))
      == ["6 corners − 7 edges + 2 faces = 1", "2 corners − 3 edges + 1 face = 0"]
    expect tab.texts(css(".piece .badge"))
      == ["Two-sided", "6 free edges", "One-sided", "2 free edges"]
  })
}

test "the last gluing of two octagons makes a triple torus, or has six cross-caps" {
  set_time_limit(2m)
  play(() => {
    tab = joined("ann").open_tab("/practice?polygons=a+b+c+d+e+f+g+h,i+j+k+l+m+n+o+p")
    for pair in "a c, b d, e g, f i, j l, k m, o p".split(',') {
      labels = pair.words().list()
      for label in labels { tab.click("Edge {label}") }
      tab.click("Glue {labels[0]} to {labels[1]}")
    }

    expect tab.texts(css(".piece .name")) == ["Double torus with 2 holes"]
    expect tab.texts(css(".sum")) == ["3 corners − 9 edges + 2 faces = −4"]

    for label in ["h", "n"] { tab.click("Edge {label}") }
    for (choice, sidedness) in [
      ("Straight: Triple torus", "Two-sided"),
      ("Reversed: 6-cross-cap surface", "One-sided"),
    ] {
      tab.click(choice)
      expect tab.texts(css(".piece .badge")) == [sidedness, "Closed"]
      expect tab.texts(css(".sum")) == ["2 corners − 8 edges + 2 faces = −4"]
    }
  })
}

test "someone sets out their own polygons, and is told what's wrong with them" {
  play(() => {
    tab = joined("ann").open_tab("/practice")
    tab.click("Set out your own polygons")
    tab.click("Add an edge to polygon 1")
    expect tab.is_visible("With 5 edges, one would be left over. Add or remove an edge.")
    tab.click("Add a polygon")
    tab.click("Remove an edge from polygon 2")
    expect tab.texts(css(".word")) == ["a b c d e", "f g h"]
    tab.type("Labels of polygon 2", "wxyz")
    expect tab.is_visible("“wxyz” is too long. A label has 1 to 3 characters.")
    tab.type("Labels of polygon 2", "w, x, y, z")
    tab.click("Remove polygon 1")
    expect tab.texts(css(".word")) == ["w x y z"]
  })
}

test "clicking and typing at random breaks nothing" {
  set_time_limit(2m)
  play(() => joined("ann").open_tab("/practice?polygons=a+b,c+d+e+f").run_random_steps(60))
}
