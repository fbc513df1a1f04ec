// The fields for setting out polygons, on both of the screens that have them.
import random
import sim
import test_tabs { BrowserTab, css }
import server/scenarios
import ./helpers/accounts { signed_in }
import ./main { play }

with scenarios, test_tabs

fn typed_lines(tab: BrowserTab) -> List<Text> {
  if not tab.is_visible("Add a polygon") { tab.click("Set out your own polygons") }
  List.filled_by(tab.count(css(".lines input")), i => tab.value("Labels of polygon {i + 1}"))
}

// Some of these lines aren't polygons, as when someone is partway through typing one.
const sample_lines: List<Text> = ["p q r s", "w, x, y,", "", " α  & a+b ", "# %20 wxyz"]

fn edit_at_random(tab: BrowserTab, edit rng: random.Rng) {
  number = 1 + rng.below(typed_lines(tab).size)
  buttons: List<Text> = [
    "Mixed bag",
    "Add a polygon",
    "Remove polygon {number}",
    "Add an edge to polygon {number}",
    "Remove an edge from polygon {number}",
  ]

  if buttons.get(rng.below(2 * buttons.size)) is some(button) and not tab.is_disabled(button) {
    tab.click(button)
  } else {
    line = sample_lines[rng.below(sample_lines.size)]
    tab.type("Labels of polygon {number}", line)
    expect typed_lines(tab)[number - 1] == line
  }
}

test "whatever has been set out is still there after Back or a reload" (seed: sim.Seed) {
  set_time_limit(2m)
  play(() => {
    var rng = random.new(seed)
    for address in ["/games/new", "/practice"] {
      tab = signed_in("admin").open_tab(address)
      for _ in 0..4 { edit_at_random(tab, edit rng) }

      lines = typed_lines(tab)
      tab.click("Guide")
      tab.back()
      expect typed_lines(tab) == lines
      tab.reload()
      expect typed_lines(tab) == lines
    }
  })
}
