// Guessing by a click or a tap on the chart's beads.
import test_tabs { BrowserTab, css, wait }
import ./chart_layout { Point }
import ./game { Phase }
import ./sample_match { saved_guesses, sign_named, token }
import ./screen { click_at, middle_of, open_for, scroll_to, tap_at }

with test_tabs

// Where a sign's bead for this value is, or would be if it weren't ruled out.
fn bead(tab: BrowserTab, name: Str, value: Int) -> Point {
  middle_of(tab, css(".thread[data-sign='{sign_named(name)}'] circle:nth-of-type({value})"))
}

test "a click on a bead of the open sign guesses it, and typing still works" {
  tab = open_for(:mouse, (1366, 768), 1, :translating)
  tab.click(token("Tree"))
  click_at(tab, bead(tab, "Tree", 7))
  expect saved_guesses(tab) == ["Tree 7"]
  tab.press("6")
  expect saved_guesses(tab) == ["Tree 6"]
  click_at(tab, bead(tab, "Gate", 2))
  expect saved_guesses(tab) == ["Tree 6"]
  tab.click(token("Gate"))
  click_at(tab, bead(tab, "Gate", 6))
  expect saved_guesses(tab) == ["Gate 6"]
}

test "a fingertip can be 8 pixels off a bead" {
  set_time_limit(120s)
  tab = open_for(:finger, each((320, 640), (390, 844)), 1, :translating)
  scroll_to(tab, token("Tree"), 300.0)
  tab.tap(token("Tree"))
  for (right, down) in [(8.0, 0.0), (-8.0, 0.0), (0.0, 8.0), (0.0, -8.0)] {
    wait(1s)
    at = bead(tab, "Tree", 7)
    tap_at(tab, Point { x: at.x + right, y: at.y + down })
    expect saved_guesses(tab) == ["Tree 7"]
    tab.tap("Rub out")
  }
}

test "a value that's ruled out guesses nothing, and nor does any bead once the reading is sealed" {
  (deal, phase, name, value) =
    each((1, Phase.translating, "Tree", 9), (4, Phase.revealed, "Gate", 7))
  tab = open_for(:mouse, (1366, 768), deal, phase)
  tab.click(token(name))
  before = tab.stored(:local, "match")
  click_at(tab, bead(tab, name, value))
  expect tab.stored(:local, "match") == before
}
