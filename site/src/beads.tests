// Guessing by a click or a tap on the chart's beads.
import test_tabs { BrowserTab, css, wait }
import ./game { Phase }
import ./opening { Pointer, laptop, open_at }
import ./point { Point }
import ./samples { sign_named }
import ./screen { click_at, is_within, middle_of, press_at, scroll_to, tap_at }
import ./steps { saved_guesses, token, wait_out_second_tap }

with test_tabs

// Where a sign's bead for this value is, or would be if it weren't ruled out.
fn bead(tab: BrowserTab, name: Str, value: Int) -> Point {
  middle_of(tab, css(".thread[data-sign='{sign_named(name)}'] circle:nth-of-type({value})"))
}

test "a click on a bead of the open sign guesses it, and typing still works" {
  tab = open_at(1, :translating, :mouse, laptop)
  tab.click(token("Tree"))
  click_at(tab, bead(tab, "Tree", 7))
  expect saved_guesses(tab) == ["Tree 7"]
  tab.press("6")
  expect saved_guesses(tab) == ["Tree 6"]
  click_at(tab, bead(tab, "Gate", 2))
  expect saved_guesses(tab) == ["Tree 6"]
  tab.click(token("Gate"))
  click_at(tab, bead(tab, "Gate", 6))
  expect saved_guesses(tab) == ["Gate 6"]
}

test "a fingertip can be 8 pixels off a bead" {
  set_time_limit(120s)
  tab = open_at(1, :translating, :finger, each((320, 640), (390, 844)))
  scroll_to(tab, token("Tree"), 300.0)
  tab.tap(token("Tree"))
  for (right, down) in [(8.0, 0.0), (-8.0, 0.0), (0.0, 8.0), (0.0, -8.0)] {
    wait_out_second_tap()
    at = bead(tab, "Tree", 7)
    tap_at(tab, Point { x: at.x + right, y: at.y + down })
    expect saved_guesses(tab) == ["Tree 7"]
    tab.tap("Rub out")
  }
}

test "a value that's ruled out guesses nothing, and nor does any bead once the reading is sealed" {
  (deal, phase, name, value) =
    each((1, Phase.translating, "Tree", 9), (4, Phase.revealed, "Gate", 7))
  tab = open_at(deal, phase, :mouse, laptop)
  tab.click(token(name))
  before = tab.stored(:local, "match")
  click_at(tab, bead(tab, name, value))
  expect tab.stored(:local, "match") == before
}

test "each place on the open sign's thread does what its button does, and none beside it guesses" {
  set_time_limit(240s)
  (pointer, size) = each((Pointer.finger, (320, 640)), (Pointer.mouse, laptop))
  tab = open_at(3, :playing, pointer, size)
  tab.set_frame_rate(10)

  // Gate hangs between two beads, and Flag on one. The others are the threads on either side.
  for (left, name, right) in [("Mill", "Gate", "Cross"), ("Tree", "Flag", "Bolt")] {
    if pointer == :finger { scroll_to(tab, token(name), 200.0) }
    tab.click(token(name))
    offered = tab.texts(css(".tray .values button"))
    signs = tab.bounding_boxes(css(".token > rect"))
    for thread in [left, name, right] {
      for value in 1..=9 {
        spot = bead(tab, thread, value)
        if signs.any(sign => is_within(spot, sign)) { continue }
        tab.press("8")
        expect saved_guesses(tab) == ["{name} 8"]
        wait_out_second_tap()
        press_at(tab, pointer, spot)
        guess = if thread == name and offered.has("{value}") { value } else { 8 }
        expect saved_guesses(tab) == ["{name} {guess}"]
      }
    }
  }
}

test "a tap on a guess's tag doesn't guess the bead beside it" {
  // Flag hangs on its bead at 6, so that tag lies toward the 7.
  tab = open_at(3, :playing, :finger, (390, 844))
  scroll_to(tab, token("Flag"), 300.0)
  tab.tap(token("Flag"))
  tab.tap("Guess 6 for Flag")
  wait_out_second_tap()
  tap_at(tab, middle_of(tab, css(".tag")))
  expect saved_guesses(tab) == ["Flag 6"]
}

test "a slow second click on a sign doesn't guess the bead that it has just opened" {
  tab = open_at(1, :translating, :mouse, (390, 844))
  scroll_to(tab, token("Tree"), 300.0)
  five = bead(tab, "Tree", 5)
  click_at(tab, Point { ..five, x: five.x - 8.0 })
  for (pause, guesses) in [(600ms, 0), (400ms, 1)] {
    wait(pause)
    click_at(tab, five)
    expect saved_guesses(tab).size == guesses
  }
}
