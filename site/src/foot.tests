// Where an entry goes, and what a press on it does, mostly in a narrow window.
import test_tabs { BrowserTab, css, wait }
import ./opening { Pointer, open_at }
import ./screen {
  click_at, is_within, middle, middle_of, move_mouse_to, press_at, scroll_to, tap_at,
}
import ./steps { card, guess_each, saved_guesses, token, wait_for_motion, wait_out_second_tap }

with test_tabs

test "a tap on an entry doesn't choose the sign behind it" {
  set_time_limit(120s)
  tab = open_at(1, :translating, :finger, (390, 844))
  scroll_to(tab, token("Tree"), 422.0)
  tab.tap(token("Tree"))
  for hidden in ["Kite", "Jar", "Reed", "Crown"] {
    wait_for_motion()
    wait_out_second_tap()
    expect tab.bounding_box(token(hidden)).overlaps(tab.bounding_box(css(".slip")))
    tap_at(tab, middle_of(tab, token(hidden)))
    expect tab.texts(css(".entry p")) == ["Tree is worth 1–8."]
  }

  tab.tap("Guess 7 for Tree")
  expect saved_guesses(tab) == ["Tree 7"]
}

// Leaves a line of news under any entry, and no sign chosen.
fn open_with_news(pointer: Pointer) -> BrowserTab {
  tab = open_at(2, :judged, pointer, (390, 844))
  tab.set_frame_rate(10)
  guess_each(tab, [("Gate", 4), ("Tree", 4)])
  tab.click("Done")
  tab
}

test "no press on an entry or its news changes anything, whatever lies behind" {
  set_time_limit(240s)
  pointer = each(Pointer.finger, Pointer.mouse)
  tab = open_with_news(pointer)

  // Tree's entry has buttons under it, and Rake's hasn't.
  for name in ["Tree", "Rake"] {
    scroll_to(tab, token(name), 400.0)
    press_at(tab, pointer, middle_of(tab, token(name)))
    before = (tab.screen(), tab.stored(:local, "match"))
    covers = [tab.bounding_box(css(".slip")), tab.bounding_box(css(".pencil-news"))]
    hidden = tab.bounding_boxes(css(".token > rect"))
      .map(box => middle(box))
      .filter(spot => covers.any(cover => is_within(spot, cover)))
    expect hidden.size >= 4
    for spot in hidden {
      wait_out_second_tap()
      press_at(tab, pointer, spot)
      expect (tab.screen(), tab.stored(:local, "match")) == before
      expect tab.is_focused(token(name))
    }
  }
}

// An entry that covered its sign would either flicker or let a click through.
test "wherever a mouse points at a sign, its entry is on screen and clear of it" {
  set_time_limit(240s)
  tab = open_with_news(:mouse)
  for height in [830.0, 790.0, 750.0, 710.0, 670.0, 500.0] {
    for name in ["Tree", "Wave"] {
      scroll_to(tab, token(name), height)
      spot = middle_of(tab, token(name))
      move_mouse_to(tab, spot)

      // An entry that flickered would have gone again by now.
      wait(1s)
      (sign, slip) = (tab.bounding_box(token(name)), tab.bounding_box(css(".slip")))
      expect tab.texts(css(".entry .sign-chip")) == [name]
      expect not slip.overlaps(sign) and not tab.bounding_box(css(".pencil-news")).overlaps(sign)
      expect 0.0 <= slip.y and slip.y + slip.height <= 844.5

      click_at(tab, spot)
      expect tab.attribute(token(name), "aria-pressed") == "true"
      tab.press("escape")
    }
  }
}

test "in a narrow window, an entry shows on screen without flickering under the pointer" {
  tab = open_at(3, :judged)
  tab.resize(375, 740)
  tab.click("Tent is worth 2")
  tab.click("Wave is worth 9")
  box = tab.bounding_box(css(".entry"))
  expect tab.has_text(css(".entry"), "Wave is worth 9, by deduction.")
  expect 0.0 <= box.y and box.y + box.height <= 740.0
}

test "below 600 pixels the chart lies sideways under its entry, and from 600 it stands above it" {
  (width, is_narrow) = each((599, true), (600, false))
  tab = open_at(1, :translating, :mouse, (width, 800))
  one = middle_of(tab, css(".chart .numeral", text: "1"))
  nine = middle_of(tab, css(".chart .numeral", text: "9"))
  if is_narrow {
    expect one.x < nine.x and (one.y - nine.y).abs() < 1.0
    scroll_to(tab, token("Tree"), 400.0)
  } else {
    expect one.y > nine.y and (one.x - nine.x).abs() < 1.0
  }

  tab.click(token("Tree"))
  wait_for_motion()
  (chart, entry) = (tab.bounding_box(css(".chart")), tab.bounding_box(css(".entry")))
  expect if is_narrow { entry.overlaps(chart) } else { entry.y >= chart.y + chart.height }
}

test "pointing at a card doesn't lift its entry, though that hides its sign in the chart" {
  tab = open_at(1, :translating, :mouse, (390, 844))
  tab.hover(card("Rake"))
  slip = tab.bounding_box(css(".slip"))
  expect tab.texts(css(".entry .sign-chip")) == ["Rake"]
  expect slip.y < middle_of(tab, token("Rake")).y
  expect slip.y + slip.height > 843.5
}
