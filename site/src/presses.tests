// A second tap or click in one place, when the first has changed what lies there.
import test_tabs { BrowserTab, css, wait }
import ./sample_match { card, guess_each, hand_of, open_at, saved_guesses, token }
import ./screen { middle_of, open_phone, scroll_to, tap_at }

with test_tabs

fn tap_twice(tab: BrowserTab, target: Str, gap: Duration) {
  wait(2s)
  spot = middle_of(tab, target)
  tap_at(tab, spot)
  wait(gap)
  tap_at(tab, spot)
}

test "a slow second tap on a wager plays no card, and a later one does" {
  set_time_limit(120s)
  tab = open_phone(each((320, 640), (390, 844)), 1, :translating)
  guess_each(tab, [("Rake", 8), ("Tree", 3)])
  tab.click(card("Rake"))
  tap_twice(tab, "Wager 1", each(600ms, 900ms))
  expect tab.texts(css(".you .stake")) == ["Won 0, wagered 1"] and hand_of(tab).size == 6

  wait(1200ms)
  tab.tap(card("Wave"))
  expect tab.texts(css(".you .nickname")) == ["Wave"]
}

test "a slow second tap on a dialog's button doesn't play the card behind it" {
  set_time_limit(120s)
  (size, opener, closer) = each(
    ((390, 844), "New match", "Keep playing"),
    ((375, 667), "How to play", "Back to the table"),
  )
  tab = open_phone(size, 2, :playing)
  tab.tap(opener)
  tab.focus(closer)
  tap_twice(tab, closer, 600ms)
  expect tab.count(css("dialog")) == 0 and hand_of(tab).size == 7
}

test "a slow second tap on Abandon it doesn't spend the new match's translation" {
  tab = open_phone((390, 844), 2, :playing)
  tab.tap("New match")
  tap_twice(tab, "Abandon it", 600ms)
  expect tab.is_visible("Deal 1 of 4") and tab.is_visible("Choose one of your cards to translate.")
}

test "a slow second tap on a sign doesn't press the button that has covered it" {
  tab = open_phone((390, 844), 1, :translating)
  guess_each(tab, [("Gate", 4), ("Tree", 5)])
  tab.click("Done")
  scroll_to(tab, token("Tree"), 815.0)
  tap_twice(tab, token("Tree"), 600ms)
  expect saved_guesses(tab) == ["Gate 4", "Tree 5"]
}
