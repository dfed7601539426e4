// In a narrow window, an entry lies over the foot of the chart.
import test_tabs { css, wait }
import ./sample_match { saved_guesses, token }
import ./screen { middle_of, open_for, scroll_to, tap_at }

with test_tabs

test "a tap on an entry doesn't choose the sign behind it" {
  set_time_limit(120s)
  tab = open_for(:finger, (390, 844), 1, :translating)
  scroll_to(tab, token("Tree"), 422.0)
  tab.tap(token("Tree"))
  for hidden in ["Kite", "Jar", "Reed", "Crown"] {
    wait(2s)
    expect tab.bounding_box(token(hidden)).overlaps(tab.bounding_box(css(".slip")))
    tap_at(tab, middle_of(tab, token(hidden)))
    expect tab.texts(css(".entry p")) == ["Tree is worth 1–8."]
  }

  tab.tap("Guess 7 for Tree")
  expect saved_guesses(tab) == ["Tree 7"]
}
