// Whether a typed guess is still heard after a press on each part of the notebook.
import test_tabs { css }
import ./opening { laptop, open_at }
import ./steps { guess_each, saved_guesses, token }

with test_tabs

test "a press on a second sign gives it the focus, so a typed value is its guess" {
  tab = open_at(1, :translating, :mouse, laptop)
  tab.click(token("Tree"))
  tab.click(token("Gate"))
  expect tab.is_focused(token("Gate"))
  tab.press("6")
  expect saved_guesses(tab) == ["Gate 6"]
}

test "a press on the chart's paper, on an entry or on the news leaves typing as it was" {
  tab = open_at(1, :translating, :mouse, laptop)
  guess_each(tab, [("Gate", 4), ("Tree", 4)])
  tab.click(each(css(".chart .numeral", text: "9"), css(".entry dl"), css(".pencil-news")))
  tab.press("6")
  expect saved_guesses(tab) == ["Tree 6"]
}
