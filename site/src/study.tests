// Which sign the entry is for, and which one the pencil's buttons are for.
import test_tabs { BrowserTab, css }
import ./opening { laptop, open_at }
import ./steps { card, saved_guesses, token }

with test_tabs

// The entry's first line, and the question beside the pencil's buttons, of those that are open.
fn open_parts(tab: BrowserTab) -> (List<Text>, List<Text>) {
  (tab.texts(css(".entry p")), tab.texts(css(".tray .question")))
}

test "Space opens and closes a sign, and a deciphered one has no buttons" {
  tab = open_at(1, :translating, :mouse, laptop)
  tab.press_in(token("Tree"), "space")
  expect open_parts(tab) == (["Tree is worth 1–8."], ["Guess Tree"])
  tab.press("space")
  expect open_parts(tab) == ([], [])

  tab.press_in(token("Bow"), "space")
  expect open_parts(tab) == (["Bow is worth 9, by your own translation."], [])
  tab.press("escape")
  expect open_parts(tab) == ([], [])
}

test "pointing at another sign borrows the entry but not the buttons, and a move closes both" {
  tab = open_at(1, :translating, :mouse, laptop)
  tab.click(token("Tree"))
  tab.hover(token("Bow"))
  expect open_parts(tab) == (["Bow is worth 9, by your own translation."], ["Guess Tree"])
  tab.press("6")
  expect saved_guesses(tab) == ["Tree 6"]
  tab.hover(css("h1"))
  expect open_parts(tab) == (["Tree is worth 1–8."], ["Guess Tree"])

  tab.click(card("Rake"))
  tab.hover(css("h1"))
  expect open_parts(tab) == ([], []) and saved_guesses(tab) == ["Tree 6"]
}
