// The step at which the player seals a reading.
import test_tabs { BrowserTab, css, open_tab }
import ./opening { laptop, open_at }
import ./steps { card_at, guess, guess_each, pin, saved_guesses, score_row, token, wait_for_motion }

with test_tabs

const rivals_readings = "40 21 right, 2 wrong | 33 19 right, 5 wrong"

fn counts(tab: BrowserTab) -> Text { tab.texts(css(".counts :is(dt, dd)")).join(" ") }

test "the step counts the signs and shows nothing of the ending, even after a reload" {
  tab = open_at(4, :scored)
  tab.click("On to the reading")
  for _ in 0..2 {
    expect counts(tab) == "deciphered 12 guessed 0 blank 15"
    expect tab.is_visible(
      "Your deciphered signs will earn 24 points. You have no guesses at stake."
    )
    expect tab.texts(css(".score")) == ["42 points", "34 points", "41 points"]
    expect tab.count(css(".stele, .results")) == 0
    tab.reload()
  }

  tab.click("Seal my reading")
  expect score_row(tab, "Reading") == "24 12 right, 0 wrong | {rivals_readings}"
  expect score_row(tab, "Total") == "58 | 82 | 74"
}

test "no sign can be guessed after sealing" {
  tab = open_at(4, :reading)
  guess(tab, "Gate", 7)
  tab.click("Seal my reading")
  pin(tab, "Gate")
  expect tab.count(css(".tray")) == 0
  tab.press_in(token("Gate"), each("6", "delete"))
  expect saved_guesses(tab) == ["Gate 7"]
}

test "right guesses earn 2 and wrong ones cost 1, and the rivals' readings stay the same" {
  tab = open_at(4, :reading)
  guess_each(tab, [("Gate", 7), ("Cross", 4), ("Ladle", 7), ("Knot", 2), ("Shell", 1)])

  expect counts(tab) == "deciphered 12 guessed 5 blank 10"
  expect tab.texts(css(".at-stake")) == [
    "Your deciphered signs will earn 24 points. Your 5 guesses could add up to 10, or cost up to 5.",
  ]
  tab.click("Seal my reading")
  expect score_row(tab, "Reading") == "28 15 right, 2 wrong | {rivals_readings}"
  expect score_row(tab, "Total") == "62 | 82 | 74"
}

test "a single guess is counted in the singular, and the stele says when none was wrong" {
  tab = open_at(4, :reading, :mouse, laptop)
  guess(tab, "Gate", 7)
  expect tab.texts(css(".at-stake")) == [
    "Your deciphered signs will earn 24 points. Your 1 guess could add up to 2, or cost up to 1.",
  ]
  tab.click("Seal my reading")
  expect tab.is_visible("A tick marks each guess, and none was wrong.")
  expect score_row(tab, "Total") == "60 | 82 | 74"
}

test "a reading can be sealed with a clash" {
  tab = open_at(4, :reading)
  guess(tab, "Bolt", 4)
  guess(tab, "Moon", 6)
  expect tab.is_visible("Your guesses Bolt 4 and Moon 6 clash: Bolt is worth the same as Moon.")
  expect tab.is_visible("Your guesses have 1 clash, but you can seal anyway.")
  tab.click("Seal my reading")
  expect score_row(tab, "Reading") == "25 13 right, 1 wrong | {rivals_readings}"
  expect score_row(tab, "Total") == "59 | 82 | 74"
}

test "a double click on the button before doesn't seal, and nor would a slow one" {
  set_time_limit(120s)
  tab = open_at(4, :scored)
  tab.resize(each(340, 800, 1366), 768)
  wait_for_motion()
  before = tab.bounding_box("On to the reading")
  top = tab.bounding_box(css(".cloth")).y
  tab.double_click("On to the reading")
  seal = tab.bounding_box("Seal my reading")
  expect seal.y - tab.bounding_box(css(".cloth")).y > before.y + before.height - top
}

test "a second Enter doesn't seal, but Tab and Enter do" {
  tab = open_at(4, :judged)
  while not tab.is_visible("On to the reading") {
    if tab.count(css("main .primary")) == 0 { tab.click(card_at(1)) }
    tab.press("enter")
  }

  tab.press("enter")
  tab.press("enter")
  expect tab.is_visible("Seal my reading")
  tab.press("tab")
  tab.press("enter")
  expect tab.count(css(".stele")) == 1
}

test "a seal in one tab ends the guessing in another" {
  tab = open_at(4, :reading)
  other = open_tab("/")
  guess(other, "Gate", 7)
  tab.click("Seal my reading")
  expect other.count(css(".tray")) == 0 and score_row(other, "Total") == "60 | 82 | 74"
}
