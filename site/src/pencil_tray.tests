// Making, changing and rubbing out a guess, by mouse, keyboard and touch.
import test_tabs { css }
import ./opening { open_at }
import ./steps { card, guess, pin, saved_guesses, token, wait_for_motion, wait_out_second_tap }

with test_tabs

test "a value that's guessed again in a script rubs out the earlier guess, and the page says so" {
  tab = open_at(1, :translating)
  guess(tab, "Rake", 5)
  guess(tab, "Wave", 5)
  expect tab.texts(css(".pencil-news")).join("") == ""
  pin(tab, "Tree")
  tab.double_click("Guess 5 for Tree")
  expect tab.is_visible(
    "Your guess of 5 for Rake is rubbed out, since you've guessed that for Tree."
  )
  expect saved_guesses(tab) == ["Tree 5", "Wave 5"]
  expect tab.texts(css(".entry p"))[0] == "Tree is worth 1–8."
  expect tab.is_visible("3 of 27 signs deciphered")

  tab.reload()
  for name in ["Tree", "Wave"] {
    pin(tab, name)
    expect tab.texts(css(".tray [aria-pressed='true']")) == ["5"]
  }

  tab.click("New match")
  expect tab.is_visible("Abandon this match?")
}

test "only the beads of a sign that isn't deciphered can be guessed" {
  tab = open_at(1, :translating)
  for (name, offered, refused) in [
    ("Tree", "12345678", "9"), ("Wave", "12345689", "7"), ("Bow", "", "9"),
  ] {
    pin(tab, name)
    expect tab.texts(css(".tray .values button")).join("") == offered
    tab.press_in(token(name), refused)
  }

  expect tab.count(css(".tray")) == 0 and saved_guesses(tab) == []
}

test "a guess is changed and rubbed out, and that still counts as a move" {
  tab = open_at(1, :translating)
  guess(tab, "Tree", 5)
  guess(tab, "Tree", 6)
  expect saved_guesses(tab) == ["Tree 6"]
  tab.click("Rub out")
  expect saved_guesses(tab) == [] and tab.is_visible("Your guess of 6 for Tree is rubbed out.")
  tab.click("New match")
  expect tab.is_visible("Abandon this match?")
}

test "a translation and a round each rub out the guess that they rule out, and say which" {
  tab = open_at(1, :translating)
  guess(tab, "Tree", 3)
  guess(tab, "Bolt", 2)
  tab.click(card("Rake"))
  expect tab.is_visible("Your guess of 3 for Tree is ruled out, and rubbed out.")
  expect saved_guesses(tab) == ["Bolt 2"]

  tab.click("Wager 2")
  expect tab.count(css(".settled")) == 0
  tab.click(card("Rake"))
  expect tab.is_visible("Your guess of 2 for Bolt is ruled out, and rubbed out.")
  expect saved_guesses(tab) == []
}

test "a translation that bears a guess out says that you were right" {
  tab = open_at(1, :translating)
  guess(tab, "Rake", 3)
  tab.click(card("Rake"))
  expect tab.texts(css(".settled")) == ["You were right: Rake is 3."] and saved_guesses(tab) == []
}

test "a guess is typed on its sign, and deleted there" {
  tab = open_at(1, :translating)
  tab.focus(token("Gate"))
  for key in ["4", "tab", "2", "ctrl+3", "0", "tab", "6"] { tab.press(key) }

  expect saved_guesses(tab) == ["Gate 4", "Cross 2", "Tent 6"]
  tab.press(each("delete", "backspace"))
  expect saved_guesses(tab) == ["Gate 4", "Cross 2"]
}

test "Tab goes from a pinned sign to its values, and Escape goes back" {
  tab = open_at(1, :translating)
  tab.focus(token("Gate"))
  for key in ["enter", "tab", "tab", "enter"] { tab.press(key) }

  expect saved_guesses(tab) == ["Gate 2"] and tab.is_focused("Guess 2 for Gate")
  tab.press("escape")
  expect tab.is_focused(token("Gate")) and tab.count(css(".tray")) == 0
}

test "on a phone, a guess is made by touch, with its buttons and its news on screen" {
  set_time_limit(120s)
  (width, height) = each((340, 700), (844, 390))
  tab = open_at(1, :translating, :finger, (width, height))
  for name in ["Rake", "Tree"] {
    wait_for_motion()
    wait_out_second_tap()
    tab.tap(token(name))
    wait_for_motion()
    for part in [".tray", ".tray .values button:last-child"] {
      box = tab.bounding_box(css(part))
      expect 0.0 <= box.y and box.y + box.height <= F64(height) + 0.5 and box.width >= 24.0
    }

    tab.tap("Guess 5 for {name}")
  }

  news = tab.bounding_box(css(".pencil-news"))
  expect news.height > 0.0 and 0.0 <= news.y and news.y + news.height <= F64(height) + 0.5
  expect saved_guesses(tab) == ["Tree 5"] and not tab.overflows_horizontally(css("html"))
  tab.tap("Rub out")
  wait_out_second_tap()
  tab.tap("Done")
  expect saved_guesses(tab) == [] and tab.count(css(".tray")) == 0
}
