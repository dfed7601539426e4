// How the page marks two guesses that go against a known comparison.
import test_tabs { css }
import ./opening { open_at }
import ./steps { card_at, guess, guess_each, saved_guesses }

with test_tabs

test "a round confirms one guess and makes two clash, until one of them is changed" {
  tab = open_at(4, :playing)
  guess_each(tab, [("Mill", 1), ("Gate", 5), ("Cross", 6)])

  expect tab.count(css(".clashing, .clashes")) == 0
  expect tab.texts(card_at(6, part: ":is(.nickname, .forecast)")) == ["Dart", "unsure"]

  tab.click("Play Tent, worth 2")
  tab.hover(css("h1"))
  expect tab.is_visible("Gate is highest. Okoro wins the round.")
  expect tab.texts(css(".settled")) == ["You were right: Mill is 1."]
  expect saved_guesses(tab) == ["Gate 5", "Cross 6"]
  expect tab.texts(css(".tag.clashing")) == ["5?!", "6?!"]
  expect tab.count(css(".spot .hunch.clashing")) == 2
  expect tab.is_visible("Your guesses Gate 5 and Cross 6 clash: Gate is worth more than Cross.")

  guess(tab, "Gate", 7)
  expect tab.count(css(".clashing, .clashes")) == 0 and tab.texts(css(".tag")) == ["7?", "6?"]
}

test "signs that tied clash unless their guesses are the same, and the entry says so" {
  tab = open_at(1, :judged)
  guess(tab, "Bolt", 4)
  guess(tab, "Moon", 6)
  expect tab.texts(css(".entry .clashes li"))
    == ["Your guesses Bolt 4 and Moon 6 clash: Bolt is worth the same as Moon."]
  expect tab.is_visible("Moon is worth 4–6 or 8, and you guess 6, which clashes")

  guess(tab, "Moon", 4)
  expect tab.count(css(".clashing, .clashes")) == 0
}

test "equal guesses clash if one sign is known to be lower" {
  tab = open_at(1, :scored)
  guess(tab, "Tree", 6)
  guess(tab, "Eye", 6)
  expect tab.texts(css(".entry .clashes li"))
    == ["Your guesses Tree 6 and Eye 6 clash: Tree is worth less than Eye."]
}
