import test_tabs { BrowserTab, css }
import ./sample_match { guess_each, open_at }

with test_tabs

test "the inscription is revealed only at the end, and gives every sign's value" {
  tab = open_at(4, :scored)
  tab.click("On to the reading")
  expect tab.count(css(".stele")) == 0
  tab.click("Seal my reading")

  lines = tab.texts(css(".verse :is(.carving text, .numeral)"))
    .chunks(4)
    .list()
    .map(line => line.join(" "))
  expect lines == [
    "Mill Knot Crane 1", "Tent Shell Kite 2", "Rake Fish Moth 3",
    "Cross Jar Twins 4", "Tree Boat Dart 5", "Bolt Moon Throne 6",
    "Gate Reed Ladle 7", "Flag Eye Crown 8", "Bow Wave Sail 9",
  ]

  // Bow was a clue, and Sail tied with it. Twins never won a round.
  gilded = tab.texts(css(".gilded text"))
  expect gilded.has("Bow") and gilded.has("Sail") and not gilded.has("Twins")
  expect tab.is_visible("The {gilded.size} signs that you deciphered are gilded.")
}

fn ticked(tab: BrowserTab) -> List<Text> {
  tab.texts(css(".carving:has(+ .correction:not(.wrong)) text"))
}

// Each wrong guess's sign and guessed value, from the top of the stele down.
fn crossed(tab: BrowserTab) -> Text {
  tab.texts(css(".carving:has(+ .wrong) text, .wrong text")).join(" ")
}

test "the stele gilds only deciphered signs, and marks each scholar's guesses" {
  tab = open_at(4, :reading)
  guess_each(tab, [("Gate", 7), ("Cross", 4), ("Ladle", 7), ("Knot", 2), ("Shell", 1)])
  tab.click("Seal my reading")
  expect tab.count(css(".gilded")) == 12
  expect ticked(tab) == ["Cross", "Gate", "Ladle"] and crossed(tab) == "Knot 2 Shell 1"
  expect tab.has_text(css(".stele figcaption"), "You took Shell for 1 and Knot for 2.")

  tab.click("Okoro's")
  expect tab.count(css(".gilded")) == 16
  expect tab.is_visible("The 16 signs that Okoro deciphered are gilded.")
  expect ticked(tab) == ["Tent", "Rake", "Cross", "Jar", "Tree"]
  expect crossed(tab) == "Fish 2 Twins 3"
  expect tab.has_text(css(".stele figcaption"), "Okoro took Fish for 2 and Twins for 3.")

  tab.press("right")
  expect tab.is_visible("The 12 signs that Vance deciphered are gilded.")
  expect crossed(tab) == "Crane 4 Kite 1 Rake 1 Fish 1 Twins 5"
}

test "the score sheet adds up each deal and the reading" {
  tab = open_at(4, :revealed)
  expect tab.is_visible("Okoro wins the match.")
  expect tab.texts(css(".results tbody :is(th, td)")).chunks(4).list().map(row => row.join(" | "))
    == [
      "Deal 1 | 12 won 2, wagered 2 | 5 won 2, wagered 1 | 12 won 2, wagered 2",
      "Deal 2 | 4 won 1, wagered 2 | 12 won 2, wagered 2 | 12 won 2, wagered 2",
      "Deal 3 | 12 won 2, wagered 2 | 12 won 2, wagered 2 | 13 won 3, wagered 3",
      "Deal 4 | 6 won 3, wagered 2 | 13 won 3, wagered 3 | 4 won 1, wagered 2",
      "Reading | 24 12 right, 0 wrong | 40 21 right, 2 wrong | 33 19 right, 5 wrong",
      "Total | 58 | 82 | 74",
    ]
}

test "the list of rounds gains the true values once they're revealed" {
  tab = open_at(4, :scored)
  tab.click("Rounds")
  tab.click("On to the reading")
  expect tab.count(css(".true-value")) == 0
  tab.click("Seal my reading")
  expect tab.texts(css(".true-value"))[..3] == ["3", "9", "5"]
}

test "another deck starts from nothing" {
  tab = open_at(4, :revealed)
  tab.click("Dig up another deck")
  expect tab.is_visible("Deal 1 of 4") and tab.is_visible("3 of 27 signs deciphered")
  expect tab.texts(css(".score")) == ["0 points", "0 points", "0 points"]
}
