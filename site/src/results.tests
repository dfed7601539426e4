// The ending: the stele and the score sheet.
import test_tabs { BoundingBox, BrowserTab, css }
import ./opening { open_at }
import ./steps { guess_each, wait_for_motion }

with test_tabs

test "the inscription is revealed only at the end, and gives every sign's value" {
  tab = open_at(4, :scored)
  tab.click("On to the reading")
  expect tab.count(css(".stele")) == 0
  tab.click("Seal my reading")

  lines = tab.texts(css(".verse :is(.carving text, .numeral)"))
    .chunks(4)
    .list()
    .map(line => line.join(" "))
  expect lines == [
    "Mill Knot Crane 1", "Tent Shell Kite 2", "Rake Fish Moth 3",
    "Cross Jar Twins 4", "Tree Boat Dart 5", "Bolt Moon Throne 6",
    "Gate Reed Ladle 7", "Flag Eye Crown 8", "Bow Wave Sail 9",
  ]

  // Bow was a clue, and Sail tied with it. Twins never won a round.
  gilded = tab.texts(css(".gilded text"))
  expect gilded.has("Bow") and gilded.has("Sail") and not gilded.has("Twins")
  expect tab.is_visible("The {gilded.size} signs that you deciphered are gilded.")
}

fn ticked(tab: BrowserTab) -> List<Text> {
  tab.texts(css(".carving:has(+ .correction:not(.wrong)) text"))
}

// Each wrong guess's sign and tag, from the top of the stele down.
fn crossed(tab: BrowserTab) -> Text {
  tab.texts(css(".carving:has(+ .wrong) text, .wrong text")).join(" ")
}

test "the stele gilds only deciphered signs, and marks each scholar's guesses" {
  tab = open_at(4, :reading)
  guess_each(tab, [("Gate", 7), ("Cross", 4), ("Ladle", 7), ("Knot", 2), ("Shell", 1)])
  tab.click("Seal my reading")
  expect tab.count(css(".gilded")) == 12
  expect ticked(tab) == ["Cross", "Gate", "Ladle"] and crossed(tab) == "Knot not 2 Shell not 1"
  expect tab.has_text(css(".stele figcaption"), "You took Shell for 1 and Knot for 2.")

  tab.click("Okoro's")
  expect tab.count(css(".gilded")) == 16
  expect tab.is_visible("The 16 signs that Okoro deciphered are gilded.")
  expect ticked(tab) == ["Tent", "Rake", "Cross", "Jar", "Tree"]
  expect crossed(tab) == "Fish not 2 Twins not 3"
  expect tab.has_text(css(".stele figcaption"), "Okoro took Fish for 2 and Twins for 3.")

  tab.press("right")
  expect tab.is_visible("The 12 signs that Vance deciphered are gilded.")
  expect crossed(tab) == "Crane not 4 Kite not 1 Rake not 1 Fish not 1 Twins not 5"
}

test "no mark on the stele hides any part of a sign, its name or a line's number" {
  set_time_limit(120s)
  tab = open_at(4, :revealed)
  tab.resize(each(340, 375, 1280), 800)
  tab.click("Vance's")
  wait_for_motion(5s)
  expect tab.count(css(".wrong")) == 5 and tab.count(css(".wrong path")) == 0

  // A sign's box leaves out its dots and wedges, which reach up to 4.5 of the tile's 48 units.
  reach = tab.bounding_boxes(css(".carving rect"))[0].width * 4.5 / 48.0
  signs = tab.bounding_boxes(css(".carving .strokes")).map(box => widened(box, reach))
  words = tab.bounding_boxes(css(".carving text, .verse .numeral"))
  expect (signs.size, words.size) == (27, 36)
  for mark in tab.bounding_boxes(css(".correction")) {
    expect (signs + words).all(box => not box.overlaps(mark))
  }
}

fn widened(box: BoundingBox, by_each_side: F64) -> BoundingBox {
  BoundingBox {
    x: box.x - by_each_side,
    y: box.y - by_each_side,
    width: box.width + 2.0 * by_each_side,
    height: box.height + 2.0 * by_each_side,
  }
}

test "the score sheet adds up each deal and the reading" {
  tab = open_at(4, :revealed)
  expect tab.is_visible("Okoro wins the match.")
  expect tab.texts(css(".results tbody :is(th, td)")).chunks(4).list().map(row => row.join(" | "))
    == [
      "Deal 1 | 12 won 2, wagered 2 | 5 won 2, wagered 1 | 12 won 2, wagered 2",
      "Deal 2 | 4 won 1, wagered 2 | 12 won 2, wagered 2 | 12 won 2, wagered 2",
      "Deal 3 | 12 won 2, wagered 2 | 12 won 2, wagered 2 | 13 won 3, wagered 3",
      "Deal 4 | 6 won 3, wagered 2 | 13 won 3, wagered 3 | 4 won 1, wagered 2",
      "Reading | 24 12 right, 0 wrong | 40 21 right, 2 wrong | 33 19 right, 5 wrong",
      "Total | 58 | 82 | 74",
    ]
}

test "the list of rounds gains the true values once they're revealed" {
  tab = open_at(4, :scored)
  tab.click("Rounds")
  tab.click("On to the reading")
  expect tab.count(css(".true-value")) == 0
  tab.click("Seal my reading")
  expect tab.texts(css(".true-value"))[..3] == ["3", "9", "5"]
}

test "another deck starts from nothing" {
  tab = open_at(4, :revealed)
  tab.click("Dig up another deck")
  expect tab.is_visible("Deal 1 of 4") and tab.is_visible("3 of 27 signs deciphered")
  expect tab.texts(css(".score")) == ["0 points", "0 points", "0 points"]
}
