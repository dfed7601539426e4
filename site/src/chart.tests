// What the chart and an entry show at known points of the sample match.
import test_tabs { BrowserTab, css }
import ./opening { laptop, open_at }
import ./samples { sign_named }
import ./steps { card, guess, token, token_of }

with test_tabs

// Reads where a sign is drawn, as "x y".
fn position(tab: BrowserTab, name: Str) -> Text {
  style = tab.attribute(token(name), "style") else ""
  style.replace("translate:", "").replace("px", "").replace(";", "").trim()
}

fn height_of(tab: BrowserTab, value: Int) -> Text {
  tab.attribute(css(".numeral", text: "{value}"), "y") else panic("that numeral isn't drawn")
}

fn beads(tab: BrowserTab, name: Str) -> List<Int> {
  thread = ".thread[data-sign='{sign_named(name)}']"
  all_values
    .map(value => Int(value))
    .filter(value => tab.count(css("{thread} .possible[cy='{height_of(tab, value)}']")) == 1)
}

// No two signs share a thread, so the x of each end says which sign it touches.
fn has_line(tab: BrowserTab, kind: Str, from: Str, to: Str) -> Bool {
  (start, end) = (position(tab, from), position(tab, to))
  tab.count(css("{kind}[d^='M{start.cut(' ').0} '][d*=', {end.cut(' ').0} ']")) == 1
}

test "at first the chart has the player's three clues, and none of the rivals'" {
  tab = open_at(1, :translating)
  expect tab.is_visible("3 of 27 signs deciphered")
  expect (tab.count(css(".token.known")), tab.count(css(".line"))) == (3, 0)
  for (name, value) in [("Bow", 9), ("Reed", 7), ("Dart", 5)] {
    expect position(tab, name).ends_with(" {height_of(tab, value)}")
  }

  expect beads(tab, "Knot") == [1, 2, 3, 4, 5, 6, 8, 9]
}

test "an open sign has another shape than the deciphered one in its row" {
  // Twins hangs at 5 beside Dart, though it can't be a 5.
  tab = open_at(1, :translating)
  expect position(tab, "Twins").ends_with(" {height_of(tab, 5)}")
  expect tab.count(css(".token.known > rect[rx='4']")) == 3
  expect tab.count(css(".token:not(.known) > rect[rx='12']")) == 24
}

test "a guessed sign has a third shape and a tag on its bead, and hangs where it did" {
  tab = open_at(1, :translating)
  before = position(tab, "Tree")
  guess(tab, "Tree", 7)
  expect tab.count(css(".token.guessed > rect[rx='0']")) == 1 and tab.texts(css(".tag")) == ["7?"]
  expect position(tab, "Tree") == before and beads(tab, "Tree") == [1, 2, 3, 4, 5, 6, 7, 8]
  style = tab.attribute(css(".tag"), "style") else ""
  expect style.contains("{before.cut(' ').0}px {height_of(tab, 7)}px")
}

test "a round's lines join its signs, and its winners rise" {
  // Bolt and Moon tied above Rake, which is 3. Neither is 9, which Bow is, or 7, which Reed is.
  tab = open_at(1, :judged)
  expect beads(tab, "Bolt") == [4, 5, 6, 8] and beads(tab, "Moon") == [4, 5, 6, 8]
  expect position(tab, "Bolt").ends_with(" {height_of(tab, 6)}")
  expect has_line(tab, ".newest.tie", "Bolt", "Moon")
  expect has_line(tab, ".newest:not(.tie)", each("Bolt", "Moon"), "Rake")
}

test "an old line is kept only while the beads don't show it" {
  tab = open_at(1, :scored)
  expect has_line(tab, ".line", "Eye", "Tree") and has_line(tab, ".line", "Wave", "Tent")
  expect not has_line(tab, ".line", "Bolt", "Rake")
  expect tab.count(css(".newest")) == 0
}

test "on a phone, the values run across the page" {
  tab = open_at(1, :translating)
  tab.resize(390, 800)
  seven = tab.attribute(css(".numeral", text: "7"), "x") else "none"
  expect position(tab, "Reed").starts_with("{seven} ")
}

test "a sign's entry lists what's known to be above, beside and below it" {
  // Bolt tied with Moon, and is 4, 5, 6 or 8. So it's below the 9 and above the 3, and can't be
  // placed against the 5 or the 7.
  tab = open_at(1, :judged)
  tab.click("Bolt is worth 4–6 or 8")
  expect tab.texts(css(".entry p")) == ["Bolt is worth 4–6 or 8."]
  expect tab.texts(css(".entry dd")) == ["Bow", "Moon", "Rake"]
  for (name, mark) in [("Bow", "▲"), ("Moon", "="), ("Rake", "▼")] {
    expect tab.texts(token_of(sign_named(name), part: ".mark")) == [mark]
  }

  expect tab.count(css(".token.faded")) == 23
  tab.press_in("Bolt is worth 4–6 or 8", "enter")
  expect tab.count(css(".entry")) == 0
}

test "pointing at a card looks it up, until it's played" {
  tab = open_at(1, :playing)
  tab.hover("Play Dart, worth 5")
  expect tab.texts(css(".entry p")) == ["Dart is worth 5, by your own translation."]
  expect tab.texts(css(".entry dd")) == ["Bow, Reed", "none known", "Rake"]
  tab.click("Play Dart, worth 5")
  expect tab.count(css(".entry")) == 0
}

test "each script's threads are in rising order" {
  tab = open_at(1, :judged)
  names = ["Rake", "Gate", "Bolt", "Bow", "Eye", "Moon", "Reed", "Kite"]
  xs = names.map(name => position(tab, name).cut(' ').0.to_int() else panic("that isn't an x"))
  expect xs == xs.sorted()
}

fn glowing(tab: BrowserTab) -> List<Text> {
  cipher.deck
    .filter(sign => (tab.attribute(token_of(sign), "class") else "").contains("in-play"))
    .map(sign => Text(nickname(sign)))
}

test "just the signs that are face up glow" {
  tab = open_at(1, :playing, :mouse, laptop)
  expect glowing(tab) == ["Bolt", "Moon"]
  tab.click(card("Rake"))
  expect glowing(tab) == ["Rake", "Bolt", "Moon"]
  tab.click("Next round")
  expect glowing(tab) == ["Eye", "Crown"]
}
