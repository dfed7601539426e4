// The order of the hand in the sample match, and how its cards move.
import test_tabs { BrowserTab, css, open_tab }
import ./forecast { Forecast }
import ./matches { game_at }
import ./opening { open_at, show }
import ./steps {
  all_cards, card, card_at, guess_each, hand_of, score_row, wait_for_motion, wait_out_second_tap,
}

with test_tabs

// Plays a deal up to the verdict on the last of these cards.
fn play_deal(tab: BrowserTab, translated: Str, cards: [Str]) {
  tab.click(card(translated))
  tab.click("Wager 2")
  for round, name in cards {
    if round > 0 { tab.click("Next round") }
    tab.click(card(name))
  }
}

fn open_with_three_eights() -> BrowserTab {
  tab = open_at(4, :translating)
  play_deal(tab, "Flag", ["Moon", "Jar", "Moth", "Throne"])
  tab
}

const with_three_eights: List<Text> = ["Tent", "Dart", "Flag", "Eye", "Crown"]

test "the hand goes from lowest to highest, and the middle card is the one that's played" {
  tab = open_at(1, :translating)
  play_deal(tab, "Rake", ["Tree", "Wave", "Jar"])
  expect hand_of(tab) == ["Rake", "Dart", "Reed"]
  expect tab.texts(css(".hand .worth")) == ["3", "5", "7"]

  tab.click("Next round")
  middle = card_at(2)
  if each(false, true) { tab.press_in(middle, "enter") } else { tab.click(middle) }
  expect tab.texts(css(".you .highest .nickname")) == ["Dart"] and hand_of(tab) == ["Rake", "Reed"]
  wait_out_second_tap()
  tab.click("Score the deal")
  expect tab.texts(css(".earned b")) == ["+11", "+12", "+12"]
}

test "equal cards go Wedge, Tide, Star, for Tab too, and after a reload or in a second tab" {
  tab = open_with_three_eights()
  expect hand_of(tab) == with_three_eights
  expect tab.texts(css(".hand .worth")) == ["2", "5", "8", "8", "8"]

  tab.focus("Next round")
  for name in with_three_eights {
    tab.press("tab")
    expect tab.is_focused(card(name))
  }

  tab.reload()
  expect hand_of(tab) == with_three_eights and hand_of(open_tab("/")) == with_three_eights
}

test "a card that isn't deciphered takes its place among those that are" {
  tab = open_at(4, :translating)
  play_deal(tab, "Flag", ["Jar", "Moth", "Throne", "Dart"])
  expect hand_of(tab) == ["Tent", "Moon", "Flag", "Eye", "Crown"]
  expect tab.texts(css(".hand .worth")) == ["2", "4–6", "8", "8", "8"]
}

test "a card's place doesn't give its value away, or follow a guess" {
  // Wave is really a 9 and Jar a 4, but either could be anything.
  tab = open_at(1, :translating)
  expect hand_of(tab) == ["Rake", "Tree", "Wave", "Jar", "Dart", "Reed"]
  guess_each(tab, [("Rake", 8), ("Jar", 1)])
  expect hand_of(tab) == ["Rake", "Tree", "Wave", "Jar", "Dart", "Reed"]
}

test "the card that's translated is the one that was chosen, and it moves to its value" {
  tab = open_at(1, :translating)
  tab.click(card_at(3))
  expect tab.texts(all_cards()) == ["Rake 1–8", "Tree 1–8", "Jar 1–8", "Dart 5", "Reed 7", "Wave 9"]
}

// The cards as someone would read them off the screen, a row at a time.
fn rows_on_screen(tab: BrowserTab) -> List<List<Text>> {
  wait_for_motion()
  places = hand_of(tab).map(name => {
    box = tab.bounding_box(card(name))
    (whole(box.y), whole(box.x), name)
  })

  Set.of(places.map(place => place.0))
    .keys()
    .sorted()
    .map(top => places.sorted().filter(place => place.0 == top).map(place => place.2))
}

fn whole(pixels: F64) -> Int { pixels.round().to_int() else panic("that isn't a length") }

test "on a phone, the order runs along the top row and then the bottom one" {
  set_time_limit(120s)
  tab = open_at(4, :translating)
  tab.resize(375, 740)

  // These are 2, 1–6, 1–7, 1–7 and 4–6, and then 5, 5–8, 8 and 8.
  expect rows_on_screen(tab)
    == [["Tent", "Jar", "Moth", "Throne", "Moon"], ["Dart", "Flag", "Eye", "Crown"]]

  play_deal(tab, "Flag", ["Moon", "Jar", "Moth", "Throne"])
  expect rows_on_screen(tab) == [with_three_eights]

  tab.tap("Next round")
  tab.tap(card_at(2))
  expect tab.texts(css(".you .nickname")) == ["Dart"]
}

test "four cards in a row each have a whole top so far" {
  set_time_limit(120s)
  tab = open_at(4, :translating)
  play_deal(tab, "Flag", ["Moon", "Jar", "Moth"])
  tab.click("Next round")
  expect tab.texts(css(".hand button:has(.holds) .nickname")) == ["Dart", "Flag", "Eye", "Crown"]
  for (width, height) in [(844, 390), (740, 360), (320, 640), (1100, 700)] {
    tab.resize(width, height)
    expect not tab.overflows_horizontally(css(".holds"))
  }
}

// Each word is no wider than its card, lies under it, and is clear of the other cards and words.
fn expect_words_to_fit(tab: BrowserTab) {
  words = css(".forecast, .needless")
  expect not tab.overflows_horizontally(words)
  (cards, boxes) = (tab.bounding_boxes(css(".hand .tablet")), tab.bounding_boxes(words))
  expect boxes.size == cards.size
  for place, box in boxes {
    own = cards[place]
    expect own.x - 0.5 <= box.x and box.x + box.width <= own.x + own.width + 0.5
    expect box.y >= own.y + own.height
    expect (cards + boxes).count(other => other.overlaps(box)) == 1
  }
}

test "every word fits under a full hand's cards, in any window from 320 pixels wide" {
  set_time_limit(240s)
  tab = open_tab("/")
  var seen = Set<Text>()
  for game in [game_at(1, 4, :translating), game_at(1, 4, :playing), game_at(11, 4, :playing)] {
    show(tab, game)
    for word in tab.texts(css(".forecast, .needless")) { seen.add(word) }

    // Cards are narrowest in a short window, or just before the hand takes two rows.
    for width in [320, 390, 445, 460, 500, 600, 844, 1099, 1100, 1366, 2560] {
      for height in [240, 360, 700, 1440] {
        tab.resize(width, height)
        expect_words_to_fit(tab)
      }
    }
  }

  expect seen.has("teaches nothing") and Forecast.all.all(kind => seen.has(Text(kind.label)))
}

// One of the numbers that say where a card slides from.
fn slide_part(tab: BrowserTab, name: Str, part: Str) -> F64 {
  style = tab.attribute(card(name), "style") else panic("that card doesn't slide")
  rest = style.cut_text("--{part}:").1 else panic("its slide has no such part")
  rest.cut(';').0.trim().to_float() else panic("that isn't a number")
}

// Where each card is, from the middle of the hand's top edge.
fn places_in_hand(tab: BrowserTab) -> Map<Text, (F64, F64)> {
  wait_for_motion()
  hand = tab.bounding_box(css(".hand"))
  Map.of(hand_of(tab), name => {
    box = tab.bounding_box(card(name))
    (name, (box.x - hand.x - hand.width / 2.0, box.y - hand.y))
  })
}

// A test's browser skips to the end of an animation, so this checks where each one starts.
test "after a translation or a round, each card slides from just where it lay" {
  set_time_limit(120s)
  is_phone = each(false, true)
  tab = open_at(4, :translating)
  if is_phone { tab.resize(375, 740) }
  expect tab.count(css(".sliding")) == 0

  for (chosen, next) in [
    ("Moth", "Wager 2"), ("Jar", "Next round"), ("Flag", "Next round"), ("Tent", "Next round"),
  ] {
    (before, classes) = (places_in_hand(tab), tab.attribute(css(".hand"), "class"))
    tab.click(card(chosen))
    expect tab.attribute(css(".hand"), "class") != classes
    expect tab.count(css(".sliding")) == hand_of(tab).size

    for name, (x, y) in places_in_hand(tab) {
      // The gaps between cards are 0.3rem and 0.5rem.
      box = tab.bounding_box(card(name))
      across = slide_part(tab, name, if is_phone { "phone-across" } else { "across" })
      down = if is_phone { slide_part(tab, name, "phone-down") } else { 0.0 }
      (old_x, old_y) = before.get(name) else panic("that card wasn't in the hand")
      expect (x + across * (box.width + 4.8) - old_x).abs() < 1.0
      expect (y + down * (box.height + 8.0) - old_y).abs() < 1.0
    }

    tab.click(next)
  }
}

test "a move that leaves the cards where they are doesn't start a slide" {
  tab = open_at(1, :translating)
  tab.click(card("Wave"))
  classes = tab.attribute(css(".hand"), "class")
  tab.click("Wager 2")
  guess_each(tab, [("Rake", 8)])
  expect tab.attribute(css(".hand"), "class") == classes
    and slide_part(tab, "Wave", "across") == -3.0
}

test "a card that's left over and dealt again doesn't slide from its place in the old hand" {
  tab = open_at(1, :translating)
  play_deal(tab, "Rake", ["Rake", "Wave", "Reed", "Jar"])
  tab.click("Score the deal")
  expect hand_of(tab).has("Tree") and tab.count(css(".sliding")) == 2
  wait_out_second_tap()
  tab.click("Next deal")
  expect hand_of(tab).has("Tree") and tab.count(css(".sliding")) == 0
}

test "the whole sample match, with its cards wherever they lie, ends as it always has" {
  set_time_limit(120s)
  tab = open_at(1, :translating)
  deals: List<(Str, List<Str>)> = [
    ("Rake", ["Rake", "Tree", "Wave", "Reed"]),
    ("Tent", ["Tent", "Tree", "Moon", "Knot", "Crown"]),
    ("Fish", ["Tent", "Fish", "Moon", "Wave", "Boat", "Knot"]),
    ("Flag", ["Tent", "Flag", "Eye", "Moon", "Jar", "Crown", "Moth"]),
  ]
  for (translated, cards) in deals {
    play_deal(tab, translated, cards)
    tab.click("Score the deal")
    wait_out_second_tap()
    tab.click(if cards.size == 7 { "On to the reading" } else { "Next deal" })
  }

  tab.click("Seal my reading")
  expect score_row(tab, "Total") == "58 | 82 | 74"
}
