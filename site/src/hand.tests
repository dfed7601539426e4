// The order in which the hand's cards lie, in the sample match.
import test_tabs { BrowserTab, css, open_tab }
import ./opening { open_at }
import ./steps {
  all_cards, card, card_at, guess_each, hand_of, play_deal, wait_for_motion, wait_out_second_tap,
}

with test_tabs

fn open_with_three_eights() -> BrowserTab {
  tab = open_at(4, :translating)
  play_deal(tab, "Flag", ["Moon", "Jar", "Moth", "Throne"])
  tab
}

const with_three_eights: List<Text> = ["Tent", "Dart", "Flag", "Eye", "Crown"]

test "the hand goes from lowest to highest, and the middle card is the one that's played" {
  tab = open_at(1, :translating)
  play_deal(tab, "Rake", ["Tree", "Wave", "Jar"])
  expect hand_of(tab) == ["Rake", "Dart", "Reed"]
  expect tab.texts(css(".hand .worth")) == ["3", "5", "7"]

  tab.click("Next round")
  middle = card_at(2)
  if each(false, true) { tab.press_in(middle, "enter") } else { tab.click(middle) }
  expect tab.texts(css(".you .highest .nickname")) == ["Dart"] and hand_of(tab) == ["Rake", "Reed"]
  wait_out_second_tap()
  tab.click("Score the deal")
  expect tab.texts(css(".earned b")) == ["+11", "+12", "+12"]
}

test "equal cards go Wedge, Tide, Star, for Tab too, and after a reload or in a second tab" {
  tab = open_with_three_eights()
  expect hand_of(tab) == with_three_eights
  expect tab.texts(css(".hand .worth")) == ["2", "5", "8", "8", "8"]

  tab.focus("Next round")
  for name in with_three_eights {
    tab.press("tab")
    expect tab.is_focused(card(name))
  }

  tab.reload()
  expect hand_of(tab) == with_three_eights and hand_of(open_tab("/")) == with_three_eights
}

test "a card that isn't deciphered takes its place among those that are" {
  tab = open_at(4, :translating)
  play_deal(tab, "Flag", ["Jar", "Moth", "Throne", "Dart"])
  expect hand_of(tab) == ["Tent", "Moon", "Flag", "Eye", "Crown"]
  expect tab.texts(css(".hand .worth")) == ["2", "4–6", "8", "8", "8"]
}

test "a card's place doesn't give its value away, or follow a guess" {
  // Wave is really a 9 and Jar a 4, but either could be anything.
  tab = open_at(1, :translating)
  expect hand_of(tab) == ["Rake", "Tree", "Wave", "Jar", "Dart", "Reed"]
  guess_each(tab, [("Rake", 8), ("Jar", 1)])
  expect hand_of(tab) == ["Rake", "Tree", "Wave", "Jar", "Dart", "Reed"]
}

test "the card that's translated is the one that was chosen, and it moves to its value" {
  tab = open_at(1, :translating)
  tab.click(card_at(3))
  expect tab.texts(all_cards()) == ["Rake 1–8", "Tree 1–8", "Jar 1–8", "Dart 5", "Reed 7", "Wave 9"]
}

// The cards as someone would read them off the screen, a row at a time.
fn rows_on_screen(tab: BrowserTab) -> List<List<Text>> {
  wait_for_motion()
  places = hand_of(tab).map(name => {
    box = tab.bounding_box(card(name))
    (whole(box.y), whole(box.x), name)
  })

  Set.of(places.map(place => place.0))
    .keys()
    .sorted()
    .map(top => places.sorted().filter(place => place.0 == top).map(place => place.2))
}

fn whole(pixels: F64) -> Int { pixels.round().to_int() else panic("that isn't a length") }

test "on a phone, the order runs along the top row and then the bottom one" {
  set_time_limit(120s)
  tab = open_at(4, :translating)
  tab.resize(375, 740)

  // These are 2, 1–6, 1–7, 1–7 and 4–6, and then 5, 5–8, 8 and 8.
  expect rows_on_screen(tab)
    == [["Tent", "Jar", "Moth", "Throne", "Moon"], ["Dart", "Flag", "Eye", "Crown"]]

  play_deal(tab, "Flag", ["Moon", "Jar", "Moth", "Throne"])
  expect rows_on_screen(tab) == [with_three_eights]

  tab.tap("Next round")
  tab.tap(card_at(2))
  expect tab.texts(css(".you .nickname")) == ["Dart"]
}
