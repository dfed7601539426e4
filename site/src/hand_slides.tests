// How the hand's cards slide to their new places.
import test_tabs { BrowserTab, css }
import ./opening { open_at }
import ./steps { card, guess_each, hand_of, play_deal, wait_for_motion, wait_out_second_tap }

with test_tabs

// One of the numbers that say where a card slides from.
fn slide_part(tab: BrowserTab, name: Str, part: Str) -> F64 {
  style = tab.attribute(card(name), "style") else panic("that card doesn't slide")
  rest = style.cut_text("--{part}:").1 else panic("its slide has no such part")
  rest.cut(';').0.trim().to_float() else panic("that isn't a number")
}

// Where each card is, from the middle of the hand's top edge.
fn places_in_hand(tab: BrowserTab) -> Map<Text, (F64, F64)> {
  wait_for_motion()
  hand = tab.bounding_box(css(".hand"))
  Map.of(hand_of(tab), name => {
    box = tab.bounding_box(card(name))
    (name, (box.x - hand.x - hand.width / 2.0, box.y - hand.y))
  })
}

// A test's browser skips to the end of an animation, so this checks where each one starts.
test "after a translation or a round, each card slides from just where it lay" {
  set_time_limit(120s)
  is_phone = each(false, true)
  tab = open_at(4, :translating)
  if is_phone { tab.resize(375, 740) }
  expect tab.count(css(".sliding")) == 0

  for (chosen, next) in [
    ("Moth", "Wager 2"), ("Jar", "Next round"), ("Flag", "Next round"), ("Tent", "Next round"),
  ] {
    (before, classes) = (places_in_hand(tab), tab.attribute(css(".hand"), "class"))
    tab.click(card(chosen))
    expect tab.attribute(css(".hand"), "class") != classes
    expect tab.count(css(".sliding")) == hand_of(tab).size

    for name, (x, y) in places_in_hand(tab) {
      // The gaps between cards are 0.3rem and 0.5rem.
      box = tab.bounding_box(card(name))
      across = slide_part(tab, name, if is_phone { "phone-across" } else { "across" })
      down = if is_phone { slide_part(tab, name, "phone-down") } else { 0.0 }
      (old_x, old_y) = before.get(name) else panic("that card wasn't in the hand")
      expect (x + across * (box.width + 4.8) - old_x).abs() < 1.0
      expect (y + down * (box.height + 8.0) - old_y).abs() < 1.0
    }

    tab.click(next)
  }
}

test "a move that leaves the cards where they are doesn't start a slide" {
  tab = open_at(1, :translating)
  tab.click(card("Wave"))
  classes = tab.attribute(css(".hand"), "class")
  tab.click("Wager 2")
  guess_each(tab, [("Rake", 8)])
  expect tab.attribute(css(".hand"), "class") == classes
    and slide_part(tab, "Wave", "across") == -3.0
}

test "a card that's left over and dealt again doesn't slide from its place in the old hand" {
  tab = open_at(1, :translating)
  play_deal(tab, "Rake", ["Rake", "Wave", "Reed", "Jar"])
  tab.click("Score the deal")
  expect hand_of(tab).has("Tree") and tab.count(css(".sliding")) == 2
  wait_out_second_tap()
  tab.click("Next deal")
  expect hand_of(tab).has("Tree") and tab.count(css(".sliding")) == 0
}
