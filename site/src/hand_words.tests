// Whether the words under the hand's cards fit there, in windows of any size.
import test_tabs { BrowserTab, css, open_tab }
import ./forecast { Forecast }
import ./matches { game_at }
import ./opening { open_at, show }
import ./steps { play_deal }

with test_tabs

test "four cards in a row each have a whole top so far" {
  set_time_limit(120s)
  tab = open_at(4, :translating)
  play_deal(tab, "Flag", ["Moon", "Jar", "Moth"])
  tab.click("Next round")
  expect tab.texts(css(".hand button:has(.holds) .nickname")) == ["Dart", "Flag", "Eye", "Crown"]
  for (width, height) in [(844, 390), (740, 360), (320, 640), (1100, 700)] {
    tab.resize(width, height)
    expect not tab.overflows_horizontally(css(".holds"))
  }
}

// Each word is no wider than its card, lies under it, and is clear of the other cards and words.
fn expect_words_to_fit(tab: BrowserTab) {
  words = css(".forecast, .needless")
  expect not tab.overflows_horizontally(words)
  (cards, boxes) = (tab.bounding_boxes(css(".hand .tablet")), tab.bounding_boxes(words))
  expect boxes.size == cards.size
  for place, box in boxes {
    own = cards[place]
    expect own.x - 0.5 <= box.x and box.x + box.width <= own.x + own.width + 0.5
    expect box.y >= own.y + own.height
    expect (cards + boxes).count(other => other.overlaps(box)) == 1
  }
}

test "every word fits under a full hand's cards, in any window from 320 pixels wide" {
  set_time_limit(240s)
  tab = open_tab("/")
  var seen = Set<Text>()
  for game in [game_at(1, 4, :translating), game_at(1, 4, :playing), game_at(11, 4, :playing)] {
    show(tab, game)
    for word in tab.texts(css(".forecast, .needless")) { seen.add(word) }

    // Cards are narrowest in a short window, or just before the hand takes two rows.
    for width in [320, 390, 445, 460, 500, 600, 844, 1099, 1100, 1366, 2560] {
      for height in [240, 360, 700, 1440] {
        tab.resize(width, height)
        expect_words_to_fit(tab)
      }
    }
  }

  expect seen.has("teaches nothing") and Forecast.all.all(kind => seen.has(Text(kind.label)))
}
