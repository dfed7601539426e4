// The table and the page around it, through each phase of a deal.
import test_tabs { css }
import ./game { Phase }
import ./opening { open_at }
import ./steps { all_cards, card, card_at, hand_of, wait_for_motion }

with test_tabs

test "one card is translated, and its value is ruled out for the rest of its script" {
  tab = open_at(1, :translating)
  expect hand_of(tab) == ["Rake", "Tree", "Wave", "Jar", "Dart", "Reed"]
  expect tab.texts(css(".hand .worth")) == ["1–8", "1–8", "?", "?", "5", "7"]

  tab.click("Translate Rake, worth 1–8")
  tab.click(card("Wave"))
  expect tab.texts(css(".hand .worth")) == ["3", "1–8", "?", "?", "5", "7"]
  expect tab.count(card_at(2, part: ".gauge .possible")) == 7
  expect tab.count(card_at(2, part: ".gauge .possible:nth-child(3)")) == 0
}

test "a card that's already deduced says that it would teach nothing, but can be translated" {
  // Tent and Dart are clues, which aren't offered at all.
  tab = open_at(4, :translating)
  expect tab.texts(css(".hand button:has(.needless) .nickname")) == ["Eye", "Crown"]
  expect tab.texts(css(".needless")) == ["teaches nothing", "teaches nothing"]
  tab.click("Translate Eye, worth 8")
  expect tab.is_visible("Wager 0") and tab.count(css(".needless")) == 0
}

test "the rivals' wagers are hidden until the player has made one" {
  tab = open_at(1, :wagering)
  expect tab.texts(css(".wagers button")) == ["0", "1", "2", "3", "4"]
  expect tab.texts(css(".stake")) == ["No wager yet", "No wager yet", "No wager yet"]
  tab.click("Wager 4")
  expect tab.texts(css(".stake")) == ["Won 0, wagered 1", "Won 0, wagered 4", "Won 0, wagered 2"]
}

test "a round names its highest card, and the winner leads the next one blind" {
  tab = open_at(1, :playing)
  expect tab.texts(css(".spot .nickname")) == ["Bolt", "Moon"]
  tab.click(card("Wave"))
  expect tab.is_visible("Wave is highest. You win the round.")
  expect tab.texts(css(".highest .nickname")) == ["Wave"]
  expect tab.texts(css(".spot .worth")) == ["1–8", "2–9", "1–8"]
  expect tab.texts(css(".stake")) == ["Won 0, wagered 1", "Won 1, wagered 2", "Won 0, wagered 2"]
  expect (tab.count(css(".you .pips i")), tab.count(css(".you .pips .won"))) == (2, 1)
  expect tab.texts(css(".progress")) == ["Deal 1 of 4 · Round 1 of 4"]

  tab.press("enter")
  expect tab.texts(css(".progress")) == ["Deal 1 of 4 · Round 2 of 4"]
  expect tab.is_visible("You lead. Play a card.")
  expect (tab.count(css(".face-down")), tab.count(css(".spot .strokes"))) == (2, 0)
}

test "a tie is a win for both" {
  tab = open_at(1, :judged)
  expect tab.is_visible("Bolt and Moon tie for highest! Okoro and Vance each win.")
  expect tab.texts(css(".stake")) == ["Won 1, wagered 1", "Won 0, wagered 2", "Won 1, wagered 2"]
}

test "a second card can't be played into the same round" {
  tab = open_at(1, :judged)
  tab.click(card("Wave"))
  expect hand_of(tab) == ["Tree", "Wave", "Jar", "Dart", "Reed"]
}

test "each deal's points are added to the scores" {
  // Everyone won twice in the first deal, which was one too many for Okoro: 5, 12 and 12. In the
  // second, everyone wagered 2, and the player won just once.
  tab = open_at(2, :scored)
  expect tab.texts(css(".earned b")) == ["+12", "+4", "+12"]
  expect tab.texts(css(".earned span")) == ["Exactly right", "1 too few", "Exactly right"]
  tab.click("Next deal")
  expect tab.texts(css(".score")) == ["17 points", "16 points", "24 points"]
  expect tab.count(all_cards()) == 8
}

test "each card says what the notebook can promise of it" {
  // Bolt and Moon are face up. Bolt could be 8, so even the 7 is unsure.
  tab = open_at(1, :playing)
  expect tab.texts(css(".forecast")) == List.filled(6, "unsure")

  // Gate and Cross are face up, and the rounds have put Cross between 4 and 7.
  last_deal = open_at(4, :playing)
  expect last_deal.texts(css(".spot .nickname")) == ["Gate", "Cross"]
  expect last_deal.texts(css(".hand .worth"))
    == ["2", "1–6", "1–7", "1–7", "4–6", "5", "8", "8", "8"]
  expect last_deal.texts(css(".forecast"))
    == ["loses", "unsure", "unsure", "unsure", "unsure", "unsure", "wins", "wins", "wins"]
}

test "the page says what a round taught the notebook" {
  // Bolt loses 1, 2 and 7, and Moon loses 1, 2, 3 and 9.
  expect open_at(1, :judged).is_visible("Your notebook rules out 7 more values.")
}

test "the notebook lists the completed rounds, with the newest first" {
  fresh = open_at(1, :playing)
  fresh.click("Rounds")
  expect fresh.is_visible("No round has been played yet.")

  tab = open_at(2, :judged)
  tab.click("Rounds")
  expect tab.texts(css(".round-log thead th")) == ["Round", "You", "Okoro", "Vance"]
  expect tab.texts(css(".round-log tbody :is(th, td)")).chunks(4).list().map(row => row.join(", "))
    == [
      "2 · 1, Tent, Bow (highest), Cross",
      "1 · 4, Reed (highest), Mill, Twins",
      "1 · 3, Wave (highest), Throne, Tent",
      "1 · 2, Tree, Eye (highest), Crown (highest)",
      "1 · 1, Rake, Bolt (highest), Moon (highest)",
    ]
}

test "the odds beside the wager are those against two other cards of the deck" {
  // A 5 is no lower than 14 of the other 26 cards, and 14/26 of 13/25 is 28%.
  tab = open_at(1, :wagering)
  expect tab.texts(css(".odds span")).join(" ") == "<1% 3% 9% 17% 28% 42% 58% 78% 100%"
}

test "the rules open and close without disturbing the match" {
  tab = open_at(2, :judged)
  tab.click("How to play")
  expect tab.is_visible("Your rivals never peek.")
  expect tab.is_visible("Pencil in guesses.") and tab.is_visible("Seal your reading.")
  expect tab.is_visible("Your hand runs from lowest to highest,")
  tab.press("escape")
  expect not tab.is_visible("Your rivals never peek.") and tab.is_visible("Next round")
}

test "a win beyond a wager is marked, and regretted" {
  tab = open_at(1, :judged)
  expect tab.texts(css(".okoro .remark")) == ["Just as my notes predicted."]
  tab.click("Next round")
  tab.click(card("Tree"))
  expect tab.texts(css(".okoro .stake")) == ["Won 2, wagered 1"]
  expect tab.count(css(".okoro .pips .extra")) == 1
  expect tab.texts(css(".okoro .remark")) == ["Oh dear. I didn't want that one."]
}

test "when Vance leads, only his card is shown" {
  tab = open_at(3, :playing)
  expect tab.is_visible("Okoro's card stays face down until you do.")
  expect tab.count(css(".okoro .face-down")) == 1
  expect tab.texts(css(".spot .nickname")) == ["Cross"]
}

test "a deal can be played with Tab and Enter alone" {
  tab = open_at(1, :translating)
  tab.focus("Translate Rake, worth 1–8")
  for key in ["enter", "tab", "tab", "enter", "tab", "enter", "enter", "tab", "enter"] {
    tab.press(key)
  }

  expect tab.texts(css(".you .stake")) == ["Won 0, wagered 1"]
  expect tab.texts(css(".you .nickname")) == ["Tree"]
}

test "nothing sticks out of a small phone" {
  set_time_limit(120s)
  tab = open_at(4, each(Phase.wagering, Phase.judged, Phase.reading, Phase.revealed))
  tab.resize(340, 700)
  wait_for_motion()
  expect not tab.overflows_horizontally(css("html"))
  tab.click("Rounds")
  expect not tab.overflows_horizontally(css("html"))
}
