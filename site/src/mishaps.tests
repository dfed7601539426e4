// Whole matches, and the clumsy things that people do in them.
import json
import test_tabs { css, open_tab }
import ./game { Phase }
import ./matches { game_at }
import ./opening { open_at, open_page, save_unheard, show }
import ./steps {
  all_cards, card_at, hand_of, translate_first_ready, wait_for_motion, wait_out_second_tap,
}

with test_tabs

test "a fresh match can be played to its end" {
  set_time_limit(120s)
  tab = open_tab("/")
  for rounds in 4..=7 {
    translate_first_ready(tab)
    tab.click("Wager {rounds}")
    for round in 1..=rounds {
      tab.click(css(".hand button:last-child"))
      tab.click(if round == rounds { "Score the deal" } else { "Next round" })
    }

    expect tab.count(all_cards()) == 2
    wait_out_second_tap()
    tab.click(if rounds == 7 { "On to the reading" } else { "Next deal" })
  }

  tab.click("Seal my reading")
  expect Set.of(tab.texts(css(".carving text"))).size == 27
}

test "a deal can be played with Tab and Enter alone" {
  tab = open_at(1, :translating)
  tab.focus("Translate Rake, worth 1–8")
  for key in ["enter", "tab", "tab", "enter", "tab", "enter", "enter", "tab", "enter"] {
    tab.press(key)
  }

  expect tab.texts(css(".you .stake")) == ["Won 0, wagered 1"]
  expect tab.texts(css(".you .nickname")) == ["Tree"]
}

test "a double click doesn't skip the deal's scores" {
  tab = open_at(1, :judged)
  for _ in 0..3 {
    tab.click("Next round")
    tab.double_click(card_at(1))
  }

  tab.double_click("Score the deal")
  expect tab.is_visible("Deal 1 is over.")
}

test "a tab that has fallen behind can't play into a round that's over" {
  tab = open_at(1, :playing)
  save_unheard(tab, game_at(1, 1, :judged))
  tab.click("Play Dart, worth 5")
  expect hand_of(tab) == ["Tree", "Wave", "Jar", "Dart", "Reed"]
}

test "a tab that has fallen behind can't wager on a hand that it hasn't shown" {
  tab = open_at(1, :wagering)
  save_unheard(tab, game_at(1, 3, :wagering))
  tab.click("Wager 4")
  expect tab.texts(css(".progress, .you .stake")) == ["Deal 3 of 4", "No wager yet"]
}

test "a tab that still shows an old ending can't erase the next match" {
  tab = open_at(4, :revealed)
  save_unheard(tab, game_at(2, 3, :wagering))
  tab.click("Dig up another deck")
  expect tab.texts(css(".progress")) == ["Deal 3 of 4"]
}

test "a yes doesn't abandon a match that another tab began after the question" {
  tab = open_at(2, :wagering)
  tab.click("New match")
  show(tab, game_at(2, 3, :wagering))
  tab.click("Abandon it")
  expect tab.texts(css(".progress")) == ["Deal 3 of 4"]
}

test "a reload before the first move keeps the hand" {
  tab = open_tab("/")
  hand = tab.texts(all_cards())
  tab.reload()
  expect tab.texts(all_cards()) == hand
}

test "a save that's erased doesn't bring back a deck that the player has seen" {
  tab = open_tab("/")
  hand = tab.texts(all_cards())
  translate_first_ready(tab)
  tab.store(:local, "match", none)
  expect tab.is_visible("Choose one of your cards to translate.")
  expect tab.texts(all_cards()) != hand
}

test "a damaged save gives a new match" {
  tab = open_at(2, :playing)
  tab.store(:local, "match", `{"deal":2}`)
  tab.reload()
  expect tab.is_visible("Deal 1 of 4")
}

test "a save in which Okoro has no card to lead gives a new match" {
  saved = json.encode(game_at(1, 1, :playing))
  tab = open_page(saved.replace(`"okoro":[5,6,9,10,14,24]`, `"okoro":[]`))
  expect tab.is_visible("Choose one of your cards to translate.")
}

test "the match goes on when the browser won't save it" {
  tab = open_at(1, :wagering)
  tab.set_storage_full(true)
  tab.click("Wager 1")
  tab.click("Play Dart, worth 5")
  expect tab.texts(css(".you .nickname")) == ["Dart"]
}

test "nothing sticks out of a small phone" {
  set_time_limit(120s)
  tab = open_at(4, each(Phase.wagering, Phase.judged, Phase.reading, Phase.revealed))
  tab.resize(340, 700)
  wait_for_motion()
  expect not tab.overflows_horizontally(css("html"))
  tab.click("Rounds")
  expect not tab.overflows_horizontally(css("html"))
}

test "in a narrow window, an entry shows on screen without flickering under the pointer" {
  tab = open_at(3, :judged)
  tab.resize(375, 740)
  tab.click("Tent is worth 2")
  tab.click("Wave is worth 9")
  box = tab.bounding_box(css(".entry"))
  expect tab.has_text(css(".entry"), "Wave is worth 9, by deduction.")
  expect 0.0 <= box.y and box.y + box.height <= 740.0
}

test "random clicks break nothing" {
  set_time_limit(120s)
  open_at(each(1, 4), :playing).run_random_steps(80)
}
