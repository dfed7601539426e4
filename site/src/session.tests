// How the match that's shown and the one that's saved are kept the same.
import json
import test_tabs { BrowserTab, css, open_tab, wait }
import ./game { Phase }
import ./matches { game_at, random_match, step }
import ./opening { open_page, save_unheard, show }
import ./steps { card_at, hand_of, translate_first_ready, wait_out_second_tap }

with test_tabs

// Each button that makes a move or starts a match.
fn buttons(tab: BrowserTab) -> List<Text> {
  var found: List<Text> = ["New match"]
  for kind in [".hand .ready", "main .primary", ".wagers button"] {
    for text in tab.texts(css(kind)) { found.push(css(kind, text: text)) }
  }

  found
}

// Presses a button, and says yes if that brings a question.
fn press(tab: BrowserTab, button: Str) {
  wait_out_second_tap()
  tab.click(button)
  if tab.is_visible("Abandon it") { tab.click("Abandon it") }
}

test "a button changes the saved match just when that's the one shown, and else the tab catches up" {
  set_time_limit(240s)
  phase = Phase.all[each(0..Phase.all.size)]
  shown = game_at(1, if phase is :reading | :revealed { 4 } else { 1 }, phase)
  tab = open_tab("/")
  show(tab, shown)
  for button in buttons(tab) {
    show(tab, shown)
    press(tab, button)
    expect tab.stored(:local, "match") != json.encode(shown)
  }

  for newer in [same_phase_again(shown), game_at(2, shown.deal, phase), game_at(2, 3, :playing)] {
    show(tab, newer)
    tab.hover(css("h1"))
    caught_up = tab.texts(css("main"))
    show(tab, shown)
    for button in buttons(tab) {
      show(tab, shown)
      save_unheard(tab, newer)
      press(tab, button)
      expect tab.stored(:local, "match") == json.encode(newer)
      tab.hover(css("h1"))
      expect tab.texts(css("main")) == caught_up
    }
  }
}

// The next point at which the same buttons are on the table. After the last deal, that's a new
// match.
fn same_phase_again(game: Game) -> Game {
  if game.phase is :reading | :revealed { return Game(2) }
  var later = copy game
  step(edit later)
  while later.phase != game.phase { step(edit later) }

  later
}

test "from the first move until the inscription, a match is only left after a yes" {
  set_time_limit(240s)
  tab = open_tab("/")
  states = random_match(100)
  for move, game in states {
    show(tab, game)
    wait_out_second_tap()
    tab.click("New match")
    is_under_way = 0 < move < states.size - 1
    expect tab.is_visible("Abandon this match?") == is_under_way
    if is_under_way { tab.click("Keep playing") }
    expect (tab.stored(:local, "match") == json.encode(game)) == is_under_way
  }
}

test "each match that's dealt is a new one, and is the same in another tab and after a reload" {
  set_time_limit(240s)
  tab = open_tab("/")
  var seen = Set<List<Text>>()
  for erases_save in [each(false, true), each(false, true), true] {
    dealt = tab.texts(css("main"))
    expect not seen.has(dealt)
    seen.add(dealt)

    other = open_tab("/")
    expect other.texts(css("main")) == dealt
    other.close()
    if erases_save { tab.store(:local, "match", none) } else { press(tab, "New match") }
  }

  last = tab.texts(css("main"))
  tab.reload()
  expect tab.texts(css("main")) == last and not seen.has(last)
}

// It may be a newer version's, which that version could still read.
test "a save that can't be read is left alone until the player moves" {
  tab = open_page(`{"deal":2}`)

  // This gives the page time to write over it, if it would.
  wait(1s)
  expect tab.stored(:local, "match") == `{"deal":2}`
  translate_first_ready(tab)
  tab.reload()
  expect tab.is_visible("Wager 0")
}

test "a match that's never saved at all keeps its deck from move to move" {
  tab = open_page(each(none, some(`{"deal":2}`)), is_storage_full: true)
  hand = hand_of(tab)
  translate_first_ready(tab)
  tab.click("Wager 1")
  first = hand_of(tab)[0]
  tab.click(card_at(1))
  expect tab.texts(css(".you .nickname")) == [first]
  expect tab.texts(css(".you .nickname, .hand .nickname")).sorted() == hand.sorted()
  expect tab.is_visible("Your changes couldn't be saved on this device.")
}
