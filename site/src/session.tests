// How the match that's shown and the one that's saved are kept the same, through new matches,
// reloads, damaged saves and tabs that have fallen behind.
import json
import test_tabs { BrowserTab, css, open_tab, wait }
import ./game { Phase }
import ./matches { game_at, random_match, step }
import ./opening { open_at, open_page, save_unheard, show }
import ./steps {
  all_cards, card, card_at, hand_of, pin, saved_guesses, translate_first_ready, wait_out_second_tap,
}

with test_tabs

// Each button that makes a move or starts a match.
fn buttons(tab: BrowserTab) -> List<Text> {
  var found: List<Text> = ["New match"]
  for kind in [".hand .ready", "main .primary", ".wagers button"] {
    for text in tab.texts(css(kind)) { found.push(css(kind, text: text)) }
  }

  found
}

// Presses a button, and says yes if that brings a question.
fn press(tab: BrowserTab, button: Str) {
  wait_out_second_tap()
  tab.click(button)
  if tab.is_visible("Abandon it") { tab.click("Abandon it") }
}

test "a button changes the saved match just when that's the one shown, and else the tab catches up" {
  set_time_limit(240s)
  phase = Phase.all[each(0..Phase.all.size)]
  shown = game_at(1, if phase is :reading | :revealed { 4 } else { 1 }, phase)
  tab = open_tab("/")
  show(tab, shown)
  for button in buttons(tab) {
    show(tab, shown)
    press(tab, button)
    expect tab.stored(:local, "match") != json.encode(shown)
  }

  for newer in [same_phase_again(shown), game_at(2, shown.deal, phase), game_at(2, 3, :playing)] {
    show(tab, newer)
    tab.hover(css("h1"))
    caught_up = tab.texts(css("main"))
    show(tab, shown)
    for button in buttons(tab) {
      show(tab, shown)
      save_unheard(tab, newer)
      press(tab, button)
      expect tab.stored(:local, "match") == json.encode(newer)
      tab.hover(css("h1"))
      expect tab.texts(css("main")) == caught_up
    }
  }
}

// The next point at which the same buttons are on the table. After the last deal, that's a new
// match.
fn same_phase_again(game: Game) -> Game {
  if game.phase is :reading | :revealed { return Game(2) }
  var later = copy game
  step(edit later)
  while later.phase != game.phase { step(edit later) }

  later
}

test "from the first move until the inscription, a match is only left after a yes" {
  set_time_limit(240s)
  tab = open_tab("/")
  states = random_match(100)
  for move, game in states {
    show(tab, game)
    wait_out_second_tap()
    tab.click("New match")
    is_under_way = 0 < move < states.size - 1
    expect tab.is_visible("Abandon this match?") == is_under_way
    if is_under_way { tab.click("Keep playing") }
    expect (tab.stored(:local, "match") == json.encode(game)) == is_under_way
  }
}

test "each match that's dealt is a new one, and is the same in another tab and after a reload" {
  set_time_limit(240s)
  tab = open_tab("/")
  var seen = Set<List<Text>>()
  for erases_save in [each(false, true), each(false, true), true] {
    dealt = tab.texts(css("main"))
    expect not seen.has(dealt)
    seen.add(dealt)

    other = open_tab("/")
    expect other.texts(css("main")) == dealt
    other.close()
    if erases_save { tab.store(:local, "match", none) } else { press(tab, "New match") }
  }

  last = tab.texts(css("main"))
  tab.reload()
  expect tab.texts(css("main")) == last and not seen.has(last)
}

// It may be a newer version's, which that version could still read.
test "a save that can't be read is left alone until the player moves" {
  tab = open_page(`{"deal":2}`)

  // This gives the page time to write over it, if it would.
  wait(1s)
  expect tab.stored(:local, "match") == `{"deal":2}`
  translate_first_ready(tab)
  tab.reload()
  expect tab.is_visible("Wager 0")
}

test "a match that's never saved at all keeps its deck from move to move" {
  tab = open_page(each(none, some(`{"deal":2}`)), is_storage_full: true)
  hand = hand_of(tab)
  translate_first_ready(tab)
  tab.click("Wager 1")
  first = hand_of(tab)[0]
  tab.click(card_at(1))
  expect tab.texts(css(".you .nickname")) == [first]
  expect tab.texts(css(".you .nickname, .hand .nickname")).sorted() == hand.sorted()
  expect tab.is_visible("Your changes couldn't be saved on this device.")
}

test "a reload before the first move keeps the hand" {
  tab = open_tab("/")
  hand = tab.texts(all_cards())
  tab.reload()
  expect tab.texts(all_cards()) == hand
}

test "a save that's erased doesn't bring back a deck that the player has seen" {
  tab = open_tab("/")
  hand = tab.texts(all_cards())
  translate_first_ready(tab)
  tab.store(:local, "match", none)
  expect tab.is_visible("Choose one of your cards to translate.")
  expect tab.texts(all_cards()) != hand
}

test "a damaged save gives a new match" {
  tab = open_at(2, :playing)
  tab.store(:local, "match", `{"deal":2}`)
  tab.reload()
  expect tab.is_visible("Deal 1 of 4")
}

test "a save in which Okoro has no card to lead gives a new match" {
  honest = json.encode(game_at(1, 1, :playing))
  tab = open_page(honest.replace(`"okoro":[5,6,9,10,14,24]`, `"okoro":[]`))
  expect tab.is_visible("Choose one of your cards to translate.")
}

test "the match goes on when the browser won't save it" {
  tab = open_at(1, :wagering)
  tab.set_storage_full(true)
  tab.click("Wager 1")
  tab.click("Play Dart, worth 5")
  expect tab.texts(css(".you .nickname")) == ["Dart"]
}

test "a key that guesses nothing isn't a move, so it keeps the deck and an unreadable save" {
  tab = open_page(`{"deal":2}`)
  hand = tab.texts(all_cards())
  tab.press_in(css(".token.known.wedge"), each("5", "delete"))
  expect tab.stored(:local, "match") == `{"deal":2}`
  expect tab.texts(all_cards()) == hand
}

test "a reload or a second tab finds the match where it was left" {
  tab = open_at(2, :playing)
  tab.click(card("Crown"))
  before = tab.texts(css(".cloth"))
  tab.reload()
  expect tab.texts(css(".cloth")) == before
  expect open_tab("/").texts(css(".cloth")) == before
}

test "a match that's under way is abandoned only after a yes" {
  tab = open_at(2, :wagering)
  tab.click("New match")
  tab.click("Keep playing")
  expect tab.is_visible("Deal 2 of 4")
  tab.click("New match")
  tab.click("Abandon it")
  expect tab.is_visible("Deal 1 of 4") and tab.is_visible("3 of 27 signs deciphered")
}

test "a translation and a wager aren't thrown away without a question" {
  tab = open_at(1, :playing)
  tab.click("New match")
  expect tab.is_visible("Abandon this match?")
}

test "a tab that has fallen behind can't play into a round that's over" {
  tab = open_at(1, :playing)
  save_unheard(tab, game_at(1, 1, :judged))
  tab.click("Play Dart, worth 5")
  expect hand_of(tab) == ["Tree", "Wave", "Jar", "Dart", "Reed"]
}

test "a tab that has fallen behind can't wager on a hand that it hasn't shown" {
  tab = open_at(1, :wagering)
  save_unheard(tab, game_at(1, 3, :wagering))
  tab.click("Wager 4")
  expect tab.texts(css(".progress, .you .stake")) == ["Deal 3 of 4", "No wager yet"]
}

test "a tab that still shows an old ending can't erase the next match" {
  tab = open_at(4, :revealed)
  save_unheard(tab, game_at(2, 3, :wagering))
  tab.click("Dig up another deck")
  expect tab.texts(css(".progress")) == ["Deal 3 of 4"]
}

test "a yes doesn't abandon a match that another tab began after the question" {
  tab = open_at(2, :wagering)
  tab.click("New match")
  show(tab, game_at(2, 3, :wagering))
  tab.click("Abandon it")
  expect tab.texts(css(".progress")) == ["Deal 3 of 4"]
}

test "two tabs take turns to guess, and share the guesses" {
  tab = open_at(1, :translating)
  other = open_tab("/")
  pin(other, "Tree")
  steps.guess(tab, "Rake", 5)
  other.click("Guess 5 for Tree")
  expect tab.count(css(".tray [aria-pressed='true']")) == 0 and saved_guesses(tab) == ["Tree 5"]
}

test "a tab that has fallen behind can't guess or rub out, and catches up" {
  tab = open_at(1, :translating)
  steps.guess(tab, "Tree", 5)
  newer = game_at(2, 3, :wagering)
  save_unheard(tab, newer)
  tab.click(each("Guess 4 for Tree", "Rub out"))
  expect tab.stored(:local, "match") == json.encode(newer) and tab.is_visible("Deal 3 of 4")
}

test "a tab that has missed a guess can't erase it with a move or a new match" {
  tab = open_at(1, :translating)
  var guessed = game_at(1, 1, :translating)
  guessed.guess(0, 4)
  save_unheard(tab, guessed)
  tab.click(each("Translate Rake, worth 1–8", "New match"))
  expect tab.stored(:local, "match") == json.encode(guessed)
}
