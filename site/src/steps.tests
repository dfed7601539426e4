// Helpers that find, use and read the parts of the page by name. screen.tests goes by place.
import json
import test_tabs { BrowserTab, css, wait }
import ./cipher { Sign, Value, deck }
import ./game { Game }
import ./samples { sign_named }
import ./signs { nickname }

pub fn all_cards() -> Text { css(".hand button") }

pub fn card(name: Str) -> Text { css(".hand button", showing: name) }

// The card at this place in the hand, counting from 1, or a part of that card.
pub fn card_at(place: Int, part: Str = "") -> Text { css(".hand button:nth-child({place}) {part}") }

pub fn token(name: Str) -> Text { token_of(sign_named(name)) }

// A sign as it's drawn in the chart, or a part of that drawing.
pub fn token_of(sign: Sign, part: Str = "") -> Text { css(".token[data-sign='{sign}'] {part}") }

pub fn hand_of(tab: BrowserTab) -> List<Text> { tab.texts(css(".hand .nickname")) }

// For a match that was dealt at random, where a test can't name a card.
pub fn translate_first_ready(tab: BrowserTab) {
  tab.click(card(tab.texts(css(".hand .ready .nickname"))[0]))
}

// Translates a card, wagers 2, and plays up to the verdict on the last of these cards.
pub fn play_deal(tab: BrowserTab, translated: Str, cards: [Str]) {
  tab.click(card(translated))
  tab.click("Wager 2")
  for round, name in cards {
    if round > 0 { tab.click("Next round") }
    tab.click(card(name))
  }
}

// Opens the pencil's buttons for a sign, unless they're open already.
pub fn pin(tab: BrowserTab, name: Str) {
  if tab.attribute(token(name), "aria-pressed") != "true" { tab.click(token(name)) }
}

pub fn guess(tab: BrowserTab, name: Str, value: Value) {
  pin(tab, name)
  tab.click("Guess {value} for {name}")
}

pub fn guess_each(tab: BrowserTab, guesses: [(Str, Value)]) {
  for (name, value) in guesses { guess(tab, name, value) }
}

// The guesses in the saved match, as in "Tree 5", in the order of the deck.
pub fn saved_guesses(tab: BrowserTab) -> List<Text> {
  saved = tab.stored(:local, "match") else panic("no match is saved")
  game = json.try_decode<Game>(saved) else panic("the save can't be read")
  deck.filter_map(sign => game.pencil.guess_at(sign).map(value => "{nickname(sign)} {value}"))
}

// One row of the results, as in "58 | 82 | 74".
pub fn score_row(tab: BrowserTab, title: Str) -> Text {
  cells = tab.texts(css(".results tbody :is(th, td)"))
  at = cells.find(Text(title)) else panic("the results have no such row")
  cells[at + 1..at + 4].join(" | ")
}

// Lets the second-tap rule run out, so that the next press counts whatever has come under it.
pub fn wait_out_second_tap() { wait(1s) }

// Lets any slide, fade or scroll come to rest, so that what's measured next is where it will stay.
pub fn wait_for_motion(time: Duration = 1s) { wait(time) }
