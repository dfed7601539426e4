// Helpers that find, use and read the parts of the page by name. screen.tests goes by place.
import json
import test_tabs { BrowserTab, css }
import ./cipher { Value, deck }
import ./game { Game }
import ./samples { sign_named }
import ./signs { nickname }

pub fn card(name: Str) -> Text { css(".hand button", showing: name) }

pub fn token(name: Str) -> Text { css(".token[data-sign='{sign_named(name)}']") }

pub fn hand_of(tab: BrowserTab) -> List<Text> { tab.texts(css(".hand .nickname")) }

// Opens the pencil's buttons for a sign, unless they're open already.
pub fn pin(tab: BrowserTab, name: Str) {
  if tab.attribute(token(name), "aria-pressed") != "true" { tab.click(token(name)) }
}

pub fn guess(tab: BrowserTab, name: Str, value: Value) {
  pin(tab, name)
  tab.click("Guess {value} for {name}")
}

pub fn guess_each(tab: BrowserTab, guesses: [(Str, Value)]) {
  for (name, value) in guesses { guess(tab, name, value) }
}

// The guesses in the saved match, as in "Tree 5", in the order of the deck.
pub fn saved_guesses(tab: BrowserTab) -> List<Text> {
  saved = tab.stored(:local, "match") else panic("no match is saved")
  game = json.try_decode<Game>(saved) else panic("the save can't be read")
  deck.filter_map(sign => game.pencil.guess_at(sign).map(value => "{nickname(sign)} {value}"))
}

// One row of the results, as in "58 | 82 | 74".
pub fn score_row(tab: BrowserTab, title: Str) -> Text {
  cells = tab.texts(css(".results tbody :is(th, td)"))
  at = cells.find(Text(title)) else panic("the results have no such row")
  cells[at + 1..at + 4].join(" | ")
}
