// Most page tests play the match that seed 1 deals, and work out their answers from this key.
//
//            1      2      3     4      5     6       7      8      9
//     Wedge  Mill   Tent   Rake  Cross  Tree  Bolt    Gate   Flag   Bow
//     Tide   Knot   Shell  Fish  Jar    Boat  Moon    Reed   Eye    Wave
//     Star   Crane  Kite   Moth  Twins  Dart  Throne  Ladle  Crown  Sail
//
// The player arrives knowing Bow, Reed and Dart. In the first deal, `matches.step` translates Rake
// and wagers 2, Okoro wagers 1 and Vance wagers 2. In the order of the seats, the rounds are:
//
//     Rake Bolt Moon,  Tree Eye Crown,  Wave Throne Tent,  Reed Mill Twins
import json
import test_tabs { BrowserTab, css, open_tab }
import ./cipher { Sign, Value, deck }
import ./deals { Deal }
import ./game { Game, Phase }
import ./matches { game_at }
import ./samples { sign_named }
import ./signs { nickname }

pub fn open_at(deal: Deal, phase: Phase) -> BrowserTab {
  tab = open_tab("/")
  show(tab, game_at(1, deal, phase))
  tab
}

pub fn show(tab: BrowserTab, game: Game) { tab.store(:local, "match", json.encode(game)) }

pub fn card(name: Str) -> Text { css(".hand button", showing: name) }

pub fn hand_of(tab: BrowserTab) -> List<Text> { tab.texts(css(".hand .nickname")) }

pub fn token(name: Str) -> Text { css(".token[data-sign='{sign_named(name)}']") }

// Opens the pencil's buttons for a sign, unless they're open already.
pub fn pin(tab: BrowserTab, name: Str) {
  if tab.attribute(token(name), "aria-pressed") != "true" { tab.click(token(name)) }
}

pub fn guess(tab: BrowserTab, name: Str, value: Value) {
  pin(tab, name)
  tab.click("Guess {value} for {name}")
}

pub fn guess_each(tab: BrowserTab, guesses: [(Str, Value)]) {
  for (name, value) in guesses { guess(tab, name, value) }
}

// The guesses in the saved match, as in "Tree 5", in the order of the deck.
pub fn saved_guesses(tab: BrowserTab) -> List<Text> {
  saved = tab.stored(:local, "match") else panic("no match is saved")
  game = json.try_decode<Game>(saved) else panic("the save can't be read")
  deck.filter_map(sign => game.pencil.guess_at(sign).map(value => "{nickname(sign)} {value}"))
}

// One row of the results, as in "58 | 82 | 74".
pub fn score_row(tab: BrowserTab, title: Str) -> Text {
  cells = tab.texts(css(".results tbody :is(th, td)"))
  at = cells.find(Text(title)) else panic("the results have no such row")
  cells[at + 1..at + 4].join(" | ")
}
