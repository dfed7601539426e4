// Helpers that open the page on a match, and put another match in front of it.
//
// Most page tests play the sample match, which seed 1 deals, and work out their answers from this.
//
//            1      2      3     4      5     6       7      8      9
//     Wedge  Mill   Tent   Rake  Cross  Tree  Bolt    Gate   Flag   Bow
//     Tide   Knot   Shell  Fish  Jar    Boat  Moon    Reed   Eye    Wave
//     Star   Crane  Kite   Moth  Twins  Dart  Throne  Ladle  Crown  Sail
//
// The player arrives knowing Bow, Reed and Dart. In the first deal, `matches.step` translates Rake
// and wagers 2, Okoro wagers 1 and Vance wagers 2. In the order of the seats, the rounds are:
//
//     Rake Bolt Moon,  Tree Eye Crown,  Wave Throne Tent,  Reed Mill Twins
import json
import test_tabs { BrowserTab, open_blank_tab }
import ./deals { Deal }
import ./game { Game, Phase }
import ./matches { game_at }

pub type Pointer = finger | mouse

pub const laptop: (Int, Int) = (1366, 768)

// Opens the page in a browser that has this save already, on a touch screen if it's for a finger.
pub fn open_page(
  saved: Str?,
  pointer: Pointer = :mouse,
  size: (Int, Int)? = none,
  is_storage_full: Bool = false,
) -> BrowserTab {
  tab = open_blank_tab()
  if pointer == :finger { tab.add_touch_screen() }
  if size is some((width, height)) { tab.resize(width, height) }
  tab.store(:local, "match", saved)
  tab.set_storage_full(is_storage_full)
  tab.visit("/")
  tab
}

// Opens the sample match, where it first reaches this phase of this deal.
pub fn open_at(
  deal: Deal,
  phase: Phase,
  pointer: Pointer = :mouse,
  size: (Int, Int)? = none,
) -> BrowserTab {
  open_page(json.encode(game_at(1, deal, phase)), pointer, size)
}

// Saves a match as another tab would, so that this one shows it.
pub fn show(tab: BrowserTab, game: Game) { tab.store(:local, "match", json.encode(game)) }

// Saves a match without this tab's hearing of it, so that the tab falls behind.
pub fn save_unheard(tab: BrowserTab, game: Game) {
  tab.store(:local, "match", json.encode(game), is_heard: false)
}
