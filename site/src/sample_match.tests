// Most page tests play the match that seed 1 deals, and work out their answers from this key.
//
//            1      2      3     4      5     6       7      8      9
//     Wedge  Mill   Tent   Rake  Cross  Tree  Bolt    Gate   Flag   Bow
//     Tide   Knot   Shell  Fish  Jar    Boat  Moon    Reed   Eye    Wave
//     Star   Crane  Kite   Moth  Twins  Dart  Throne  Ladle  Crown  Sail
//
// The player arrives knowing Bow, Reed and Dart. In the first deal, `samples.step` translates Rake
// and wagers 2, Okoro wagers 1 and Vance wagers 2. In the order of the seats, the rounds are:
//
//     Rake Bolt Moon,  Tree Eye Crown,  Wave Throne Tent,  Reed Mill Twins
import json
import test_tabs { BrowserTab, open_tab }
import ./cipher { Sign, deck }
import ./deals { Deal }
import ./game { Game, Phase }
import ./samples { game_at }
import ./signs { nickname }

pub fn open_at(deal: Deal, phase: Phase) -> BrowserTab {
  tab = open_tab("/")
  show(tab, game_at(1, deal, phase))
  tab
}

pub fn show(tab: BrowserTab, game: Game) { tab.store(:local, "match", json.encode(game)) }

pub fn sign_named(name: Str) -> Sign {
  deck.first_where(sign => nickname(sign) == name) else panic("no sign has that name")
}
