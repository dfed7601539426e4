// Shows the page two matches that differ only in their secrets, and expects it to look the same.
import json { Json }
import random { Rng }
import test_tabs { BrowserTab, css, open_tab }
import ./cipher { Cipher, Sign, deck }
import ./deals { Deal, rounds_before }
import ./evidence { Clue, Round }
import ./game { Game, Phase }
import ./matches { guessing_match }
import ./opening { show }
import ./pencil { Pencil }
import ./sealing { Reading }
import ./search { find_cipher }
import ./seats { BySeat, Seat, rivals }
import ./steps { token_of }

with test_tabs

// A saved match, with its secrets open to editing.
data Save {
  seed: u32,
  cipher: Cipher,
  clues: BySeat<List<Clue>>,
  hands: BySeat<List<Sign>>,
  wagers: List<BySeat<Size>>,
  rounds: List<Round>,
  deal: Deal,
  leader: Seat,
  phase: Phase,
  pencil: Pencil,
  readings: BySeat<Reading>?,
}

Save is Json

// Another match that the player could be in. The rivals show the same cards, but the cipher, their
// clues, the rest of their hands and the deals to come are drawn afresh.
fn twin_of(game: Game, edit rng: Rng) -> Game {
  var save = json.try_decode<Save>(json.encode(game)) else panic("a Save is out of date")
  save.seed = u32(rng.below(1 << 32))

  played = game.rounds[rounds_before(game.deal)..].flat_map(
    round => Seat.all.map(seat => round.cards.at(seat))
  )
  seen = game.your_hand() + played + game.face_up_cards()
  var unseen = deck.filter(sign => not seen.has(sign))
  for _ in 0..5000 {
    save.cipher = find_cipher(game.your_evidence(), [], edit rng) else panic("the real cipher fits")
    rng.shuffle(edit unseen)
    var pile = copy unseen
    for seat in rivals {
      // The shown card goes first, since of equally good cards a rival plays the first.
      var hand = List<Sign>()
      if game.phase == :playing and game.face_up(seat) is some(shown) { hand.push(shown) }
      while hand.size < game.your_hand().size {
        hand.push(pile.pop() else panic("the deck ran out"))
      }

      save.hands.at(seat) = hand
      signs = rng.sample(deck, save.clues.at(seat).size)
      save.clues.at(seat) = signs.map(sign => Clue { sign, value: save.cipher.value(sign) })
    }

    twin = json.try_decode<Game>(json.encode(save)) else panic("that match breaks a rule")
    if twin.face_up_cards() == game.face_up_cards() { return twin }
  }

  panic("no other hands make the rivals show these cards")
}

// All that can be read or heard, with one sign looked up, and then with the rounds listed.
fn words_on(tab: BrowserTab, subject: Sign) -> List<Text> {
  tab.press_in(token_of(subject), "enter")
  with_entry = tab.screen()
  tab.press_in(token_of(subject), "enter")
  tab.click("Rounds")
  with_rounds = tab.screen()
  tab.click("Order")
  [with_entry, with_rounds, "{tab.count(css("main *"))} elements"]
}

test "until the end, no word on the page depends on a secret" {
  set_time_limit(240s)
  seed = each(90..93)
  var rng = random.new(seed)
  tab = open_tab("/")
  for move, game in guessing_match(u32(seed)) {
    subject = deck[move % deck.size]
    show(tab, game)
    real = words_on(tab, subject)
    show(tab, twin_of(game, edit rng))
    if game.phase == :revealed {
      expect words_on(tab, subject) != real
    } else {
      expect words_on(tab, subject) == real
    }
  }
}

const looks: List<Text> = ["class", "style", "d", "transform", "fill", "title"]

// The attributes that decide how this element and all those inside it look.
fn looks_of(tab: BrowserTab, element: Str) -> List<Text> {
  var found = looks.map(name => "{element} {name}={tab.attribute(css(element), name) else ""}")
  for child in 1..=tab.count(css("{element} > *")) {
    found.append(looks_of(tab, "{element} > :nth-child({child})"))
  }

  found
}

test "nor does any color, shape or place" {
  set_time_limit(240s)
  phase = each(Phase.playing, Phase.judged, Phase.reading)
  game = guessing_match(93).last_where(state => state.phase == phase)
    else panic("a match has each phase")
  var rng = random.new(93)
  tab = open_tab("/")
  show(tab, game)
  real = looks_of(tab, "main")
  show(tab, twin_of(game, edit rng))
  expect looks_of(tab, "main") == real
}
