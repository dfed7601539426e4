// Short ways for the tests to write signs and rounds.
import random
import ./cipher { Cipher, Sign, Value }
import ./evidence { Clue, Round, judge }
import ./deals { Deal }
import ./game { Game, Phase }
import ./seats { BySeat }

// These give the sign that has a value under `Cipher.in_order`.
pub fn wedge(value: Value) -> Sign { value - 1 }
pub fn tide(value: Value) -> Sign { value + 8 }
pub fn star(value: Value) -> Sign { value + 17 }

pub fn played(you: Sign, okoro: Sign, vance: Sign) -> Round {
  judge(Cipher.in_order(), BySeat { you, okoro, vance })
}

pub fn shuffled(seed: Int) -> Cipher {
  var rng = random.new(seed)
  Cipher.shuffled(edit rng)
}

pub fn clue(sign: Sign) -> Clue { Clue { sign, value: Cipher.in_order().value(sign) } }

// Makes the next move for a player who always takes the first card, and wagers on two wins.
pub fn step(edit game: Game) {
  hand = game.your_hand()
  match game.phase {
    :translating => game.translate(hand.filter(sign => game.can_translate(sign))[0])
    :wagering => game.wager(2)
    :playing => game.play(hand[0])
    :judged => game.gather()
    :scored | :revealed => game.close_deal()
  }
}

pub fn game_at(seed: u32, deal: Deal, phase: Phase) -> Game {
  var game = Game(seed)
  while game.deal != deal or game.phase != phase { step(edit game) }

  game
}
