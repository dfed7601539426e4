// Helpers that write signs, clues, rounds and ciphers in a few words.
import random
import ./cipher { Cipher, Sign, Value, deck }
import ./evidence { Clue, Round, judge }
import ./seats { BySeat }
import ./signs { nickname }

pub fn sign_named(name: Str) -> Sign {
  deck.first_where(sign => nickname(sign) == name) else panic("no sign has that name")
}

// These give the sign that has a value under `Cipher.in_order`.
pub fn wedge(value: Value) -> Sign { value - 1 }
pub fn tide(value: Value) -> Sign { value + 8 }
pub fn star(value: Value) -> Sign { value + 17 }

pub fn played(you: Sign, okoro: Sign, vance: Sign) -> Round {
  judge(Cipher.in_order(), BySeat { you, okoro, vance })
}

pub fn shuffled(seed: Int) -> Cipher {
  var rng = random.new(seed)
  Cipher.shuffled(edit rng)
}

pub fn clue(sign: Sign) -> Clue { Clue { sign, value: Cipher.in_order().value(sign) } }
