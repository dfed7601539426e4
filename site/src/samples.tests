// Short ways for the tests to write signs and rounds.
import random
import ./cipher { Cipher, Sign, Value }
import ./evidence { Clue, Round, judge }
import ./seats { BySeat }

// These give the sign that has a value under `Cipher.in_order`.
pub fn wedge(value: Value) -> Sign { value - 1 }
pub fn tide(value: Value) -> Sign { value + 8 }
pub fn star(value: Value) -> Sign { value + 17 }

pub fn played(you: Sign, okoro: Sign, vance: Sign) -> Round {
  judge(Cipher.in_order(), BySeat { you, okoro, vance })
}

pub fn shuffled(seed: Int) -> Cipher {
  var rng = random.new(seed)
  Cipher.shuffled(edit rng)
}

pub fn clue(sign: Sign) -> Clue { Clue { sign, value: Cipher.in_order().value(sign) } }
