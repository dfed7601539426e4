// Pairs of guesses that go against a comparison that the notebook states.
import ./cipher { Cipher, Sign, Value, deck_size }
import ./notebook { Comparison, Notebook }
import ./pencil { Pencil }

pub data Guess { sign: Sign, value: Value }

// `stated` is how the first sign stands against the second, which comes later in the deck.
pub data Clash { first: Guess, second: Guess, stated: Comparison }

pub fn Clash.involves(self, sign: Sign) -> Bool { @first.sign == sign or @second.sign == sign }

pub fn find_clashes(pencil: Pencil, notebook: Notebook) -> List<Clash> {
  claim every clash: Clash {
    Clash { first, second, stated } = clash
    result.has(clash)
      == (first.sign < second.sign
        and pencil.guess_at(first.sign) == first.value
        and pencil.guess_at(second.sign) == second.value
        and stated == notebook.compare(first.sign, second.sign)
        and not stated.holds(first.value, second.value))
  }

  // Two guesses that could both be right are never marked.
  claim every cipher: Cipher {
    every clash in result {
      if notebook.admits(cipher) and cipher.value(clash.first.sign) == clash.first.value {
        cipher.value(clash.second.sign) != clash.second.value
      }
    }
  }

  var found = List<Clash>()
  for a in 0..deck_size {
    first = Guess { sign: a, value: pencil.guess_at(a) else continue }
    for b in a + 1..deck_size {
      second = Guess { sign: b, value: pencil.guess_at(b) else continue }
      stated = notebook.compare(a, b)
      if stated != :unknown and stated != guessed_comparison(first.value, second.value) {
        found.push(Clash { first, second, stated })
      }
    }
  }

  found
}

fn guessed_comparison(a: Value, b: Value) -> Comparison {
  if a > b { :higher } else if a < b { :lower } else { :equal }
}
