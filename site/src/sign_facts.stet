// What the notebook says of each sign: the values that it may have, whether it's deciphered, and
// which signs its entry lists. The views only draw these.
import ./cipher { Cipher, Sign, Value, deck, deck_size }
import ./evidence { Evidence }
import ./notebook { Comparison, Notebook, is_rising }
import ./wording { label_allows, range_label }

// A card's label, a deciphered sign and an entry are true under every cipher that fits the
// evidence.
pub proof fn labels_and_entries_are_true(
  evidence: Evidence,
  cipher: Cipher,
  sign: Sign,
  heading: Comparison,
) {
  require evidence.fits(cipher)

  spec notebook = Notebook(evidence)
  spec values = possible_by_sign(notebook)[sign]
  claim label_allows(range_label(values), cipher.value(sign))
  claim if is_deciphered(values) { values == [cipher.value(sign)] }
  claim every other in relatives(standings_against(notebook, sign), sign, heading) {
    heading.holds(cipher.value(other), cipher.value(sign))
  }
}

// The values that each sign may have, in the order of the deck.
pub fn possible_by_sign(notebook: Notebook) -> List<List<Value>> {
  claim result.size == deck_size
  claim every sign: Sign { result[sign] == notebook.possible_values(sign) }
  claim every cipher: Cipher {
    if notebook.admits(cipher) { allows(result, cipher) }
  }

  deck.map(sign => notebook.possible_values(sign))
}

pub spec fn allows(possible: [List<Value>], cipher: Cipher) -> Bool {
  possible.size == deck_size and every sign: Sign {
    is_rising(possible[sign]) and possible[sign].has(cipher.value(sign))
  }
}

// A deciphered sign has a solid label, counts toward the notebook's total, and is gilded at the
// end.
pub fn is_deciphered(values: [Value]) -> Bool {
  claim result == (values is [_])

  values.size == 1
}

// How each sign of the deck stands against the subject.
pub fn standings_against(notebook: Notebook, subject: Sign) -> List<Comparison> {
  claim result.size == deck_size
  claim every other: Sign { result[other] == notebook.compare(other, subject) }

  deck.map(other => notebook.compare(other, subject))
}

// The signs that the subject's entry lists under one heading.
pub fn relatives(standings: [Comparison], subject: Sign, heading: Comparison) -> List<Sign> {
  claim every other: Sign {
    result.has(other) == (other != subject and standings.get(other) == heading)
  }

  deck.filter(other => other != subject and standings.get(other) == heading)
}
