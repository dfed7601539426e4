// What the newest round added to the notebook.
import ./cipher { Cipher, Sign, Value, deck }
import ./evidence { Evidence }
import ./notebook { Notebook }
import ./sign_facts { is_deciphered, possible_by_sign }
import ./signs { nickname }
import ./wording { listed }

const most_named = 3

data Gain { deciphered: List<(Sign, Value)>, ruled_out: Int }

// Compares the notebook with and without the evidence's last round.
fn gain_from_last_round(evidence: Evidence) -> Gain {
  require not evidence.rounds.is_empty()

  // Each value that's announced is the sign's own, under every cipher that fits the evidence.
  claim every cipher: Cipher {
    if evidence.fits(cipher) {
      every found in result.deciphered { cipher.value(found.0) == found.1 }
    }
  }

  // A sign is announced just when it's this round that deciphers it.
  claim every sign: Sign {
    is_new = is_deciphered(Notebook(evidence).possible_values(sign))
      and Notebook(without_last_round(evidence)).possible_values(sign).size > 1
    result.deciphered.any(found => found.0 == sign) == is_new
  }

  before = possible_by_sign(Notebook(without_last_round(evidence)))
  after = possible_by_sign(Notebook(evidence))

  var ruled_out = 0, deciphered = List<(Sign, Value)>()
  for sign in deck {
    (was, now) = (before[sign], after[sign])
    ruled_out += was.size - now.size
    if was.size > 1 and now is [value] { deciphered.push((sign, value)) }
  }

  Gain { deciphered, ruled_out }
}

fn without_last_round(evidence: Evidence) -> Evidence {
  Evidence { ..evidence, rounds: evidence.rounds[..evidence.rounds.size - 1] }
}

// Sums up the evidence's last round.
pub fn findings(evidence: Evidence) -> Text {
  Gain { deciphered, ruled_out } = gain_from_last_round(evidence)
  if deciphered.size > most_named { return "A breakthrough: {deciphered.size} signs deciphered!" }
  if not deciphered.is_empty() {
    phrases = deciphered.map(((sign, value)) => "{nickname(sign)} is {value}")
    return "Deciphered: {listed(phrases, "and")}!"
  }

  if ruled_out == 0 { return "Your notebook rules out no more values." }
  "Your notebook rules out {ruled_out.with_noun("more value", "more values")}."
}
