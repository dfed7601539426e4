// What the newest round added to the notebook.
import ./cipher { Sign, Value, deck }
import ./evidence { Evidence }
import ./notebook { Notebook }
import ./signs { nickname }
import ./wording { listed }

const most_named = 3

// Sums up the evidence's last round, by comparing the notebook with and without it.
pub fn findings(evidence: Evidence) -> Text {
  before = Notebook(Evidence { ..evidence, rounds: evidence.rounds[..evidence.rounds.size - 1] })
  after = Notebook(evidence)

  var ruled_out = 0, deciphered = List<(Sign, Value)>()
  for sign in deck {
    (was, now) = (before.possible_values(sign), after.possible_values(sign))
    ruled_out += was.size - now.size
    if was.size > 1 and now is [value] { deciphered.push((sign, value)) }
  }

  if deciphered.size > most_named { return "A breakthrough: {deciphered.size} signs deciphered!" }
  if not deciphered.is_empty() {
    readings = deciphered.map(((sign, value)) => "{nickname(sign)} is {value}")
    return "Deciphered: {listed(readings, "and")}!"
  }

  if ruled_out == 0 { return "Your notebook rules out no more values." }
  "Your notebook rules out {ruled_out.with_noun("more value", "more values")}."
}
