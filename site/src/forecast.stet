// What the notebook can promise about a card, against those that are already face up.
// forecast_proof.stet shows that the promise is kept in a real match.
import ./bounds { above, at_least }
import ./cipher { Cipher, Sign, script_size }
import ./notebook { Notebook }
import ./seats { rivals }

pub table Forecast | label: Str {
  wins             | "wins"
  loses            | "loses"
  holds            | "top so far"
  unsure           | "unsure"
}

pub fn forecast(notebook: Notebook, card: Sign, face_up: [Sign]) -> Forecast {
  claim every cipher: Cipher {
    is_beaten = face_up.any(other => cipher.value(other) > cipher.value(card))
    if notebook.admits(cipher) and result != :unsure { is_beaten == (result == :loses) }
  }

  claim every cipher: Cipher {
    if notebook.admits(cipher) and result == :wins { face_up.size == 2 or cipher.value(card) == 9 }
  }

  claim every cipher: Cipher {
    if notebook.admits(cipher) and result.label == "top so far" {
      every other in face_up { cipher.value(other) <= cipher.value(card) }
    }
  }

  if notebook.possible_values(card) == [script_size] { return :wins }
  if face_up.any(other => notebook.rules_out(at_least(card, other))) { return :loses }

  // A tie is a win too, so it's enough that no card can be above this one.
  is_top = face_up.all(other => notebook.rules_out(above(other, card)))
  if face_up.is_empty() or not is_top { return :unsure }
  if face_up.size == rivals.size { :wins } else { :holds }
}
