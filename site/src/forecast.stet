// What the notebook can promise about a card, against those that are already face up.
import ./bounds { above, at_least }
import ./cipher { Cipher, Sign, script_size }
import ./game { Game }
import ./notebook { Notebook }
import ./seats { rivals }

pub table Forecast | label: Str {
  wins             | "wins"
  loses            | "loses"
  holds            | "top so far"
  unsure           | "unsure"
}

pub fn forecast(notebook: Notebook, card: Sign, face_up: [Sign]) -> Forecast {
  claim every cipher: Cipher {
    is_beaten = face_up.any(other => cipher.value(other) > cipher.value(card))
    if notebook.admits(cipher) and result != :unsure { is_beaten == (result == :loses) }
  }

  claim every cipher: Cipher {
    if notebook.admits(cipher) and result == :wins { face_up.size == 2 or cipher.value(card) == 9 }
  }

  claim every cipher: Cipher {
    if notebook.admits(cipher) and result.label == "top so far" {
      every other in face_up { cipher.value(other) <= cipher.value(card) }
    }
  }

  if notebook.possible_values(card) == [script_size] { return :wins }
  if face_up.any(other => notebook.rules_out(at_least(card, other))) { return :loses }

  // A tie is a win too, so it's enough that no card can be above this one.
  is_top = face_up.all(other => notebook.rules_out(above(other, card)))
  if face_up.is_empty() or not is_top { return :unsure }
  if face_up.size == rivals.size { :wins } else { :holds }
}

// In a real match, a card that's marked "wins" does win its round, and one marked "loses" doesn't.
// Nothing calls this: it's here to be proved.
pub fn forecast_comes_true(edit game: Game, card: Sign) -> Bool {
  claim result

  if not game.can_play(card) { return true }
  spec cipher = game.secret()
  notebook = Notebook(game.your_evidence())
  shown = game.face_up_cards()
  word = forecast(notebook, card, shown)
  prove notebook.admits(cipher)
  prove if word == :loses {
    any other in shown { cipher.value(other) > cipher.value(card) }
  }

  prove if word == :wins {
    every other in shown { cipher.value(other) <= cipher.value(card) }
  }

  prove if word == :wins { shown.size == 2 or cipher.value(card) == 9 }
  (yours, okoros, vances) = (game.face_up(:you), game.face_up(:okoro), game.face_up(:vance))
  prove yours is none
  prove every other in shown { okoros == other or vances == other }
  prove if shown.size == 2 {
    okoros is some(a) and shown.has(a) and vances is some(b) and shown.has(b)
  }

  game.play(card)
  round = game.rounds[game.rounds.size - 1]
  prove round.fits(cipher) and round.cards.you == card
  prove okoros is none or okoros == round.cards.okoro
  prove vances is none or vances == round.cards.vance
  if round.is_highest.you { word.label != "loses" } else { word.label != "wins" }
}
