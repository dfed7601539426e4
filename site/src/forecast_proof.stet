// A proof about the word under a card. Nothing calls it. It has this file to itself because it
// plays a card on a match, which package.stet lets no code but the session's do.
import ./cipher { Sign }
import ./forecast { forecast }
import ./game { Game }
import ./notebook { Notebook }

// In a real match, a card that's marked "wins" does win its round, and one marked "loses" doesn't.
pub fn forecast_comes_true(edit game: Game, card: Sign) -> Bool {
  claim result

  if not game.can_play(card) { return true }
  spec cipher = game.secret()
  notebook = Notebook(game.your_evidence())
  shown = game.face_up_cards()
  word = forecast(notebook, card, shown)
  prove notebook.admits(cipher)
  prove if word == :loses {
    any other in shown { cipher.value(other) > cipher.value(card) }
  }

  prove if word == :wins {
    every other in shown { cipher.value(other) <= cipher.value(card) }
  }

  prove if word == :wins { shown.size == 2 or cipher.value(card) == 9 }
  (yours, okoros, vances) = (game.face_up(:you), game.face_up(:okoro), game.face_up(:vance))
  prove yours is none
  prove every other in shown { okoros == other or vances == other }
  prove if shown.size == 2 {
    okoros is some(a) and shown.has(a) and vances is some(b) and shown.has(b)
  }

  game.play(card)
  round = game.rounds[game.rounds.size - 1]
  prove round.fits(cipher) and round.cards.you == card
  prove okoros is none or okoros == round.cards.okoro
  prove vances is none or vances == round.cards.vance
  if round.is_highest.you { word.label != "loses" } else { word.label != "wins" }
}
