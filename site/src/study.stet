// Which sign the player is looking up in the notebook.
import ./cipher { Sign }
import ./notebook { Comparison }
import ./session
import ./sign_facts { is_deciphered, standings_against }

// A sign can be pointed at in two places: its token in the chart, and its card in the hand.
pub type Pointed = token(Sign) | card(Sign)

pub var pointed: Pointed? = none
pub var pinned: Sign? = none

pub live subject: Sign? = match @pointed {
  some(:token(sign) | :card(sign)) => sign
  none => @pinned
}

// How each sign of the deck stands against the subject. It's empty if there's no subject.
pub live standings: List<Comparison> = match @subject {
  some(sign) => standings_against(session.notes, sign)
  none => []
}

// The pinned sign, if its value can be guessed.
pub live guessable: Sign? = match @pinned {
  some(sign) if session.current.phase != :revealed and not is_deciphered(session.possible[sign]) =>
    sign
  else => none
}

pub fn point_at(place: Pointed?) { @pointed = place }

pub fn toggle_pin(sign: Sign) {
  @pinned = if @pinned == sign { none } else { sign }
  @pointed = none
}

pub fn unpin() { @pinned = none }

// A card that has been played never hears the pointer leave it. So each move but a guess clears
// the subject, which also leaves the whole chart in view while it changes.
task clear_after_each_move {
  restart on session.current.phase, session.evidence, session.current.your_hand()

  @pointed = none
  @pinned = none
}
