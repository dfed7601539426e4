// Which sign the player is looking up in the notebook.
import ./cipher { Sign }
import ./notebook { Comparison }
import ./readings { standings_against }
import ./session

var pointed: Sign? = none
pub var pinned: Sign? = none

pub live subject: Sign? = if @pointed is none { @pinned } else { @pointed }

// How each sign of the deck stands against the subject. It's empty if there's no subject.
pub live standings: List<Comparison> = match @subject {
  some(sign) => standings_against(session.notes, sign)
  none => []
}

pub fn point_at(sign: Sign?) { @pointed = sign }

pub fn toggle_pin(sign: Sign) {
  @pinned = if @pinned == sign { none } else { sign }
  @pointed = none
}

// A card that has been played never hears the pointer leave it. So each move clears the subject,
// which also leaves the whole chart in view while it changes.
task clear_after_each_move {
  restart on session.current

  @pointed = none
  @pinned = none
}
