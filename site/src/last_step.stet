// The step between the last deal's scores and the inscription, where the player seals a reading.
import ./sealing { Reading }
import ./session
import ./wording { stakes }

live draft = Reading(session.notes, session.pencil)

pub view ReadingCounts() {
  <figure class="counts">
    <figcaption>"Your reading"</figcaption>
    <dl>
      <div><dt>"deciphered"</dt><dd>"{@draft.deciphered_count()}"</dd></div>
      <div><dt>"guessed"</dt><dd>"{@draft.guessed_count()}"</dd></div>
      <div><dt>"blank"</dt><dd>"{@draft.blank_count()}"</dd></div>
    </dl>
  </figure>
}

// It lies where the hand was, and doesn't take the focus. So neither a double click nor a second
// Enter on the button before it can seal.
pub view Seal() {
  <div class="seal">
    <p class="at-stake">{stakes(@draft.deciphered_count(), @draft.guessed_count())}</p>
    if not session.clashes.is_empty() {
      <p class="clash-count">
        "Your guesses have {session.clashes.size.with_noun("clash", "clashes")}, but you can seal anyway."
      </p>
    }
    <button class="primary" on.click={session.seal()}>"Seal my reading"</button>
  </div>
}
