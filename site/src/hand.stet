// The player's cards.
import ./cards { Card }
import ./cipher { Sign }
import ./session
import ./signs { nickname }
import ./wording { values_in_full }

pub view Hand() {
  <div class="hand" role="group" aria-label="Your hand" key={session.current.deal}>
    for sign in session.current.your_hand() { <HandCard sign={sign}/> }
  </div>
}

view HandCard(sign: Sign) {
  live values = session.possible[sign]
  live can_translate = session.current.can_translate(sign)

  <button
    class="plain"
    class.ready={@can_translate}
    aria-label="Translate {nickname(sign)}, worth {values_in_full(@values)}"
    on.click={session.translate(sign)}
  >
    <Card sign={sign} values={@values}/>
  </button>
}
