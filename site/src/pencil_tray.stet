// The buttons and the keys for guessing a sign's value, and the news of what a guess rubbed out.
import ./cards { Chip }
import ./cipher { Sign }
import ./focus
import ./pencil { can_guess }
import ./session
import ./signs { nickname }
import ./wording { pencil_news }

pub view PencilNews(...p) {
  <p class="pencil-news" role="status" ...>{pencil_news(session.pencil.erased)}</p>
}

pub view Tray(sign: Sign, ...div) {
  live guess = session.pencil.guess_at(sign)

  <div
    class="tray"
    id={focus.tray_id}
    role="group"
    tabindex="-1"
    aria-label="Guess {nickname(sign)}"
    on.keydown={
      if event.key == "Escape" { focus.close_tray(sign) } else { guess_by_key(sign, event) }
    }
    ...
  >
    <span class="question">"Guess "<Chip sign={sign}/></span>
    <span class="values">
      for index, value in session.possible[sign] key value {
        <button
          id={focus.value_id(index)}
          aria-label="Guess {value} for {nickname(sign)}"
          aria-pressed={@guess == value}
          on.click={session.guess(sign, value)}
        >
          "{value}"
        </button>
      }
    </span>
    <span class="endings">
      if @guess is not none {
        <button class="ghost" on.click={session.rub_out(sign)}>"Rub out"</button>
      }
      <button class="ghost" on.click={focus.close_tray(sign)}>"Done"</button>
    </span>
  </div>
}

// A digit guesses that value, and Delete or Backspace rubs the guess out.
pub fn guess_by_key(sign: Sign, event: KeyEvent) {
  if event.ctrl or event.alt or event.meta { return }
  beads = session.possible[sign]
  if event.key is "Delete" | "Backspace" and session.pencil.guess_at(sign) is not none {
    event.prevent_default()
    session.rub_out(sign)
  } else if beads.first_where(bead => "{bead}" == event.key) is some(value)
      and can_guess(beads, value) {
    event.prevent_default()
    session.guess(sign, value)
  }
}
