// The rules of the game, in brief on the empty table, and in full in a dialog.
import widgets/dialog
import ./cipher { all_values }
import ./rival { chance_at }
import ./scoring { exact_bonus, near_bonus }
import ./sealing { right_reward, wrong_cost }

pub view Primer() {
  <ol class="primer">
    <li><b>"Translate"</b>"one card of your hand, in secret."</li>
    <li><b>"Wager"</b>"on how many rounds you'll win."</li>
    <li><b>"Play"</b>"a card each. You're told only which was highest."</li>
  </ol>
}

pub view Odds() {
  <figure class="odds">
    <ol>
      for value in all_values {
        percent = chance_at(value) * 100.0
        <li>
          <b>"{value}"</b>
          <i style.height="{percent * 0.45}%"></i>
          <span>
            if percent < 1.0 { "<1%" } else { "{percent.to_fixed(0)}%" }
          </span>
        </li>
      }
    </ol>
    <figcaption>"How often each value wins against two random cards"</figcaption>
  </figure>
}

pub view HowToPlay(on.close) {
  <dialog.Dialog class="how-to-play light" aria-label="How to play" on.close={on.close()}>
    <h2 tabindex="-1" autofocus>"How to play"</h2>
    <p>
      "You and two rivals have dug up 27 clay cards: the values 1 to 9, once in each of three "
      "scripts. A sign keeps its value for the whole match. Its nickname means nothing. "
      "Each of you arrives knowing one sign of each script."
    </p>
    <p>
      "There are four deals, of 4, 5, 6 and 7 rounds, and then a reading. The most points wins."
    </p>
    <ol>
      <li>
        <b>"Translate."</b>" Each scholar secretly learns the value of one card in their hand."
      </li>
      <li>
        <b>"Wager"</b>" on how many rounds you'll win. You hold two more cards than you'll play."
      </li>
      <li>
        <b>"Play"</b>
        " any card each round. The highest wins, and cards that tie for highest all win. The winner "
        "leads next, or in a tie, whichever winner played first. Play goes Okoro, Vance, you."
      </li>
      <li>
        <b>"Score"</b>
        " a point for each win, plus {exact_bonus} if your wager was exact, or {near_bonus} if it "
        "was one off."
      </li>
    </ol>
    <p>
      <b>"Your hand runs from lowest to highest,"</b>
      " left to right, as far as your notebook knows. A card that isn't deciphered lies midway "
      "between the least and the most that it could be worth, so its place tells you nothing new. "
      "Cards that come out level go Wedge, Tide, Star."
    </p>
    <p>
      <b>"Pencil in guesses."</b>
      " Click or tap a sign in your notebook and choose one of its beads, or Tab to it and type the "
      "value. Change a guess or rub it out until you seal. It's rubbed out for you if it's ruled "
      "out, if its sign is deciphered, or if you guess that value again in the same script. Two "
      "guesses that go against a known comparison are kept, and marked as a clash."
    </p>
    <p>
      <b>"Seal your reading."</b>
      " After the last deal, each scholar stakes their deciphered signs and their guesses. Each "
      "right sign earns {right_reward} points, each wrong one costs {wrong_cost}, and a blank earns "
      "nothing. You see your rivals' readings once yours is sealed."
    </p>
    <p>
      <b>"Your notebook never guesses."</b>
      " It states only what follows from your translations and the completed rounds, whatever you "
      "pencil in."
    </p>
    <p>
      <b>"Your rivals never peek."</b>
      " They go by their own translations and the same rounds, and choose their cards before any "
      "is shown. Seeing the cards ahead of yours is your advantage."
    </p>
    <button class="primary" on.click={on.close()}>"Back to the table"</button>
  </dialog.Dialog>
}
