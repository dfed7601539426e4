// Says what has just happened and what to do next, and has the buttons for doing it.
import ./deals { deal_count, rounds_in }
import ./findings { findings }
import ./scoring { exact_bonus, near_bonus }
import ./sealing { right_reward, wrong_cost }
import ./seats { Seat }
import ./session
import ./wording { settled_news, verdict }

pub view Prompt() {
  live game = session.current
  live news = settled_news(session.pencil.erased)

  // This takes the focus when one of its buttons goes, so that Tab leads on to the hand.
  <div class="prompt" id="prompt" tabindex="-1">
    <div role="status">
      <Message/>
      if @game.phase is :wagering | :judged and @news != "" { <p class="settled">{@news}</p> }
    </div>
    match @game.phase {
      :wagering => <Wagers most={rounds_in(@game.deal)}/>
      :judged => <button class="primary" autofocus on.click={session.gather()}>
        if @game.rounds_left() == 0 { "Score the deal" } else { "Next round" }
      </button>
      :scored => <button class="primary" autofocus on.click={session.close_deal()}>
        if @game.deal == deal_count { "On to the reading" } else { "Next deal" }
      </button>
      else => {}
    }
  </div>
}

view Message() {
  live game = session.current

  match @game.phase {
    :translating => {
      <h3>"Choose one of your cards to translate."</h3>
      if @game.deal == 1 {
        <p>
          "Each script numbers its cards from 1 to 9, but nobody can read them. "
          "A card's label shows what you know of its worth so far."
        </p>
      } else {
        <p>"A new hand, but every sign keeps its value. Only you will see the translation."</p>
      }
    }
    :wagering => {
      <h3>"How many of the {rounds_in(@game.deal)} rounds will you win?"</h3>
      <p>"Exactly right earns {exact_bonus} points. Two of your cards can stay unplayed."</p>
    }
    :playing => {
      <h3>{lead_message(@game.leader).0}</h3>
      <p>{lead_message(@game.leader).1}</p>
    }
    :judged => if @game.judged_round() is some(round) {
      <h3>{verdict(round)}</h3>
      <p>{findings(session.evidence)}</p>
    }
    :scored => {
      <h3>"Deal {@game.deal} is over."</h3>
      <p>
        "A point for each win, plus {exact_bonus} for an exact wager or {near_bonus} for one off."
      </p>
    }
    :reading | :revealed => {
      <h3>"Stake your reading of the inscription."</h3>
      <p>
        "Each right sign earns {right_reward} points, each wrong one costs {wrong_cost}, and a blank "
        "earns nothing. Until you seal, you can still guess any open sign in your notebook."
      </p>
    }
  }
}

table lead_message(leader: Seat) -> (Str, Str) {
  :you   => ("You lead. Play a card.", "Both rivals' cards stay face down until you do.")
  :okoro => ("You're last. Play a card.", "The highest card wins the round, whatever its script.")
  :vance => ("Vance leads. Play a card.", "Okoro's card stays face down until you do.")
}

view Wagers(most: Size) {
  <div class="wagers" role="group" aria-label="Your wager">
    for wins in 0..=most {
      <button aria-label="Wager {wins}" on.click={session.wager(wins)}>"{wins}"</button>
    }
  </div>
}
