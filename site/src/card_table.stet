// The table: each scholar's standing and card, then the prompt, and then the player's hand.
import ./cards { Card, CardBack }
import ./company { Company }
import ./deals { deal_count, rounds_in }
import ./hand { Hand }
import ./help { Odds, Primer }
import ./last_step { ReadingCounts, Seal }
import ./prompt { Prompt }
import ./seats { Seat }
import ./session
import ./wording { wager_outcome }

const left_to_right: List<Seat> = [:okoro, :you, :vance]

pub view CardTable() {
  <section class="card-table" aria-label="The table">
    <Progress/>
    <Company/>
    <div class="cloth">
      <Places/>
      <Prompt/>
      if session.current.phase == :reading { <Seal/> } else { <Hand key={session.current.deal}/> }
    </div>
  </section>
}

view Places() {
  live phase = session.current.phase

  <div class="places">
    for seat in left_to_right {
      <div class="place {seat.name}" role="group" aria-label={seat.title}>
        <Standing seat={seat}/>
        if @phase is :playing | :judged | :scored { <div class="spot"><Spot seat={seat}/></div> }
      </div>
    }
    if @phase == :translating { <div class="spot advice"><Primer/></div> }
    if @phase == :wagering { <div class="spot advice"><Odds/></div> }
    if @phase == :reading { <div class="spot advice"><ReadingCounts/></div> }
  </div>
}

view Progress() {
  live game = session.current
  live rounds = rounds_in(@game.deal)
  live round = @rounds - @game.rounds_left() + (if @game.phase == :playing { 1 } else { 0 })

  <h2 class="progress">
    if @game.phase == :reading { "The reading" } else { "Deal {@game.deal} of {deal_count}" }
    if @game.phase is :playing | :judged { " · Round {@round} of {@rounds}" }
  </h2>
}

view Standing(seat: Seat) {
  live game = session.current
  live wins = @game.wins_of(seat, @game.deal)

  <div class="standing">
    <p>
      <b>{seat.title}</b>
      <span class="score">{@game.score_of(seat).with_noun("point", "points")}</span>
    </p>
    if @game.wager_of(seat, @game.deal) is some(wager) {
      <p class="stake">"Won {@wins}, wagered {wager}"</p>
      <p class="pips">
        for pip in 0..max(wager, @wins) {
          <i class.won={pip < @wins} class.extra={pip >= wager}></i>
        }
      </p>
    } else {
      <p class="stake">"No wager yet"</p>
    }
  </div>
}

// What lies in front of a scholar: a card, an empty place for one, or the points from the deal.
view Spot(seat: Seat) {
  live game = session.current
  live face_up = @game.face_up(seat)
  live is_highest = @game.judged_round().map(round => round.is_highest.at(seat))

  if @face_up is some(sign) {
    <div class="played" class.highest={@is_highest == true} class.beaten={@is_highest == false}>
      <Card
        sign={sign}
        values={session.possible[sign]}
        guess={session.pencil.guess_at(sign)}
        is_clashing={session.is_clashing(sign)}
      />
      if @is_highest == true { <span class="ribbon">"Highest"</span> }
    </div>
  } else if @game.phase == :scored {
    wager = @game.wager_of(seat, @game.deal) else return
    <p class="earned">
      <b>"+{@game.points_of(seat, @game.deal)}"</b>
      <span>{wager_outcome(wager, @game.wins_of(seat, @game.deal))}</span>
    </p>
  } else if @game.phase == :playing and seat != :you {
    <div class="face-down"><CardBack/></div>
  } else {
    <div class="vacant"></div>
  }
}
