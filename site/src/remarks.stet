// The rivals' table talk. It depends only on what everyone can see, so it gives nothing away.
import ./game { Game, differ_only_in_secrets }
import ./seats { Seat }

pub type Mood = calm | pleased | vexed

pub table Reaction | mood: Mood | okoro: Str                            | vance: Str {
  arrived          | :calm      | "Nine values, in three scripts."      | "I know a few. No, I shan't say which."
  needed_win       | :pleased   | "Just as my notes predicted."         | "Never in doubt!"
  unwanted_win     | :vexed     | "Oh dear. I didn't want that one."    | "That was supposed to lose!"
  safe_loss        | :pleased   | "Take it, with my compliments."       | "Lost on purpose, naturally."
  costly_loss      | :vexed     | "I shall have to issue a correction." | "The scribe was plainly drunk."
  exact            | :pleased   | "Method, my friends. Method."         | "I shall publish at once!"
  inexact          | :vexed     | "A most instructive failure."         | "I blame the lamplight."
}

pub fn Reaction.remark(self, seat: Seat) -> Str {
  if seat == :okoro { @okoro } else { @vance }
}

pub fn reaction(game: Game, seat: Seat) -> Reaction? {
  if game.phase == :translating and game.deal == 1 { return :arrived }
  needed = (try game.wager_of(seat, game.deal)) - game.wins_of(seat, game.deal)
  if game.phase == :scored {
    return if needed == 0 { :exact } else { :inexact }
  }

  round = try game.judged_round()
  if round.is_highest.at(seat) {
    return if needed >= 0 { :needed_win } else { :unwanted_win }
  }

  if needed == game.rounds_left() + 1 { return :costly_loss }
  if needed == 0 and game.rounds_left() == 0 { :safe_loss } else { none }
}

// A rival's face and remark both come from its reaction.
pub proof fn reactions_give_nothing_away(a: Game, b: Game, seat: Seat) {
  require differ_only_in_secrets(a, b)

  claim reaction(a, seat) == reaction(b, seat)
}
