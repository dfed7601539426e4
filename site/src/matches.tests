// Helpers that play a match without a page, in a fixed way or at random.
import random
import ./cipher { deck }
import ./deals { Deal, rounds_in }
import ./game { Game, Phase }
import ./notebook { Notebook }

// Makes the next move for a player who always takes the first card, and wagers on two wins.
pub fn step(edit game: Game) {
  hand = game.your_hand()
  match game.phase {
    :translating => game.translate(hand.filter(sign => game.can_translate(sign))[0])
    :wagering => game.wager(2)
    :playing => game.play(hand[0])
    :judged => game.gather()
    :scored => game.close_deal()
    :reading | :revealed => game.seal()
  }
}

pub fn game_at(seed: u32, deal: Deal, phase: Phase) -> Game {
  var game = Game(seed)
  while game.deal != deal or game.phase != phase { step(edit game) }

  game
}

// Each state of a match in which the player moves at random, from the first deal to the
// inscription.
pub fn random_match(seed: u32) -> List<Game> {
  play_at_random(seed, (edit _) => {})
}

fn play_at_random(seed: u32, before_move: fn(edit Game)) -> List<Game> {
  var rng = random.new(seed), game = Game(seed), states: List<Game> = [game]
  while game.phase != :revealed {
    before_move(edit game)
    cards = game.your_hand().filter(sign => game.can_translate(sign) or game.can_play(sign))
    match game.phase {
      :translating => game.translate(cards[rng.below(cards.size)])
      :wagering => game.wager(rng.between(0, rounds_in(game.deal)))
      :playing => game.play(cards[rng.below(cards.size)])
      else => step(edit game)
    }

    states.push(game)
  }

  states
}

// Like `random_match`, but before each move the player also guesses a bead or two at random, and
// now and then rubs one out. The rest of the moves are the same.
pub fn guessing_match(seed: u32) -> List<Game> {
  var rng = random.stream(seed, 9)
  play_at_random(seed, (edit game) => {
    notebook = Notebook(game.your_evidence())
    if rng.below(4) == 0 { game.rub_out(deck[rng.below(deck.size)]) }
    for sign in rng.sample(deck, 2) {
      beads = notebook.possible_values(sign)
      game.guess(sign, beads[rng.below(beads.size)])
    }
  })
}
