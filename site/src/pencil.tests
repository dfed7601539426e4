import json
import random
import ./cipher { all_values }
import ./game { Game }
import ./matches { game_at, step }
import ./samples { sign_named }

fn guesses_in(game: Game) -> List<(Sign, Value)> {
  deck.filter_map(sign => game.pencil.guess_at(sign).map(value => (sign, value)))
}

test "a guess that isn't a bead, or is for a deciphered sign, changes nothing" {
  (name, value) = each(("Tree", 9), ("Wave", 7), ("Bow", 9), ("Bow", 1))
  var game = Game(1)
  game.guess(sign_named(name), value)
  game.rub_out(sign_named(name))
  expect game == Game(1)
}

test "nothing is guessed or rubbed out once the match is over" {
  var game = game_at(1, 4, :scored)
  game.guess(sign_named("Gate"), 7)
  while game.phase != :revealed { step(edit game) }

  ended = copy game
  game.guess(sign_named("Gate"), 6)
  game.rub_out(sign_named("Gate"))
  expect game == ended and guesses_in(game) == [(sign_named("Gate"), 7)]
}

// The model follows the README's rules for guesses, on a plain list.
test "all through a match, guesses come and go as in a plain model, and are saved" {
  set_time_limit(120s)
  seed = each(0..6)
  var rng = random.new(seed), game = Game(u32(seed)), model = List<(Sign, Value)>()
  while game.phase != :revealed {
    notebook = Notebook(game.your_evidence())
    beads = deck.map(sign => notebook.possible_values(sign))
    model.retain(((sign, value)) => beads[sign].has(value) and beads[sign] != [value])
    expect guesses_in(game) == model.sorted()

    for _ in 0..8 {
      (sign, value) = (deck[rng.below(27)], all_values[rng.below(9)])
      if rng.below(5) == 0 {
        game.rub_out(sign)
        model.retain(((other, _)) => other != sign)
      } else {
        game.guess(sign, value)
        if beads[sign].size > 1 and beads[sign].has(value) {
          model.retain(((other, was)) => other != sign and (other / 9, was) != (sign / 9, value))
          model.push((sign, value))
        }
      }

      expect guesses_in(game) == model.sorted()
    }

    step(edit game)
    expect json.try_decode<Game>(json.encode(game)) == game
  }
}
