import ./bounds { above }
import ./cipher { deck }
import ./matches { random_match }
import ./samples { clue, played, star, tide, wedge }

fn known_from(evidence: Evidence) -> List<List<Value>> { possible_by_sign(Notebook(evidence)) }

expect laid_out([], known_from(Evidence {})) == []

test "deciphered cards go by worth, and equal ones go Wedge, Tide, Star" {
  hand: List<Sign> = [star(8), tide(9), wedge(8), star(1), tide(8)]
  expect laid_out(hand, known_from(Evidence { clues: hand.map(clue) }))
    == [star(1), wedge(8), tide(8), star(8), tide(9)]
}

test "a card that could be anything lies with the 5s, whatever it's really worth" {
  unknown = tide(each(1..=9))
  known: List<Sign> = [wedge(6), wedge(5), star(5), star(4)]
  expect laid_out(known + [unknown], known_from(Evidence { clues: known.map(clue) }))
    == [star(4), wedge(5), unknown, star(5), wedge(6)]
}

test "a round's winner lies above its loser, though their values overlap" {
  possible = known_from(Evidence { rounds: [played(wedge(2), tide(1), star(1))] })
  expect laid_out([wedge(2), star(1)], possible) == [star(1), wedge(2)]
}

// The proof only covers what the labels show. Laying out the whole deck tries every pair of signs.
test "no two cards lie in an order that the notebook knows to be wrong" {
  set_time_limit(240s)
  states = random_match(u32(each(140..160)))
  for game in states.filter(state => state.phase is :wagering | :judged) {
    notebook = Notebook(game.your_evidence())
    cards = laid_out(deck, possible_by_sign(notebook))
    for right, b in cards {
      for a in cards[..right] {
        expect notebook.compare(a, b) != :higher

        // A card of an earlier script goes first even if it might be equal.
        if Int(script_of(b)) < Int(script_of(a)) { expect not notebook.rules_out(above(b, a)) }
      }
    }
  }
}

expect slide_of(wedge(1), [], [wedge(1)]) is none

test "when a phone's two rows become one, the bottom row's first card comes up from the left" {
  // Seven cards lie four over three, and the fifth is then the fourth of six.
  expect slide_of(4, [0, 1, 2, 3, 4, 5, 6], [1, 2, 3, 4, 5, 6]) == Slide {
    in_one_row: Offset { across: 0.5, down: 0 },
    on_a_phone: Offset { across: -1.5, down: 1 },
  }
}
