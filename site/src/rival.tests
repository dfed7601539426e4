import ./cipher { all_values }
import ./samples { clue, played, star, tide, wedge }

fn knowing_all_of(hand: [Sign], rounds_left: Size, wins: Size = 0) -> Outlook {
  Outlook { hand, evidence: Evidence { clues: hand.map(clue) }, wins, rounds_left }
}

expect chance_at(9) == 1.0
expect chance_at(1) == 2.0 / 650.0

test "a rival wagers on the wins that it can be sure of" {
  expect choose_wager(knowing_all_of([wedge(9), tide(9), wedge(1), tide(1), star(1)], 3)) == 2
  expect choose_wager(knowing_all_of([wedge(2), tide(2), wedge(1), tide(1), star(1)], 3)) == 0
}

test "in the last round, a rival plays high if it needs a win, and low if it has enough" {
  hand: List<Sign> = [star(5), wedge(9), tide(1)]
  expect choose_card(knowing_all_of(hand, 1, wins: 1), 2) == wedge(9)
  expect choose_card(knowing_all_of(hand, 1, wins: 2), 2) == tide(1)
}

test "with no clues, a rival goes by the rounds that it has seen" {
  rounds = [played(tide(8), wedge(3), star(2)), played(tide(8), wedge(3), star(4))]
  hand: List<Sign> = [star(9), wedge(3), tide(8)]
  outlook = Outlook { hand, evidence: Evidence { rounds }, wins: 0, rounds_left: 1 }
  expect choose_card(outlook, 1) == tide(8)
  expect choose_card(outlook, 0) == wedge(3)
}

test "a rival translates the card that it knows least about" {
  evidence = Evidence { clues: [clue(wedge(7))], rounds: [played(wedge(7), tide(8), wedge(1))] }
  outlook = Outlook { hand: [wedge(7), star(5), tide(8)], evidence, wins: 0, rounds_left: 1 }
  expect choose_translation(outlook) == star(5)
}

test "a rival that knows nothing guesses nothing" {
  expect choose_reading(Evidence {}).blank_count() == 27
}

test "a rival guesses at evens, and leaves one chance in four blank" {
  // Two Wedge signs are left to be 8 and 9, and four Tide signs to be 6 to 9.
  known = all_values[..7].map(wedge) + all_values[..5].map(tide)
  reading = choose_reading(Evidence { clues: known.map(clue) })
  expect (reading.deciphered_count(), reading.guessed_count()) == (12, 2)
  expect [wedge(8), wedge(9)].all(sign => reading.mark(sign) is :guessed(8 | 9))
}

test "a rival takes a sign that keeps winning for the highest that it could be" {
  rounds = [1, 3, 5, 7].map(low => played(star(9), wedge(Value(low)), tide(Value(low))))
  expect choose_reading(Evidence { rounds }).mark(star(9)) == :guessed(9)
}
