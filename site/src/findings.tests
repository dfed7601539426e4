import ./samples { clue, played, star, tide, wedge }

test "a first round rules out a 1 and two 9s, and the same round again adds nothing" {
  round = played(wedge(2), tide(8), star(5))
  expect findings(Evidence { rounds: [round] }) == "Your notebook rules out 3 more values."
  expect findings(Evidence { rounds: [round, round] }) == "Your notebook rules out no more values."
}

test "a few newly deciphered signs are named, and more are counted" {
  tie = Evidence { clues: [clue(wedge(6))], rounds: [played(wedge(6), tide(6), star(6))] }
  expect findings(tie) == "Deciphered: Boat is 6 and Crane is 6!"

  // Three tied signs beat a fourth, and then one of them loses to a 3.
  rounds = [
    played(wedge(2), tide(2), star(2)),
    played(wedge(2), tide(2), star(1)),
    played(wedge(3), tide(2), star(1)),
  ]
  expect findings(Evidence { clues: [clue(wedge(3))], rounds })
    == "A breakthrough: 4 signs deciphered!"
}
