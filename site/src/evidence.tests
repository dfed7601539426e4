import ./samples { played, star, tide, wedge }

test "the highest card wins, whatever its script, and leads next" {
  round = played(wedge(4), tide(7), star(6))
  expect round.is_highest == BySeat { you: false, okoro: true, vance: false }
  expect round.next_leader(each(Seat.you, Seat.okoro, Seat.vance)) == :okoro
}

test "equal cards share a round, and whichever was played first leads" {
  round = played(wedge(7), tide(2), star(7))
  expect round.is_highest == BySeat { you: true, okoro: false, vance: true }
  expect round.next_leader(:you) == :you
  expect round.next_leader(:okoro) == :vance
}

test "a cipher doesn't fit a wrong clue, a wrong winner or a tie that wasn't called" {
  cipher = Cipher.in_order()
  tie = played(wedge(7), tide(2), star(7))
  expect Evidence { clues: [Clue { sign: tide(3), value: 3 }], rounds: [tie] }.fits(cipher)
  expect not Evidence { clues: [Clue { sign: tide(3), value: 4 }] }.fits(cipher)

  sole_winner = each(Seat.you, Seat.okoro)
  miscalled = Round { ..tie, is_highest: by_seat(seat => seat == sole_winner) }
  expect not Evidence { rounds: [miscalled] }.fits(cipher)
}
