// All that a scholar can learn about the cipher: private clues, and the rounds that everyone saw.
import ./cipher { Cipher, Sign, Value }
import ./seats { BySeat, Seat, by_seat }

pub data Clue { sign: Sign, value: Value }

// A completed round. It says which cards were highest, and has no room for what they were worth.
pub data Round { cards: BySeat<Sign>, is_highest: BySeat<Bool> }

pub data Evidence { clues: List<Clue> = [], rounds: List<Round> = [] }

pub fn Clue.fits(self, cipher: Cipher) -> Bool { cipher.value(@sign) == @value }

// A card is called highest just when no card in the round is worth more. So equal cards share.
pub fn Round.fits(self, cipher: Cipher) -> Bool {
  Seat.all.all(seat => {
    value = cipher.value(@cards.at(seat))
    @is_highest.at(seat) == Seat.all.all(other => cipher.value(@cards.at(other)) <= value)
  })
}

// Whether this cipher could be the real one, for all that the evidence says. Something *follows*
// from the evidence if it's true under every cipher that fits.
pub fn Evidence.fits(self, cipher: Cipher) -> Bool {
  @clues.all(clue => clue.fits(cipher)) and @rounds.all(round => round.fits(cipher))
}

pub fn Evidence.has_clue(self, sign: Sign) -> Bool { @clues.any(clue => clue.sign == sign) }

pub fn judge(cipher: Cipher, cards: BySeat<Sign>) -> Round {
  claim result.cards == cards and result.fits(cipher)
  claim any seat: Seat { result.is_highest.at(seat) }

  values = by_seat(seat => cipher.value(cards.at(seat)))
  highest = max(values.you, max(values.okoro, values.vance))
  Round { cards, is_highest: by_seat(seat => values.at(seat) == highest) }
}

// The winner leads the next round. Of two who share it, that's the one who played first.
pub fn Round.next_leader(self, leader: Seat) -> Seat {
  claim @is_highest.at(result)
  claim if @is_highest.at(leader) {
    result == leader
  } else if @is_highest.at(leader.next) {
    result == leader.next
  }

  leader.order_of_play().first_where(seat => @is_highest.at(seat))
    else panic("a round has no winner")
}
