// The shape of a match: four deals, each a round longer than the last.
import random
import ./cipher { Sign, deck }
import ./seats { BySeat, by_seat }

pub const deal_count = 4

// Two cards of each hand are never played, which leaves a scholar room to steer toward a wager.
pub const spare_cards = 2

pub type Deal = Int where 1 <= it <= deal_count

pub fn rounds_in(deal: Deal) -> Size { deal + 3 }

pub table rounds_before(deal: Deal) -> Size {
  1 => 0
  2 => 4
  3 => 9
  4 => 15
}

// The whole deck is shuffled afresh for each deal.
pub fn deal_hands(seed: u32, deal: Deal) -> BySeat<List<Sign>> {
  var rng = random.stream(seed, deal), cards = deck
  rng.shuffle(edit cards)
  size = rounds_in(deal) + spare_cards
  by_seat(seat => cards[Int(seat) * size..][..size].sorted())
}

test "no card is dealt twice" (seed: u32, deal: Deal) {
  hands = deal_hands(seed, deal)
  expect Set.of(hands.you + hands.okoro + hands.vance).size == [18, 21, 24, 27][deal - 1]
}
