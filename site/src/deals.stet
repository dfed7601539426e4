// The shape of a match: four deals, each a round longer than the last.
import random
import ./cipher { Sign, deck }
import ./seats { BySeat, by_seat }

pub const deal_count = 4

// Two cards of each hand are never played, which leaves a scholar room to steer toward a wager.
pub const spare_cards = 2

pub type Deal = Int where 1 <= it <= deal_count

pub fn rounds_in(deal: Deal) -> Size { deal + 3 }

pub table rounds_before(deal: Deal) -> Size {
  1 => 0
  2 => 4
  3 => 9
  4 => 15
}

// Names a round by its deal and its number there, given its index in the whole match.
pub fn round_label(index: Int) -> Text {
  var deal: Deal = deal_count
  while rounds_before(deal) > index { deal -= 1 }

  "{deal} · {index - rounds_before(deal) + 1}"
}

expect [0, 3, 4, 21].map(round_label) == ["1 · 1", "1 · 4", "2 · 1", "4 · 7"]

// The whole deck is shuffled afresh for each deal.
pub fn deal_hands(seed: u32, deal: Deal) -> BySeat<List<Sign>> {
  var rng = random.stream(seed, deal), cards = deck
  rng.shuffle(edit cards)
  size = rounds_in(deal) + spare_cards
  by_seat(seat => cards[Int(seat) * size..][..size].sorted())
}

test "no card is dealt twice" (seed: u32, deal: Deal) {
  hands = deal_hands(seed, deal)
  expect Set.of(hands.you + hands.okoro + hands.vance).size == [18, 21, 24, 27][deal - 1]
}
