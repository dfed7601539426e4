// The shape of a match: four deals, each a round longer than the last.
import random
import ./cipher { Sign, deck }
import ./seats { BySeat, Seat, by_seat }

pub const deal_count = 4

// Two cards of each hand are never played, which leaves a scholar room to steer toward a wager.
pub const spare_cards = 2

pub type Deal = Int where 1 <= it <= deal_count

pub fn rounds_in(deal: Deal) -> Size { deal + 3 }

pub table rounds_before(deal: Deal) -> Size {
  1 => 0
  2 => 4
  3 => 9
  4 => 15
}

// Each deal starts at the round where the one before it stopped.
pub proof fn deals_follow_on(deal: Deal) {
  claim rounds_in(deal) == [4, 5, 6, 7][deal - 1]
  claim rounds_before(deal)
    == if deal == 1 { 0 } else { rounds_before(deal - 1) + rounds_in(deal - 1) }
}

// Names a round by its deal and its number there, given its index in the whole match.
pub fn round_label(index: Int) -> Text {
  var deal: Deal = deal_count
  while rounds_before(deal) > index { deal -= 1 }

  "{deal} · {index - rounds_before(deal) + 1}"
}

expect [0, 3, 4, 21].map(round_label) == ["1 · 1", "1 · 4", "2 · 1", "4 · 7"]

// The whole deck is shuffled afresh for each deal.
pub fn deal_hands(seed: u32, deal: Deal) -> BySeat<List<Sign>> {
  claim every seat: Seat { result.at(seat).size == [6, 7, 8, 9][deal - 1] }
  claim every sign: Sign { times_held(result, sign) <= 1 }

  var rng = random.stream(seed, deal), cards = deck
  rng.shuffle(edit cards)
  size = rounds_in(deal) + spare_cards
  prove every sign: Sign { copies_in_piles(cards, size, sign) <= 1 } by {
    is_in_one_pile(cards, size, sign)
  }

  BySeat {
    you: picked_up(cards[..size]),
    okoro: picked_up(cards[size..2 * size]),
    vance: picked_up(cards[2 * size..3 * size]),
  }
}

fn picked_up(pile: [Sign]) -> List<Sign> {
  claim every sign: Sign { copies(result, sign) == copies(pile, sign) }

  pile.sorted()
}

// Takes each scholar's card out of their hand.
pub fn after_playing(hands: BySeat<List<Sign>>, cards: BySeat<Sign>) -> BySeat<List<Sign>> {
  proved require every sign: Sign { times_held(hands, sign) <= 1 }
  proved require every seat: Seat { hands.at(seat).has(cards.at(seat)) }
  claim every seat: Seat {
    result.at(seat) == hands.at(seat).filter(held => held != cards.at(seat))
  }

  claim every seat: Seat { result.at(seat).size == hands.at(seat).size - 1 }
  claim every sign: Sign {
    times_held(result, sign) == times_held(hands, sign) - times_among(cards, sign)
  }

  by_seat(seat => without_card(hands.at(seat), cards.at(seat)))
}

fn without_card(hand: [Sign], card: Sign) -> List<Sign> {
  proved require copies(hand, card) == 1
  claim result.size == hand.size - 1
  claim every sign: Sign {
    copies(result, sign) == copies(hand, sign) - Int(sign == card)
  }

  hand.filter(held => held != card)
}

pub fn times_among(cards: BySeat<Sign>, sign: Sign) -> Int {
  Int(cards.you == sign) + Int(cards.okoro == sign) + Int(cards.vance == sign)
}

fn copies(cards: [Sign], sign: Sign) -> Size { cards.count(card => card == sign) }

pub fn times_held(hands: BySeat<List<Sign>>, sign: Sign) -> Int {
  copies(hands.you, sign) + copies(hands.okoro, sign) + copies(hands.vance, sign)
}

pub proof fn has_no_repeats(hands: BySeat<List<Sign>>, seat: Seat) {
  require every sign: Sign { times_held(hands, sign) <= 1 }
  claim hands.at(seat).all_distinct(sign => sign)

  prove every sign in hands.at(seat) {
    times_held(hands, sign) <= 1 and copies(hands.at(seat), sign) <= 1
  }
}

spec fn copies_in_piles(cards: [Sign], size: Int, sign: Sign) -> Int {
  copies(cards[..size], sign)
    + copies(cards[size..2 * size], sign)
    + copies(cards[2 * size..3 * size], sign)
}

proof fn is_in_one_pile(cards: [Sign], size: Size, sign: Sign) {
  require is_permutation(cards, deck), 3 * size <= deck.size
  claim copies_in_piles(cards, size, sign) <= 1

  prove copies(deck, sign) == 1 by { cases sign }
  prove copies(cards, sign) == 1
  prove cards
    == cards[..size] + cards[size..2 * size] + cards[2 * size..3 * size] + cards[3 * size..]
}

test "no card is dealt twice" (seed: u32, deal: Deal) {
  hands = deal_hands(seed, deal)
  expect Set.of(hands.you + hands.okoro + hands.vance).size == [18, 21, 24, 27][deal - 1]
}
