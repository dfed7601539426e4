// Where the player's cards lie. Their order goes by what the notebook knows of them, since a card
// that lay at its true value would give that value away.
import ./cipher { Cipher, Sign, Value, deck_size, script_of }
import ./evidence { Evidence }
import ./notebook { Notebook }
import ./sign_facts { is_deciphered, possible_by_sign }
import ./value_range { range_of }

const most_in_a_phone_row = 6

// From the lowest card up, each midway along the values that it may have.
pub fn laid_out(hand: [Sign], possible: [List<Value>]) -> List<Sign> {
  require possible.size == deck_size, hand.all(sign => not possible[sign].is_empty())
  claim terminates
  claim never panics
  claim is_permutation(result, hand)
  claim every right, b in result {
    every a in result[..right] {
      (of_a, of_b) = (possible[a], possible[b])
      gap = (of_b[0] + of_b[of_b.size - 1]) - (of_a[0] + of_a[of_a.size - 1])
      gap > 0 or (gap == 0 and a <= b)
    }
  }

  // The deck goes Wedge, Tide, Star, so the sign itself settles a tie.
  hand.sorted_by(sign => (range_of(possible[sign]).twice_the_middle(), sign))
}

// No two cards lie in an order that their labels show to be wrong. So deciphered cards are in their
// true order.
pub proof fn hand_never_belies_its_labels(
  evidence: Evidence,
  cipher: Cipher,
  hand: [Sign],
  left: Size,
  right: Size,
) {
  require evidence.fits(cipher), left < right < hand.size

  spec possible = possible_by_sign(Notebook(evidence))
  spec cards = laid_out(hand, possible)
  spec a = cards[left]
  spec b = cards[right]
  claim any low in possible[a] {
    any high in possible[b] { may_go_before(a, low, b, high) }
  }

  claim if is_deciphered(possible[a]) and is_deciphered(possible[b]) {
    may_go_before(a, cipher.value(a), b, cipher.value(b))
  }
}

// The lower card goes first, and equal ones go Wedge, Tide, Star.
spec fn may_go_before(a: Sign, worth_of_a: Value, b: Sign, worth_of_b: Value) -> Bool {
  worth_of_a < worth_of_b or (worth_of_a == worth_of_b and Int(script_of(a)) <= Int(script_of(b)))
}

pub fn phone_row_size(cards: Size) -> Size {
  if cards > most_in_a_phone_row { cards.ceil_div(2) } else { cards }
}

// A distance in cards, to the right and down.
pub data Offset { across: F64, down: Int }

// Where a card lay, seen from where it lies now, both in a single row and in a phone's rows.
pub data Slide { in_one_row: Offset, on_a_phone: Offset }

// It's none for a card that has just been dealt.
pub fn slide_of(card: Sign, before: [Sign], now: [Sign]) -> Slide? {
  (from, to) = (try before.find(card), try now.find(card))
  Slide {
    in_one_row: spot(from, before.size, before.size).seen_from(spot(to, now.size, now.size)),
    on_a_phone: spot(from, before.size, phone_row_size(before.size))
      .seen_from(spot(to, now.size, phone_row_size(now.size))),
  }
}

// From the middle of the top row. Each row is centered.
fn spot(place: Size, cards: Size, row_size: Size) -> Offset {
  row = place / row_size
  in_its_row = min(row_size, cards - row * row_size)
  Offset { across: F64(place % row_size) - F64(in_its_row - 1) / 2.0, down: row }
}

fn Offset.seen_from(self, other: Offset) -> Offset {
  Offset { across: @across - other.across, down: @down - other.down }
}
