// The order of the player's cards. It goes by what the notebook knows of them, since a card that
// lay at its true value would give that value away.
import ./cipher { Cipher, Sign, Value, deck_size, script_of }
import ./evidence { Evidence }
import ./notebook { Notebook }
import ./readings { is_deciphered, possible_by_sign }

// From the lowest card up, each midway along the values that it may have.
pub fn laid_out(hand: [Sign], possible: [List<Value>]) -> List<Sign> {
  require possible.size == deck_size
  claim is_permutation(result, hand)
  claim every right, b in result {
    every a in result[..right] {
      (of_a, of_b) = (possible[a], possible[b])
      gap = (of_b[0] + of_b[of_b.size - 1]) - (of_a[0] + of_a[of_a.size - 1])
      gap > 0 or (gap == 0 and a <= b)
    }
  }

  // The deck goes Wedge, Tide, Star, so the sign itself settles a tie.
  hand.sorted_by(sign => (twice_the_middle(possible[sign]), sign))
}

fn twice_the_middle(values: [Value]) -> Int { values[0] + values[values.size - 1] }

// No two cards lie in an order that their labels show to be wrong. So deciphered cards are in their
// true order.
pub proof fn hand_never_belies_its_labels(
  evidence: Evidence,
  cipher: Cipher,
  hand: [Sign],
  left: Size,
  right: Size,
) {
  require evidence.fits(cipher), left < right < hand.size

  spec possible = possible_by_sign(Notebook(evidence))
  spec cards = laid_out(hand, possible)
  spec a = cards[left]
  spec b = cards[right]
  claim any low in possible[a] {
    any high in possible[b] { may_go_before(a, low, b, high) }
  }

  claim if is_deciphered(possible[a]) and is_deciphered(possible[b]) {
    may_go_before(a, cipher.value(a), b, cipher.value(b))
  }
}

// The lower card goes first, and equal ones go Wedge, Tide, Star.
spec fn may_go_before(a: Sign, worth_of_a: Value, b: Sign, worth_of_b: Value) -> Bool {
  worth_of_a < worth_of_b or (worth_of_a == worth_of_b and Int(script_of(a)) <= Int(script_of(b)))
}
