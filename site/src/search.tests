// An exact search for ciphers that fit some evidence, for the tests to hold the notebook against.
// It shares no reasoning with the notebook.
import json
import random { Rng }
import ./cipher { Cipher, Sign, deck }
import ./evidence { Evidence }
import ./seats { Seat }

// `high` is worth at least `gap` more than `low`.
pub data Order { high: Sign, low: Sign, gap: Int }

// For each sign, bit n is set if it may still be worth n.
type Options = [Int; 27]

const any_value = 0b11_1111_1110

// Finds some cipher that fits the evidence and keeps the extra orders. It's none only if no cipher
// does.
pub fn find_cipher(evidence: Evidence, extra: [Order], edit rng: Rng) -> Cipher? {
  var options: Options = [any_value; 27], orders = extra.list(), dead_ends = [1; 27]
  for clue in evidence.clues { options[clue.sign] &= 1 << clue.value }
  if options.has(0) { return none }

  for round in evidence.rounds {
    for winner in Seat.all.filter(seat => round.is_highest.at(seat)) {
      for other in Seat.all.filter(seat => seat != winner) {
        gap = if round.is_highest.at(other) { 0 } else { 1 }
        orders.push(Order { high: round.cards.at(winner), low: round.cards.at(other), gap })
      }
    }
  }

  solved = try solve(options, orders, edit dead_ends, edit rng)
  values = solved.map(bit => "{bit.trailing_zeros()}").join(",")
  cipher =
    json.try_decode<Cipher>("\{\"values\":[{values}]}") else panic("that cipher isn't one-to-one")
  if not evidence.fits(cipher) { panic("that cipher doesn't fit") }
  cipher
}

// Tries each value of one sign. Taking a sign that has often led nowhere keeps the search short.
fn solve(start: Options, orders: [Order], edit dead_ends: [Int; 27], edit rng: Rng) -> Options? {
  options = try pruned(start, orders)
  open = deck.filter(sign => options[sign].count_ones() > 1)
  chosen =
    open.max_by(sign => 100 * dead_ends[sign] / options[sign].count_ones()) else return options
  first = rng.below(9)
  for turn in 0..9 {
    var guess = copy options
    guess[chosen] &= 1 << ((first + turn) % 9 + 1)
    if guess[chosen] == 0 { continue }
    if solve(guess, orders, edit dead_ends, edit rng) is some(solved) { return solved }
  }

  dead_ends[chosen] += 1
  none
}

// Strikes out values that break an order, or that another sign of the same script has taken.
fn pruned(start: Options, orders: [Order]) -> Options? {
  var options = start
  for order in orders {
    least = options[order.low].trailing_zeros()
    most = 63 - options[order.high].leading_zeros()
    if least + order.gap > most { return none }
    options[order.high] &= ~((1 << (least + order.gap)) - 1)
    options[order.low] &= (1 << (most - order.gap + 1)) - 1
  }

  for sign in 0..27 {
    if options[sign].count_ones() > 1 { continue }
    for other in (sign / 9 * 9)..(sign / 9 * 9 + 9) {
      if other != sign { options[other] &= ~options[sign] }
      if options[other] == 0 { return none }
    }
  }

  if options == start { options } else { pruned(options, orders) }
}
