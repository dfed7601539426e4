// What follows from a scholar's evidence. The notebook never sees the cipher. It reasons by
// contradiction: it supposes the opposite of a thing, and writes the thing down if that's absurd.
import ./bounds { Bounds, Link, above, all_hold, at_least }
import ./cipher { Cipher, Sign, Value, all_values, deck_size, script_of }
import ./evidence { Clue, Evidence, Round }
import ./seats { Seat }

pub table Comparison | mark: Str {
  higher             | "▲"
  equal              | "="
  lower              | "▼"
  unknown            | ""
}

pub spec fn Comparison.holds(self, a: Value, b: Value) -> Bool {
  match self {
    :higher => a > b
    :equal => a == b
    :lower => a < b
    :unknown => true
  }
}

// All that the notebook says is true under every cipher that fits the evidence.
pub proof fn states_only_what_follows(evidence: Evidence, cipher: Cipher, a: Sign, b: Sign) {
  require evidence.fits(cipher)

  claim Notebook(evidence).compare(a, b).holds(cipher.value(a), cipher.value(b))
  claim Notebook(evidence).possible_values(a).has(cipher.value(a))
}

pub type Notebook { pub readonly links: List<Link>, bounds: Bounds }
  claim every sign: Sign { is_trim(@bounds, @links, sign) }

// Neither end of this sign's range can be taken off.
spec fn is_trim(bounds: Bounds, links: [Link], sign: Sign) -> Bool {
  (low, high) = (bounds.lows[sign], bounds.highs[sign])
  low >= high or (could_be(bounds, links, sign, low) and could_be(bounds, links, sign, high))
}

// Once a sign is deciphered, its value is ruled out for the rest of its script.
pub proof fn deciphered_value_is_taken(notebook: Notebook, a: Sign, b: Sign) {
  claim if a != b and script_of(a) == script_of(b) and notebook.possible_values(a) is [value] {
    not notebook.possible_values(b).has(value)
  }
}

pub spec fn Notebook.admits(self, cipher: Cipher) -> Bool {
  @bounds.admits(cipher) and all_hold(@links, cipher)
}

pub fn Notebook.new(evidence: Evidence) -> Notebook {
  claim terminates
  claim never panics
  claim every cipher: Cipher {
    if evidence.fits(cipher) { result.admits(cipher) }
  }

  links = links_in(evidence.rounds)
  Notebook { bounds: trimmed(bounds_from(evidence.clues), links), links }
}

// How `a` stands against `b`.
pub fn Notebook.compare(self, a: Sign, b: Sign) -> Comparison {
  claim terminates
  claim never panics
  claim every cipher: Cipher {
    if @admits(cipher) { result.holds(cipher.value(a), cipher.value(b)) }
  }

  if @rules_out(at_least(b, a)) { return :higher }
  if @rules_out(at_least(a, b)) { return :lower }
  if @rules_out(above(a, b)) and @rules_out(above(b, a)) { :equal } else { :unknown }
}

pub fn Notebook.rules_out(self, link: Link) -> Bool {
  claim every cipher: Cipher {
    if @admits(cipher) and link.holds(cipher) { not result }
  }

  @bounds.contradict(@links + [link])
}

// The values that haven't been ruled out for this sign, from the lowest up.
pub fn Notebook.possible_values(self, sign: Sign) -> List<Value> {
  claim terminates
  claim never panics
  claim every cipher: Cipher {
    if @admits(cipher) { result.has(cipher.value(sign)) }
  }

  claim is_rising(result)

  all_values.filter(value => could_be(@bounds, @links, sign, value))
}

pub spec fn is_rising(values: [Value]) -> Bool {
  every later in 0..values.size {
    every earlier in 0..later { values[earlier] < values[later] }
  }
}

fn could_be(bounds: Bounds, links: [Link], sign: Sign, value: Value) -> Bool {
  claim every cipher: Cipher {
    if bounds.admits(cipher) and all_hold(links, cipher) and cipher.value(sign) == value { result }
  }

  bounds.lows[sign] <= value <= bounds.highs[sign]
    and not bounds.supposing(sign, value).contradict(links)
}

fn bounds_from(clues: [Clue]) -> Bounds {
  claim every cipher: Cipher {
    if clues.all(clue => clue.fits(cipher)) { result.admits(cipher) }
  }

  var bounds = Bounds {}
  for clue in clues { bounds = bounds.supposing(clue.sign, clue.value) }

  bounds
}

pub fn links_in(rounds: [Round]) -> List<Link> {
  claim every cipher: Cipher {
    if rounds.all(round => round.fits(cipher)) { all_hold(result, cipher) }
  }

  // A link with no margin is only ever made for a real tie.
  claim every cipher: Cipher {
    if rounds.all(round => round.fits(cipher)) {
      every link in result {
        if link.is_tie() { cipher.value(link.upper) == cipher.value(link.lower) }
      }
    }
  }

  // No verdict is left out.
  claim every round in rounds {
    every winner: Seat {
      if round.is_highest.at(winner) {
        result.has(link_between(round, winner, winner.next))
          and result.has(link_between(round, winner, winner.next.next))
      }
    }
  }

  var links = List<Link>()
  for round in rounds {
    for winner in Seat.all {
      if not round.is_highest.at(winner) { continue }
      links.push(link_between(round, winner, winner.next))
      links.push(link_between(round, winner, winner.next.next))
    }
  }

  links
}

// Two winners each get a link to the other, and together those say that they're equal.
fn link_between(round: Round, winner: Seat, other: Seat) -> Link {
  (upper, lower) = (round.cards.at(winner), round.cards.at(other))
  if round.is_highest.at(other) { at_least(upper, lower) } else { above(upper, lower) }
}

// Takes impossible values off both ends of each sign's range, until there are none to take.
fn trimmed(start: Bounds, links: [Link]) -> Bounds {
  claim loses_no_cipher(start, result, links)
  claim every sign: Sign { is_trim(result, links, sign) }

  var bounds = start, has_moved = true
  while has_moved {
    decreases bounds.slack() + Int(has_moved)
    invariant loses_no_cipher(start, bounds, links)

    // A pass in which nothing moves has found every range trim.
    invariant has_moved or every sign: Sign { is_trim(bounds, links, sign) }

    has_moved = false
    spec slack_before = bounds.slack()
    for sign in 0..deck_size {
      invariant bounds.slack() + Int(has_moved) <= slack_before
      invariant has_moved or every earlier in 0..sign { is_trim(bounds, links, earlier) }

      (low, high) = (bounds.lows[sign], bounds.highs[sign])
      if low < high and not could_be(bounds, links, sign, low) {
        bounds.lows[sign] = low + 1
        has_moved = true
      } else if low < high and not could_be(bounds, links, sign, high) {
        bounds.highs[sign] = high - 1
        has_moved = true
      }
    }
  }

  bounds
}

spec fn loses_no_cipher(wide: Bounds, narrow: Bounds, links: [Link]) -> Bool {
  every cipher: Cipher {
    if wide.admits(cipher) and all_hold(links, cipher) { narrow.admits(cipher) }
  }
}
