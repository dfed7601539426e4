import random
import ./cipher { deck, script_of }
import ./evidence { judge }
import ./game { Game }
import ./matches { step }
import ./samples { clue, played, shuffled, star, tide, wedge }
import ./search { Order, find_cipher }
import ./seats { BySeat }

test "with no evidence, anything could be worth anything" {
  notebook = Notebook(Evidence {})
  expect deck.all(sign => notebook.possible_values(sign) == all_values)
  expect notebook.compare(wedge(9), each(wedge(1), tide(9))) == :unknown
}

test "a round puts its winner above both losers, and doesn't order the losers" {
  notebook = Notebook(Evidence { rounds: [played(wedge(2), tide(8), star(5))] })
  expect notebook.compare(tide(8), wedge(2)) == :higher
  expect notebook.compare(star(5), tide(8)) == :lower
  expect notebook.compare(star(5), wedge(2)) == :unknown
}

test "comparisons chain through signs that never met" {
  rounds = [played(wedge(9), tide(6), star(1)), played(tide(6), star(4), wedge(1))]
  notebook = Notebook(Evidence { rounds })
  expect notebook.compare(wedge(9), star(4)) == :higher
  expect notebook.possible_values(wedge(9)) == [3, 4, 5, 6, 7, 8, 9]
}

test "a tie carries a clue into another script, where no other sign can have that value" {
  rounds = [played(wedge(6), tide(6), star(1))]
  notebook = Notebook(Evidence { clues: [clue(wedge(6))], rounds })
  expect notebook.compare(wedge(6), tide(6)) == :equal
  expect notebook.possible_values(tide(6)) == [6]
  expect notebook.possible_values(tide(2)) == [1, 2, 3, 4, 5, 7, 8, 9]
}

test "a sign that beats a 7 is an 8, if its script's 9 is known" {
  rounds = [played(wedge(7), tide(8), star(1))]
  notebook = Notebook(Evidence { clues: [clue(wedge(7)), clue(tide(9))], rounds })
  expect notebook.possible_values(tide(8)) == [8]
}

test "a 9 is above the rest of its own script, but might tie with another script's sign" {
  notebook = Notebook(Evidence { clues: [clue(wedge(9))] })
  expect notebook.compare(wedge(9), wedge(1)) == :higher
  expect notebook.compare(wedge(9), tide(1)) == :unknown
}

// The proof would be satisfied by a notebook that said nothing. So this tries every way to give
// values to a few signs, and expects the notebook to have found all that there is to find.
const few_signs: List<Sign> = [0, 1, 2, 9]

test "the notebook misses nothing that a search of four signs finds" {
  cipher = shuffled(each(0..12))
  meetings = [(0, 1, 9), (1, 2, 9), (0, 1, 2)][..each(1..=3)]
  rounds = meetings.map(((you, okoro, vance)) => judge(cipher, BySeat { you, okoro, vance }))
  evidence = Evidence { clues: [Clue { sign: 1, value: cipher.value(1) }], rounds }
  notebook = Notebook(evidence)
  worlds = all_worlds(few_signs.size).filter(world => is_possible(world, evidence))

  for i, a in few_signs {
    possible = all_values.filter(value => worlds.any(world => world[i] == value))
    expect notebook.possible_values(a) == possible

    // This also checks the quicker search, which the next test relies on.
    for value in all_values {
      var rng = random.new(value)
      supposed = Evidence { ..evidence, clues: evidence.clues + [Clue { sign: a, value }] }
      expect (find_cipher(supposed, [], edit rng) is not none) == possible.has(value)
    }

    for j, b in few_signs {
      stated = notebook.compare(a, b)
      expect (stated == :higher) == worlds.all(world => world[i] > world[j])
      expect (stated == :equal) == worlds.all(world => world[i] == world[j])
    }
  }
}

fn all_worlds(size: Int) -> List<List<Value>> {
  if size == 0 { return [[]] }
  all_worlds(size - 1).flat_map(world => all_values.map(value => world + [value]))
}

fn worth(world: [Value], sign: Sign) -> Value {
  world[few_signs.find(sign) else panic("that isn't one of the few signs")]
}

fn is_possible(world: [Value], evidence: Evidence) -> Bool {
  evidence.clues.all(known => worth(world, known.sign) == known.value)
    and Set.of(few_signs.map(sign => (script_of(sign), worth(world, sign)))).size == few_signs.size
    and evidence.rounds.all(round => {
      values = Seat.all.map(seat => worth(world, round.cards.at(seat)))
      Seat.all.all(seat => round.is_highest.at(seat) == (values.max() == values[Int(seat)]))
    })
}

// The notebook doesn't search, so it misses a little. These limits are what it misses today.
test "on the whole deck, the notebook finds nearly all that an exact search finds" {
  set_time_limit(240s)
  var comparisons = Tally {}, exclusions = Tally {}
  for seed in 0..80 {
    var game = Game(u32(seed))
    while game.phase != :revealed {
      if game.phase == :playing {
        var audit = Audit(game.your_evidence())
        for card in game.your_hand() {
          audit.count_comparisons(card, edit comparisons)
          audit.count_exclusions(card, edit exclusions)
        }
      }

      step(edit game)
    }
  }

  expect (comparisons.facts, exclusions.facts) == (61428, 38971)
  expect comparisons.missed <= 296
  expect exclusions.missed <= 71
}

// How many facts follow from the evidence, and how many of those the notebook doesn't state.
data Tally { facts: Int = 0, missed: Int = 0 }

fn Tally.add(edit self, follows: Bool, is_stated: Bool) {
  expect follows or not is_stated
  @facts += Int(follows)
  @missed += Int(follows and not is_stated)
}

// Keeps each cipher that it has found, since one cipher refutes many comparisons.
type Audit { evidence: Evidence, notebook: Notebook, ciphers: List<Cipher>, rng: random.Rng }

fn Audit.new(evidence: Evidence) -> Audit {
  var rng = random.new(0)
  cipher = find_cipher(evidence, [], edit rng) else panic("the real cipher fits")
  Audit { evidence, notebook: Notebook(evidence), ciphers: [cipher], rng }
}

// A comparison follows just when no cipher disagrees with the first one.
fn Audit.count_comparisons(edit self, card: Sign, edit tally: Tally) {
  for other in deck.filter(sign => sign != card) {
    first = standing(@ciphers[0], card, other)
    for opposite in opposites(first, card, other) {
      if @ciphers.any(cipher => standing(cipher, card, other) != first) { break }
      if find_cipher(@evidence, [opposite], edit @rng) is some(cipher) { @ciphers.push(cipher) }
    }

    stated = @notebook.compare(card, other)
    expect stated == :unknown or stated == first
    tally.add(@ciphers.all(cipher => standing(cipher, card, other) == first), stated == first)
  }
}

// A value is excluded just when no cipher gives it to the card.
fn Audit.count_exclusions(edit self, card: Sign, edit tally: Tally) {
  stated = @notebook.possible_values(card)
  for value in all_values {
    if @ciphers.all(cipher => cipher.value(card) != value) {
      supposed = Evidence { ..@evidence, clues: @evidence.clues + [Clue { sign: card, value }] }
      if find_cipher(supposed, [], edit @rng) is some(cipher) { @ciphers.push(cipher) }
    }

    tally.add(@ciphers.all(cipher => cipher.value(card) != value), not stated.has(value))
  }
}

fn standing(cipher: Cipher, a: Sign, b: Sign) -> Comparison {
  if cipher.value(a) == cipher.value(b) { return :equal }
  if cipher.value(a) > cipher.value(b) { :higher } else { :lower }
}

fn opposites(comparison: Comparison, a: Sign, b: Sign) -> List<Order> {
  match comparison {
    :higher => [Order { high: b, low: a, gap: 0 }]
    :lower => [Order { high: a, low: b, gap: 0 }]
    else => [Order { high: a, low: b, gap: 1 }, Order { high: b, low: a, gap: 1 }]
  }
}
