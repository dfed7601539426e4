// A scholar's guesses. They're checked against the notebook, which never hears of them.
import json { Json }
import ./cipher { Sign, Value, deck, deck_size, script_of }
import ./evidence { Evidence }
import ./notebook { Notebook }
import ./sign_facts { is_deciphered }

// Why a guess was rubbed out.
pub type Cause = by_hand | taken_by(Sign) | ruled_out | confirmed

pub data Erasure { sign: Sign, value: Value, cause: Cause }

// `erased` has what the newest guess, translation or round rubbed out, so that the page can say so.
pub type Pencil {
  guesses: [Value?; deck_size] = [none; deck_size],
  pub readonly erased: List<Erasure> = [],
}
  // No value is guessed twice in one script.
  claim every a in 0..deck_size {
    every b in 0..deck_size {
      if a != b and script_of(a) == script_of(b) {
        @guesses[a] is none or @guesses[a] != @guesses[b]
      }
    }
  }

pub Pencil is Json

pub fn Pencil.new() -> Pencil { Pencil {} }

pub fn Pencil.guess_at(self, sign: Sign) -> Value? { @guesses[sign] }

// Whether there's a guess, or the news that one was rubbed out. A guess is a move even if it's then
// rubbed out, and until the first translation, `erased` is the only trace that it leaves.
pub fn Pencil.shows_use(self) -> Bool {
  not @erased.is_empty() or @guesses.any(guess => guess is not none)
}

// Whether a sign with these beads may be guessed to have this value.
pub fn can_guess(beads: [Value], value: Value) -> Bool {
  claim result == (beads.size > 1 and beads.has(value))

  beads.has(value) and not is_deciphered(beads)
}

// Each guess is one of the beads of a sign that isn't deciphered.
pub spec fn Pencil.keeps_to(self, notebook: Notebook) -> Bool {
  every sign: Sign {
    if @guess_at(sign) is some(value) { can_guess(notebook.possible_values(sign), value) }
  }
}

// The same guess again changes nothing, so a double click doesn't hide what its first half erased.
pub fn Pencil.guess(edit self, notebook: Notebook, sign: Sign, value: Value) {
  claim terminates
  claim never panics
  spec is_new = can_guess(notebook.possible_values(sign), value) and old @guess_at(sign) != value
  claim if not is_new { identical(self, old self) }
  claim if is_new { @shows_use() }
  claim if is_new {
    @guess_at(sign) == value and every other: Sign {
      is_taken = script_of(other) == script_of(sign) and (old self).guess_at(other) == value
      @erased.has(Erasure { sign: other, value, cause: :taken_by(sign) }) == is_taken
        and (other == sign
          or @guess_at(other) == if is_taken { none } else { (old self).guess_at(other) })
    }
  }

  if not can_guess(notebook.possible_values(sign), value) or @guesses[sign] == value { return }
  @erased = []
  if deck.first_where(other => script_of(other) == script_of(sign) and @guesses[other] == value)
      is some(earlier) {
    @guesses[earlier] = none
    @erased.push(Erasure { sign: earlier, value, cause: :taken_by(sign) })
  }

  @guesses[sign] = value
}

pub fn Pencil.rub_out(edit self, sign: Sign) {
  claim terminates
  claim never panics
  claim every other: Sign {
    @guess_at(other) == if other == sign { none } else { (old self).guess_at(other) }
  }

  claim @shows_use() == old @shows_use()

  value = @guesses[sign] else return
  @guesses[sign] = none
  @erased = [Erasure { sign, value, cause: :by_hand }]
}

// Rubs out each guess that this evidence rules out or confirms.
pub fn Pencil.settled_by(self, evidence: Evidence) -> Pencil {
  claim terminates
  claim never panics
  claim every sign: Sign {
    beads = Notebook(evidence).possible_values(sign)
    stands = @guess_at(sign) is some(value) and can_guess(beads, value)
    result.guess_at(sign) == if stands { @guess_at(sign) } else { none }
  }

  // The page is told of just the guesses that went, and of why they did.
  claim every erasure: Erasure {
    beads = Notebook(evidence).possible_values(erasure.sign)
    result.erased.has(erasure)
      == (@guess_at(erasure.sign) == erasure.value and match erasure.cause {
        :ruled_out => not beads.has(erasure.value)
        :confirmed => beads == [erasure.value]
        else => false
      })
  }

  // A notebook is slow to work out, and isn't needed if there are no guesses.
  if @guesses.all(guess => guess is none) { return Pencil() }

  notebook = Notebook(evidence)
  var settled = Pencil { guesses: @guesses }
  for sign in 0..deck_size {
    value = @guesses[sign] else continue
    beads = notebook.possible_values(sign)
    if can_guess(beads, value) { continue }
    settled.guesses[sign] = none
    cause: Cause = if beads.has(value) { :confirmed } else { :ruled_out }
    settled.erased.push(Erasure { sign, value, cause })
  }

  settled
}
