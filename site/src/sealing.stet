// The reading of the inscription that a scholar seals at the end, and what it's worth.
import json { Json }
import ./cipher { Cipher, Sign, Value, deck, deck_size, script_of }
import ./notebook { Notebook, deciphered_value_is_taken }
import ./pencil { Pencil, can_guess }

pub const right_reward = 2
pub const wrong_cost = 1

pub type Mark = blank | deciphered(Value) | guessed(Value)

pub fn Mark.value(self) -> Value? {
  match self {
    :blank => none
    :deciphered(value) | :guessed(value) => value
  }
}

pub type Reading { marks: [Mark; deck_size] }
  // No two signs of a script are given the same value.
  claim every a in 0..deck_size {
    every b in 0..deck_size {
      if a != b and script_of(a) == script_of(b) {
        @marks[a].value() is none or @marks[a].value() != @marks[b].value()
      }
    }
  }

pub Reading is Json

// It has just the notebook's deciphered signs, and no value that the notebook has ruled out.
pub spec fn Reading.keeps_to(self, notebook: Notebook) -> Bool {
  every sign: Sign {
    beads = notebook.possible_values(sign)
    match @mark(sign) {
      :deciphered(value) => beads == [value]
      :guessed(value) => beads.size > 1 and beads.has(value)
      :blank => beads.size != 1
    }
  }
}

pub fn Reading.new(notebook: Notebook, pencil: Pencil) -> Reading {
  claim terminates
  claim never panics
  claim every sign: Sign {
    beads = notebook.possible_values(sign)
    match result.mark(sign) {
      :deciphered(value) => beads == [value]
      :guessed(value) => pencil.guess_at(sign) == value and beads.size > 1
      :blank => beads.size != 1 and every value in beads { pencil.guess_at(sign) != value }
    }
  }

  claim result.keeps_to(notebook)

  var marks: [Mark; deck_size] = [:blank; deck_size]
  for sign in 0..deck_size {
    marks[sign] = mark_for(notebook.possible_values(sign), pencil.guess_at(sign))
  }

  prove every a: Sign {
    every b: Sign {
      if a != b and script_of(a) == script_of(b) and marks[a] is :deciphered(value) {
        not notebook.possible_values(b).has(value)
      }
    }
  } by {
    deciphered_value_is_taken(notebook, a, b)
  }

  Reading { marks }
}

fn mark_for(beads: [Value], guess: Value?) -> Mark {
  if beads is [value] { return :deciphered(value) }
  if guess is some(value) and can_guess(beads, value) { :guessed(value) } else { :blank }
}

pub fn Reading.mark(self, sign: Sign) -> Mark { @marks[sign] }

pub fn Reading.deciphered_count(self) -> Size { deck.count(sign => @marks[sign] is :deciphered(_)) }
pub fn Reading.guessed_count(self) -> Size { deck.count(sign => @marks[sign] is :guessed(_)) }
pub fn Reading.blank_count(self) -> Size { deck.count(sign => @marks[sign] is :blank) }

pub fn Reading.right_count(self, cipher: Cipher) -> Size {
  deck.count(sign => @marks[sign].value() == cipher.value(sign))
}

pub fn Reading.wrong_count(self, cipher: Cipher) -> Size {
  deck.count(sign => @marks[sign].value() is some(value) and value != cipher.value(sign))
}

pub fn Reading.points(self, cipher: Cipher) -> Int {
  claim never panics
  claim result == deck.sum(sign => match @mark(sign) {
    :blank => 0
    :deciphered(value) | :guessed(value) => if value == cipher.value(sign) { 2 } else { -1 }
  })

  right_reward * @right_count(cipher) - wrong_cost * @wrong_count(cipher)
}
