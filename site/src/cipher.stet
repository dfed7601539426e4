// The deck's 27 signs, and the secret of what each one is worth.
import json { Json }
import random { Rng }

pub const script_size = 9
pub const deck_size = 27

pub type Value = Int where 1 <= it <= script_size

// The deck has one card for each sign. The first nine are in the first script, and so on.
pub type Sign = Int where 0 <= it < deck_size

pub table Script | title: Str | first: Sign {
  wedge          | "Wedge"    | 0
  tide           | "Tide"     | 9
  star           | "Star"     | 18
}

pub const all_values: List<Value> = [1, 2, 3, 4, 5, 6, 7, 8, 9]
pub const deck: List<Sign> = Script.all.flat_map(script => script.signs())

pub fn script_of(sign: Sign) -> Script {
  if sign < Script.tide.first { :wedge } else if sign < Script.star.first { :tide } else { :star }
}

pub fn Script.signs(self) -> List<Sign> {
  List.filled_by(script_size, place => Sign(@first + place))
}

pub type Cipher { values: [Value; deck_size] }
  // No two signs of a script are worth the same. A saved cipher is tested for this as it's read.
  claim every a in 0..deck_size {
    every b in 0..deck_size {
      if a != b and script_of(a) == script_of(b) { @values[a] != @values[b] }
    }
  }

pub Cipher is Json

// Shuffles each script by itself, so that a sign's place in the deck says nothing of its value.
pub fn Cipher.shuffled(edit rng: Rng) -> Cipher {
  var cipher = Cipher.in_order()
  for sign in 0..deck_size {
    cipher.exchange(sign, rng.between(script_of(sign).first, sign))
  }

  cipher
}

// Each script counts from 1 to 9.
pub fn Cipher.in_order() -> Cipher {
  var values: [Value; deck_size] = [1; deck_size]
  for sign in 0..deck_size { values[sign] = sign - script_of(sign).first + 1 }

  Cipher { values }
}

fn Cipher.exchange(edit self, a: Sign, b: Sign) {
  require script_of(a) == script_of(b)

  @values.swap(a, b)
}

pub fn Cipher.value(self, sign: Sign) -> Value { @values[sign] }

// Each script has exactly one sign for each of the nine values.
pub proof fn is_one_to_one(cipher: Cipher, script: Script, value: Value) {
  claim any sign: Sign { script_of(sign) == script and cipher.value(sign) == value }
  claim every a: Sign {
    every b: Sign {
      if script_of(a) == script_of(b) and cipher.value(a) == cipher.value(b) { a == b }
    }
  }

  proof pigeonhole_in_range(script.signs(), sign => cipher.value(sign), 1, script_size + 1)
}
