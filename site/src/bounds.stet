// The least and the most that each sign could be worth, and two ways to find that they're absurd.
import ./cipher { Cipher, Script, Sign, Value, deck_size, script_of, script_size }

// The upper sign is worth at least `margin` more than the lower one.
pub data Link { upper: Sign, lower: Sign, margin: Margin }

pub type Margin = Int where 0 <= it <= 1

pub fn above(upper: Sign, lower: Sign) -> Link { Link { upper, lower, margin: 1 } }
pub fn at_least(upper: Sign, lower: Sign) -> Link { Link { upper, lower, margin: 0 } }

pub fn Link.is_tie(self) -> Bool { @margin == 0 }

pub spec fn Link.holds(self, cipher: Cipher) -> Bool {
  cipher.value(@upper) >= cipher.value(@lower) + @margin
}

pub spec fn all_hold(links: [Link], cipher: Cipher) -> Bool {
  every link in links { link.holds(cipher) }
}

pub data Bounds {
  lows: [Value; deck_size] = [1; deck_size],
  highs: [Value; deck_size] = [script_size; deck_size],
}

pub spec fn Bounds.admits(self, cipher: Cipher) -> Bool {
  every sign: Sign { @lows[sign] <= cipher.value(sign) <= @highs[sign] }
}

// How much further the bounds could move inward, which shows that narrowing them comes to an end.
pub spec fn Bounds.slack(self) -> Int {
  @highs.sum(high => Int(high)) + @lows.sum(low => script_size - low)
}

pub fn Bounds.supposing(take self, sign: Sign, value: Value) -> Bounds {
  claim every cipher: Cipher {
    if (old self).admits(cipher) and cipher.value(sign) == value { result.admits(cipher) }
  }

  @lows[sign] = value
  @highs[sign] = value
  self
}

// True only if no cipher within these bounds keeps all the links. It can miss a contradiction that
// would take a search to find, which makes the notebook say less, and never something false.
pub fn Bounds.contradict(self, links: [Link]) -> Bool {
  claim every cipher: Cipher {
    if @admits(cipher) and all_hold(links, cipher) { not result }
  }

  // It never misses two signs of a script that are both held to one value.
  claim every a: Sign {
    every b: Sign {
      every value: Value {
        if @share(a, b, value) { result }
      }
    }
  }

  narrowed = @narrowed_by(links) else return true
  Script.all.any(script => narrowed.is_crowded(script))
}

// Pushes linked signs apart until nothing moves. It's none if some sign is left with no value.
fn Bounds.narrowed_by(self, links: [Link]) -> Bounds? {
  claim every cipher: Cipher {
    if @admits(cipher) and all_hold(links, cipher) { result is some(b) and b.admits(cipher) }
  }

  claim if result is some(narrowed) {
    every sign: Sign { narrowed.is_within(sign, @lows[sign], @highs[sign]) }
  }

  var bounds = self, has_moved = true
  while has_moved {
    decreases bounds.slack() + Int(has_moved)
    invariant every cipher: Cipher {
      if @admits(cipher) and all_hold(links, cipher) { bounds.admits(cipher) }
    }

    has_moved = false
    spec slack_before = bounds.slack()
    for link in links {
      invariant bounds.slack() + Int(has_moved) <= slack_before

      floor = bounds.lows[link.lower] + link.margin
      ceiling = bounds.highs[link.upper] - link.margin
      if floor > bounds.highs[link.upper] { return none }
      if bounds.lows[link.upper] < floor or bounds.highs[link.lower] > ceiling {
        bounds.lows[link.upper] = max(bounds.lows[link.upper], floor)
        bounds.highs[link.lower] = min(bounds.highs[link.lower], ceiling)
        has_moved = true
      }
    }
  }

  bounds
}

// Whether some run of values has to hold more of this script's signs than it has room for.
fn Bounds.is_crowded(self, script: Script) -> Bool {
  claim every cipher: Cipher {
    if @admits(cipher) { not result }
  }

  claim every a: Sign {
    every b: Sign {
      every value: Value {
        if script_of(a) == script and @share(a, b, value) { result }
      }
    }
  }

  signs = script.signs()
  for low in 1..=script_size {
    invariant every value in 1..low { @held_to(script, value) <= 1 }

    for high in low..=script_size {
      invariant high == low or @held_to(script, low) <= 1

      if signs.count(sign => @is_within(sign, low, high)) > high - low + 1 {
        prove every cipher: Cipher { not @admits(cipher) } by {
          has_room(self, cipher, script, low, high)
        }

        return true
      }
    }
  }

  prove every a: Sign {
    every b: Sign {
      every value: Value { script_of(a) != script or not @share(a, b, value) }
    }
  } by {
    counts_both(self, a, b, value)
  }

  false
}

spec fn Bounds.held_to(self, script: Script, value: Int) -> Int {
  script.signs().count(sign => @is_within(sign, value, value))
}

proof fn counts_both(bounds: Bounds, a: Sign, b: Sign, value: Value) {
  claim if bounds.share(a, b, value) { bounds.held_to(script_of(a), value) >= 2 }
}

spec fn Bounds.share(self, a: Sign, b: Sign, value: Value) -> Bool {
  a != b
    and script_of(a) == script_of(b)
    and @is_within(a, value, value)
    and @is_within(b, value, value)
}

fn Bounds.is_within(self, sign: Sign, low: Int, high: Int) -> Bool {
  low <= @lows[sign] and @highs[sign] <= high
}

// A script's signs all have different values, so no more of them lie in a run than it has values.
proof fn has_room(bounds: Bounds, cipher: Cipher, script: Script, low: Value, high: Value) {
  require bounds.admits(cipher), low <= high
  claim script.signs().count(sign => bounds.is_within(sign, low, high)) <= high - low + 1

  inside = script.signs().filter(sign => bounds.is_within(sign, low, high))
  pigeonhole_in_range(inside, sign => cipher.value(sign), low, high + 1)
}
