// Where everything goes in the notebook's chart. Each sign has a thread of its own, and hangs on it
// halfway between the least and the most that it could be worth.
import ./bounds { Link, above, at_least }
import ./cipher { Cipher, Script, Sign, Value, deck, deck_size, script_of, script_size }
import ./evidence { Round }
import ./notebook { links_in }
import ./point { Point }
import ./seats { Seat }
import ./sign_facts { allows }
import ./value_range { ValueRange, range_of }

const margin = 22.0
const thread_gap = 26.0
const token_reach = 13.0
const note_reach = 22.0
const lane_gap = 6.0
const lane_width = thread_gap * F64(script_size)

// A sign's place in the chart. Each script's threads are sorted, so that they end as a staircase.
pub data Thread { key sign: Sign, across: F64, range: ValueRange }

// Gives a thread for each sign, in the order of the deck.
pub fn threads(possible: [List<Value>]) -> List<Thread> {
  claim result.size == deck_size and every sign: Sign { result[sign].sign == sign }
  claim every cipher: Cipher {
    if allows(possible, cipher) {
      every sign: Sign {
        result[sign].range.low <= cipher.value(sign) <= result[sign].range.high
      }
    }
  }

  ranges = possible.map(values => range_of(values))
  deck.map(sign => {
    script = script_of(sign)
    lane = script.signs().sorted_by(other => ranges[other].twice_the_middle())
    place = lane.find(sign) else panic("a sign isn't in its own script")
    across = lane_start(script) + (F64(place) + 0.5) * thread_gap
    Thread { sign, across, range: ranges[sign] }
  })
}

// The arrows and the arches to draw. The newest are drawn even if the threads make them needless.
pub fn lines(rounds: [Round], newest: [Link], all_threads: [Thread]) -> List<Link> {
  require all_threads.size == deck_size

  // An arrow runs down to a sign that's worth less, and an arch joins two that are equal.
  claim every cipher: Cipher {
    if rounds.all(round => round.fits(cipher)) {
      every line in result {
        (upper, lower) = (cipher.value(line.upper), cipher.value(line.lower))
        if line.is_tie() { upper == lower } else { upper > lower }
      }
    }
  }

  // Rubbing lines out loses no verdict.
  claim every round in rounds {
    every winner: Seat {
      if round.is_highest.at(winner) {
        shows_verdict(result, all_threads, round, winner, winner.next)
          and shows_verdict(result, all_threads, round, winner, winner.next.next)
      }
    }
  }

  // An old line stays only if the threads wouldn't show the same without it.
  claim every line in result {
    newest.has(line)
      or not if line.is_tie() {
        shows_tie([], all_threads, line.upper, line.lower)
      } else {
        shows_win([], all_threads, line.upper, line.lower)
      }
  }

  links_in(rounds).filter(link => {
    // A tie is a link each way, and one line does for both.
    is_second_of_tie = link.is_tie() and link.upper > link.lower
    not is_second_of_tie and (newest.has(link) or not is_evident(link, all_threads))
  })
}

spec fn shows_verdict(
  drawn: [Link],
  all_threads: [Thread],
  round: Round,
  winner: Seat,
  other: Seat,
) -> Bool {
  (a, b) = (round.cards.at(winner), round.cards.at(other))
  if round.is_highest.at(other) {
    shows_tie(drawn, all_threads, a, b)
  } else {
    shows_win(drawn, all_threads, a, b)
  }
}

spec fn shows_win(drawn: [Link], all_threads: [Thread], winner: Sign, loser: Sign) -> Bool {
  drawn.has(above(winner, loser)) or all_threads[winner].range.low > all_threads[loser].range.high
}

spec fn shows_tie(drawn: [Link], all_threads: [Thread], a: Sign, b: Sign) -> Bool {
  (first, second) = (all_threads[a].range, all_threads[b].range)
  drawn.has(at_least(a, b))
    or drawn.has(at_least(b, a))
    or first.low == first.high == second.low == second.high
}

// Whether the two threads show this link by themselves, so that its line can be rubbed out.
fn is_evident(link: Link, all_threads: [Thread]) -> Bool {
  (upper, lower) = (all_threads[link.upper].range, all_threads[link.lower].range)
  if not link.is_tie() { return upper.low > lower.high }
  upper.low == upper.high and lower.low == lower.high and upper.low == lower.low
}

fn lane_start(script: Script) -> F64 { margin + F64(Int(script)) * (lane_width + lane_gap) }

// Values rise up the page, except on a phone, where they run from left to right.
// `mark_side` is 1 if a sign's mark usually goes toward the higher values, and -1 if not.
pub table Layout | step: F64 | mark_side: F64 {
  upright        | 46.0      | 1.0
  sideways       | 35.0      | -1.0
}

pub fn Layout.point(self, across: F64, value: F64) -> Point {
  match self {
    :upright => Point { x: across, y: margin + (F64(script_size) + 0.5 - value) * @step }
    :sideways => Point { x: margin + (value - 0.5) * @step, y: across }
  }
}

pub fn Layout.view_box(self) -> Text {
  (across, along) = (lane_start(:star) + lane_width, margin + F64(script_size) * @step)
  if self == :upright { "0 0 {across} {along}" } else { "0 0 {along} {across}" }
}

pub fn Layout.numeral_point(self, value: Value) -> Point { @point(margin / 2.0, F64(value)) }

// A guess's tag goes on its bead, unless the sign would hide it there. Then it goes just beside.
pub fn Layout.tag_point(self, thread: Thread, guess: Value) -> Point {
  distance = max((F64(guess) - thread.range.middle()).abs(), note_reach / @step)
  @point(thread.across, thread.range.middle() + @tag_side(thread, guess) * distance)
}

fn Layout.tag_side(self, thread: Thread, guess: Value) -> F64 {
  if F64(guess) == thread.range.middle() { return -@mark_side }
  if F64(guess) > thread.range.middle() { 1.0 } else { -1.0 }
}

// A sign's mark goes along its own thread, where no other sign can be, and away from any tag.
pub fn Layout.mark_transform(self, thread: Thread, guess: Value?) -> Text {
  side = guess.map(value => -@tag_side(thread, value)) else @mark_side
  match self {
    :upright => "translate(0 {-side * note_reach})"
    :sideways => "translate({side * note_reach} 0)"
  }
}

pub fn Layout.title_transform(self, script: Script) -> Text {
  (across, along) = (lane_start(script) + lane_width / 2.0, margin / 2.0)
  match self {
    :upright => "translate({across} {along})"
    :sideways => "translate({along} {across}) rotate(-90)"
  }
}

// The rest are SVG paths.

fn Layout.at(self, across: F64, value: F64) -> Text {
  point = @point(across, value)
  "{point.x} {point.y}"
}

fn Layout.box_path(self, from: F64, to: F64, low: F64, high: F64) -> Text {
  "M{@at(from, low)} L{@at(from, high)} L{@at(to, high)} L{@at(to, low)} Z"
}

pub fn Layout.lane_path(self, script: Script) -> Text {
  @box_path(lane_start(script), lane_start(script) + lane_width, 0.5, F64(script_size) + 0.5)
}

// A bead's target reaches halfway to the threads on either side, and stops short of the next one.
pub fn Layout.target_path(self, thread: Thread, value: Value) -> Text {
  (side, along) = (thread_gap / 2.0, 0.4)
  @box_path(thread.across - side, thread.across + side, F64(value) - along, F64(value) + along)
}

// The whole length of a thread, and of those on either side.
pub fn Layout.surroundings_path(self, thread: Thread) -> Text {
  side = thread_gap * 1.5
  @box_path(thread.across - side, thread.across + side, 0.5, F64(script_size) + 0.5)
}

pub fn Layout.rule_path(self, value: Value) -> Text {
  "M{@at(margin, F64(value))} L{@at(lane_start(:star) + lane_width, F64(value))}"
}

pub fn Layout.thread_path(self, thread: Thread) -> Text {
  "M{@at(thread.across, F64(thread.range.low))} L{@at(thread.across, F64(thread.range.high))}"
}

// A link leaves the foot of its winner and comes down on its loser. A tie arches from top to top.
pub fn Layout.link_path(self, link: Link, all_threads: [Thread]) -> Text {
  (upper, lower) = (all_threads[link.upper], all_threads[link.lower])
  (edge, direction) = (token_reach / @step, if link.is_tie() { 1.0 } else { -1.0 })
  (start, end) = (upper.range.middle() + direction * edge, lower.range.middle() + edge)
  pull = if link.is_tie() { 0.3 } else { max((start - end) / 2.0, 0.7) }
  "M{@at(upper.across, start)} C{@at(upper.across, start + direction * pull)} "
    + "{@at(lower.across, end + pull)}, {@at(lower.across, end)}"
}
