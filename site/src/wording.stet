// The sentences that the page builds from the state of the match.
import ./cipher { Cipher, Value, deck, script_size }
import ./clashes { Clash }
import ./evidence { Round }
import ./notebook { is_rising }
import ./pencil { Erasure }
import ./sealing { Reading, right_reward, wrong_cost }
import ./seats { Seat }
import ./signs { nickname }
import ./value_range { ValueRange, range_of }

// Joins words as in "a, b or c".
pub fn listed(words: [Text], conjunction: Str) -> Text {
  last = words.last() else return ""
  if words.size == 1 { last } else { "{words[..words.size - 1].join(", ")} {conjunction} {last}" }
}

// Just the ends of a sign's range, for the corner of a card.
pub fn range_label(values: [Value]) -> Text {
  require not values.is_empty()
  claim never panics
  claim if is_rising(values) {
    every value in values { label_allows(result, value) }
  }

  claim if values is [value] { result == "{value}" }

  ValueRange { low, high } = range_of(values)
  if low == high { "{low}" } else if high - low + 1 == script_size { "?" } else { "{low}–{high}" }
}

// Whether someone who reads this label would think that the card could have this value.
pub spec fn label_allows(label: Str, value: Value) -> Bool {
  label == "?" or label == "{value}" or any low: Value {
    any high: Value { low <= value <= high and label == "{low}–{high}" }
  }
}

// Every value that a sign may have, as in "1–4, 6 or 7".
pub fn values_in_full(values: [Value]) -> Text {
  var parts = List<Text>()
  for low in values.filter(value => values.all(other => other != value - 1)) {
    var high: Int = low
    while values.any(value => value == high + 1) { high += 1 }

    if high - low >= 2 {
      parts.push("{low}–{high}")
    } else {
      for value in low..=high { parts.push("{value}") }
    }
  }

  listed(parts, "or")
}

// Names some scholars at the start of a sentence.
fn names(scholars: [Seat]) -> Text { listed(scholars.map(seat => Text(seat.title)), "and") }

pub fn verdict(round: Round) -> Text {
  winners = Seat.all.filter(seat => round.is_highest.at(seat))
  cards = listed(winners.map(seat => Text(nickname(round.cards.at(seat)))), "and")
  match winners {
    [:you] => "{cards} is highest. You win the round."
    [rival] => "{cards} is highest. {rival.title} wins the round."
    else => "{cards} tie for highest! {names(winners)} each win."
  }
}

// Ends a sign's spoken label, after what it's worth.
pub fn guess_aside(guess: Value?, is_clashing: Bool) -> Text {
  value = guess else return ""
  ", and you guess {value}{if is_clashing { ", which clashes" } else { "" }}"
}

pub fn guess_tag(guess: Value, is_clashing: Bool) -> Text {
  if is_clashing { "{guess}?!" } else { "{guess}?" }
}

pub fn clash_sentence(clash: Clash) -> Text {
  (first, second) = (nickname(clash.first.sign), nickname(clash.second.sign))
  comparison = match clash.stated {
    :higher => "{first} is worth more than {second}"
    :lower => "{first} is worth less than {second}"
    :equal => "{first} is worth the same as {second}"
    :unknown => panic("a clash goes against a comparison")
  }

  "Your guesses {first} {clash.first.value} and {second} {clash.second.value} clash: {comparison}."
}

// What the newest guess, or the player's own rubbing out, has erased.
pub fn pencil_news(erased: [Erasure]) -> Text {
  erasure = erased.first() else return ""
  gone = "Your guess of {erasure.value} for {nickname(erasure.sign)} is rubbed out"
  match erasure.cause {
    :by_hand => "{gone}."
    :taken_by(sign) => "{gone}, since you've guessed that for {nickname(sign)}."
    :ruled_out | :confirmed => ""
  }
}

// What the newest translation or round has done to the guesses.
pub fn settled_news(erased: [Erasure]) -> Text {
  right = erased
    .filter(erasure => erasure.cause == :confirmed)
    .map(erasure => "{nickname(erasure.sign)} is {erasure.value}")
  wrong = erased
    .filter(erasure => erasure.cause == :ruled_out)
    .map(erasure => "{erasure.value} for {nickname(erasure.sign)}")

  var sentences = List<Text>()
  if not right.is_empty() { sentences.push("You were right: {listed(right, "and")}.") }
  if not wrong.is_empty() {
    (guesses, are) = if wrong.size == 1 { ("guess", "is") } else { ("guesses", "are") }
    sentences.push("Your {guesses} of {listed(wrong, "and")} {are} ruled out, and rubbed out.")
  }

  sentences.join(" ")
}

pub fn wager_outcome(wager: Size, wins: Size) -> Text {
  if wins == wager { return "Exactly right" }
  if wins > wager { "{wins - wager} too many" } else { "{wager - wins} too few" }
}

// What a reading would earn for sure, and how much more it could gain or lose.
pub fn stakes(deciphered: Int, guessed: Int) -> Text {
  sure = "Your deciphered signs will earn {deciphered * right_reward} points."
  if guessed == 0 { return "{sure} You have no guesses at stake." }
  "{sure} Your {guessed.with_noun("guess", "guesses")} could add up to {guessed * right_reward}, "
    + "or cost up to {guessed * wrong_cost}."
}

pub fn gilding_caption(scholar: Seat, deciphered: Int) -> Text {
  who = if scholar == :you { "you" } else { scholar.title }
  "The {deciphered} signs that {who} deciphered are gilded."
}

pub fn guesses_caption(scholar: Seat, reading: Reading, secret: Cipher) -> Text {
  mistakes = deck.filter_map(sign => match reading.mark(sign) {
    :guessed(value) if value != secret.value(sign) => some("{nickname(sign)} for {value}")
    else => none
  })

  if mistakes.is_empty() { return "A tick marks each guess, and none was wrong." }
  "A tick marks a right guess, and “not” a wrongly guessed value. "
    + "{scholar.title} took {listed(mistakes, "and")}."
}

pub fn final_verdict(winners: [Seat]) -> Text {
  match winners {
    [:you] => "You win the match!"
    [rival] => "{rival.title} wins the match."
    else => "{names(winners)} share the match."
  }
}
