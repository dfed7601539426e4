// How the rivals think. Each choice is a pure function of what that rival is entitled to know.
import ./cipher { Script, Sign, Value, deck_size, script_size }
import ./evidence { Evidence }
import ./notebook { Notebook }
import ./pencil { Pencil }
import ./scoring { points }
import ./sealing { Reading, right_reward, wrong_cost }
import ./sign_facts { possible_by_sign }

// A rival's own cards and clues, the completed rounds, and how far the deal has gone. It has no
// cipher, nobody else's hand or clues, and none of the cards in the round that's being played.
pub data Outlook { hand: List<Sign>, evidence: Evidence, wins: Size, rounds_left: Size }

// The planner recurses once for each round that's left, so this keeps it shallow too.
fn Outlook.can_plan(self) -> Bool {
  1 <= @rounds_left <= @hand.size <= deck_size and @wins <= deck_size
}

// Looks up the card about which the least is known.
pub fn choose_translation(outlook: Outlook) -> Sign {
  require outlook.hand.any(sign => not outlook.evidence.has_clue(sign))
  claim never panics
  claim outlook.hand.has(result) and not outlook.evidence.has_clue(result)

  notebook = Notebook(outlook.evidence)
  unread = outlook.hand.filter(sign => not outlook.evidence.has_clue(sign))
  unread.max_by(sign => notebook.possible_values(sign).size)
    else panic("a hand has more cards than its holder has clues")
}

pub fn choose_wager(outlook: Outlook) -> Size {
  require outlook.can_plan()
  claim never panics except ["deep recursion"]
  claim result <= outlook.rounds_left

  chances = chances_of_winning(outlook)
  wagers = List.filled_by(outlook.rounds_left + 1, wager => Size(wager))
  wagers.max_by(wager => Planner(chances, wager).best_play(0, 0, outlook.rounds_left).points)
    else panic("there's always a wager of none")
}

pub fn choose_card(outlook: Outlook, wager: Size) -> Sign {
  require outlook.can_plan()
  claim never panics except ["deep recursion"]
  claim outlook.hand.has(result)

  var planner = Planner(chances_of_winning(outlook), wager)
  outlook.hand[planner.best_play(0, outlook.wins, outlook.rounds_left).place]
}

// Takes the likeliest guess that's left in each script, for as long as one is likely to pay.
pub fn choose_reading(evidence: Evidence) -> Reading {
  claim terminates
  claim never panics
  claim result.keeps_to(Notebook(evidence))

  notebook = Notebook(evidence)
  possible = possible_by_sign(notebook)
  var pencil = Pencil()
  for script in Script.all {
    var signs = Set<Sign>(), values = Set<Value>()
    for hunch in hunches(script, notebook, possible).sorted_by(hunch => -hunch.chance) {
      gain = hunch.chance * F64(right_reward) - (1.0 - hunch.chance) * F64(wrong_cost)
      if gain <= 0.0 { break }
      if signs.has(hunch.sign) or values.has(hunch.value) { continue }
      signs.add(hunch.sign)
      values.add(hunch.value)
      pencil.guess(notebook, hunch.sign, hunch.value)
    }
  }

  Reading(notebook, pencil)
}

data Hunch { sign: Sign, value: Value, chance: F64 }

const balancing_passes = 20

// Estimates the chance of each bead in a script. Each value belongs to one sign, and each sign has
// one value, so the weights are scaled each way in turn until both add up to about 1.
fn hunches(script: Script, notebook: Notebook, possible: [List<Value>]) -> List<Hunch> {
  var found = List<Hunch>()
  for sign in script.signs() {
    for value in possible[sign] {
      found.push(Hunch { sign, value, chance: plausibility(sign, value, notebook, possible) })
    }
  }

  for _ in 0..balancing_passes {
    var by_value = [0.0; script_size], by_sign = [0.0; deck_size]
    for hunch in found { by_value[hunch.value - 1] += hunch.chance }
    for edit hunch in found { hunch.chance /= by_value[hunch.value - 1] }
    for hunch in found { by_sign[hunch.sign] += hunch.chance }
    for edit hunch in found { hunch.chance /= by_sign[hunch.sign] }
  }

  found
}

// Guesses how likely each card in the hand is to win a round.
fn chances_of_winning(outlook: Outlook) -> List<F64> {
  notebook = Notebook(outlook.evidence)
  possible = possible_by_sign(notebook)
  outlook.hand.map(sign => {
    weighed = possible[sign].map(value => (value, plausibility(sign, value, notebook, possible)))
    weighed.sum(((value, weight)) => weight * chance_at(value)) / weighed.sum(pair => pair.1)
  })
}

// A value is likelier the more room it leaves for the signs that this one has met. So a sign that
// keeps winning is taken to be near the top of its range.
fn plausibility(sign: Sign, value: Value, notebook: Notebook, possible: [List<Value>]) -> F64 {
  var weight = 1.0
  for link in notebook.links {
    if link.upper == sign {
      weight *= F64(possible[link.lower].count(other => value >= other + link.margin))
    } else if link.lower == sign {
      weight *= F64(possible[link.upper].count(other => other >= value + link.margin))
    }
  }

  weight
}

// The chance that neither of two cards from the rest of the deck is worth more than this.
pub fn chance_at(value: Value) -> F64 {
  (no_higher, others) = (3 * value - 1, deck_size - 1)
  F64(no_higher * (no_higher - 1)) / F64(others * (others - 1))
}

// A card's place in the hand, and the points that the deal will bring on average if it's played.
data Play { place: Int, points: F64 }

// Tries every order in which the hand could be played, and remembers each position that it solves.
type Planner { chances: List<F64>, wager: Size, solved: Map<(Int, Size), Play> }
  claim 1 <= @chances.size <= deck_size
  claim every _, play in @solved { 0 <= play.place < @chances.size }

fn Planner.new(chances: [F64], wager: Size) -> Planner {
  proved require 1 <= chances.size <= deck_size

  Planner { chances, wager, solved: Map() }
}

// `spent` has a bit for each place in the hand whose card is gone.
fn Planner.best_play(edit self, spent: Int, wins: Size, rounds_left: Size) -> Play {
  proved require rounds_left >= 1 and wins + rounds_left <= 2 * deck_size
  claim @chances.size == old @chances.size and 0 <= result.place < @chances.size
  decreases (rounds_left, 0)

  if @solved.get((spent, wins)) is some(play) { return play }

  var best = Play { place: 0, points: -1.0 }
  for place in 0..@chances.size {
    after = spent | (1 << place)
    if after == spent { continue }
    if_won = @prospects(after, wins + 1, rounds_left - 1)
    if_lost = @prospects(after, wins, rounds_left - 1)
    average = @chances[place] * if_won + (1.0 - @chances[place]) * if_lost
    if average > best.points { best = Play { place, points: average } }
  }

  @solved[(spent, wins)] = best
  best
}

fn Planner.prospects(edit self, spent: Int, wins: Size, rounds_left: Size) -> F64 {
  proved require wins + rounds_left <= 2 * deck_size
  claim @chances.size == old @chances.size
  decreases (rounds_left, 1)

  if rounds_left == 0 { return F64(points(@wager, wins)) }
  @best_play(spent, wins, rounds_left).points
}
