// Reads the page back after every move of matches that are played at random. What it should show is
// worked out here from the notebook and the rounds, without the helpers that the views use.
import json { Json }
import test_tabs { BrowserTab, css, open_tab }
import ./cipher { Script, Sign, Value, all_values, deck }
import ./evidence { Clue, Evidence, Round }
import ./forecast { forecast }
import ./game { Game }
import ./matches { guessing_match, random_match }
import ./notebook { Comparison, Notebook }
import ./opening { show }
import ./seats { BySeat, Seat }
import ./signs { nickname }
import ./steps { hand_of, score_row, token_of }
import ./wording { final_verdict, listed, values_in_full }

with test_tabs

const left_to_right: List<Seat> = [:okoro, :you, :vance]

fn possible_in(game: Game) -> List<List<Value>> {
  notebook = Notebook(game.your_evidence())
  deck.map(sign => notebook.possible_values(sign))
}

// Goes up the values in halves, and at each through the scripts, picking out the cards that are
// centered there.
fn hand_in_order(game: Game) -> List<Sign> {
  notebook = Notebook(game.your_evidence())
  held = [Script.wedge, Script.tide, Script.star]
    .flat_map(script => script.signs())
    .filter(sign => game.your_hand().has(sign))
    .map(sign => (sign, notebook.possible_values(sign)))
  var hand = List<Sign>()
  for halves in 2..=18 {
    for (sign, values) in held {
      if values.max() == halves - values[0] { hand.push(sign) }
    }
  }

  hand
}

fn names(signs: [Sign]) -> List<Text> { signs.map(sign => Text(nickname(sign))) }

fn attribute(tab: BrowserTab, target: Str, name: Str) -> Text {
  tab.attribute(target, name) else panic("that attribute is missing")
}

// Expects that each of `expected` picks out one element of this kind, and that there are no others.
fn expect_just(tab: BrowserTab, kind: Str, expected: [Text]) {
  expect tab.count(css(kind)) == expected.size
  if not expected.is_empty() { expect tab.count(css(expected.join(", "))) == expected.size }
}

test "each card has the notebook's label, gauge and forecast" {
  set_time_limit(240s)
  tab = open_tab("/")
  for game in random_match(u32(each(10..14))) {
    show(tab, game)
    (possible, hand) = (possible_in(game), hand_in_order(game))
    shown = left_to_right.filter_map(seat => game.face_up(seat))
    expect tab.texts(css(".spot .nickname")) == names(shown)
    expect hand_of(tab) == if game.phase is :reading | :revealed { [] } else { names(hand) }
    if game.phase is :reading | :revealed { continue }

    places = left_to_right
        .filter(seat => game.face_up(seat) is not none)
        .map(seat => ".place.{seat.name}")
      + List.filled_by(hand.size, index => ".hand button:nth-child({index + 1})")
    expect_labels(tab, places, (shown + hand).map(sign => possible[sign]))

    notebook = Notebook(game.your_evidence())
    words = hand
      .filter(card => game.can_play(card))
      .map(card => Text(forecast(notebook, card, shown).label))
    expect tab.texts(css(".forecast")).filter(word => word != "") == words
  }
}

fn expect_labels(tab: BrowserTab, places: [Text], values_by_place: [List<Value>]) {
  var labels = List<Text>(), solid = List<Text>(), lit = List<Text>()
  for index, values in values_by_place {
    ends = "{values[0]}–{values[values.size - 1]}"
    labels.push(if values is [value] { "{value}" } else { ends.replace("1–9", "?") })
    if values.size == 1 { solid.push("{places[index]} .label.known") }
    for value in values {
      lit.push("{places[index]} .gauge .possible:nth-child({value})")
    }
  }

  expect tab.texts(css(".worth")) == labels
  expect_just(tab, ".label.known", solid)
  expect_just(tab, ".gauge .possible", lit)
}

test "the chart has the notebook's beads, and a line for each verdict that they don't show" {
  set_time_limit(240s)
  tab = open_tab("/")
  ys = all_values.map(value => attribute(tab, css(".chart .numeral", text: "{value}"), "y"))
  for game in random_match(u32(each(20..24))) {
    show(tab, game)
    possible = possible_in(game)
    var xs = List<Text>(), beads = List<Text>(), tokens = List<Text>()
    for sign in deck {
      (values, thread) = (possible[sign], ".thread[data-sign='{sign}']")
      path = attribute(tab, css("{thread} path"), "d")
      x = Text(path[1..].cut(' ').0)
      expect path == "M{x} {ys[values[0] - 1]} L{x} {ys[values[values.size - 1] - 1]}"
      for value in values {
        beads.push("{thread} .possible[cx='{x}'][cy='{ys[value - 1]}']")
      }

      frame = if values.size == 1 { ".known" } else { ":not(.known)" }
      tokens.push(".token{frame}[aria-label='{nickname(sign)} is worth {values_in_full(values)}']")
      xs.push(x)
    }

    expect Set.of(xs).size == 27
    expect_just(tab, ".thread .possible", beads)
    expect_just(tab, ".token", tokens)
    expect_just(tab, ".chart .line", expected_lines(game, possible, xs))
  }
}

// No two signs share a thread, so the x of each end of a line says which sign it touches.
fn expected_lines(game: Game, possible: [List<Value>], xs: [Text]) -> List<Text> {
  var lines = Map<(Sign, Sign), Text>()
  for index, round in game.rounds {
    is_newest = game.phase == :judged and index == game.rounds.size - 1
    for winner in Seat.all.filter(seat => round.is_highest.at(seat)) {
      for other in Seat.all.filter(seat => seat != winner) {
        (from, to, is_tie) =
          (round.cards.at(winner), round.cards.at(other), round.is_highest.at(other))
        do_beads_show =
          possible[from].all(a => possible[to].all(b => if is_tie { a == b } else { a > b }))
        if (do_beads_show and not is_newest) or (is_tie and from > to) { continue }
        kind = if is_tie { ".tie" } else { ":not(.tie)" }
        age = if is_newest { ".newest" } else { ":not(.newest)" }
        lines[(from, to)] = ".line{kind}{age}[d^='M{xs[from]} '][d*=', {xs[to]} ']"
      }
    }
  }

  lines.values()
}

test "each sign hangs on its own thread, midway along its beads" {
  set_time_limit(240s)
  tab = open_tab("/")
  for game in random_match(u32(each(30..33))).filter(state => state.phase == :scored) {
    show(tab, game)
    for sign in deck {
      path = attribute(tab, css(".thread[data-sign='{sign}'] path"), "d")
      [x, foot, _, top] = numbers_in(path) else panic("a thread has two ends")
      style = attribute(tab, token_of(sign), "style")
      expect numbers_in(style) == [x, (foot + top) / 2.0]
    }
  }
}

fn numbers_in(text: Str) -> List<F64> {
  spaced = text.replace("M", " ").replace("L", " ").replace("px", " ")
  spaced.words().list().filter_map(word => word.to_float())
}

test "a sign's entry and the marks in the chart are the notebook's comparisons" {
  set_time_limit(240s)
  tab = open_tab("/")
  for move, game in random_match(u32(each(40..44))) {
    show(tab, game)
    (subject, notebook) = (deck[move % deck.size], Notebook(game.your_evidence()))
    tab.press_in(token_of(subject), "enter")

    values = notebook.possible_values(subject)
    is_clue = game.your_evidence().clues.any(clue => clue.sign == subject)
    source = if is_clue {
      ", by your own translation"
    } else if values.size == 1 {
      ", by deduction"
    } else {
      ""
    }

    expect tab.texts(css(".entry p"))
      == ["{nickname(subject)} is worth {values_in_full(values)}{source}."]

    var headings = List<Text>(), lists = List<Text>()
    for (standing, mark, title) in [
      (Comparison.higher, "▲", "Worth more"),
      (:equal, "=", "The same"),
      (:lower, "▼", "Worth less"),
    ] {
      signs = deck.filter(sign => sign != subject and notebook.compare(sign, subject) == standing)
      headings.push("{mark}{title}")
      lists.push(if signs.is_empty() { "none known" } else { names(signs).join(", ") })
      expect tab.count(css(".token .mark", text: mark)) == signs.size
      for sign in signs { expect tab.texts(token_of(sign, part: ".mark")) == [mark] }
    }

    expect (tab.texts(css(".entry dt")), tab.texts(css(".entry dd"))) == (headings, lists)
  }
}

test "each round says just what it added to the notebook" {
  set_time_limit(240s)
  tab = open_tab("/")
  var kinds = Set<Text>()

  // A breakthrough is rare, and the last of these matches has one.
  for seed in [50, 51, 52, 53, 56] {
    states = random_match(u32(seed))
    for move, game in states {
      if game.phase != :judged { continue }
      show(tab, game)
      (was, now) = (possible_in(states[move - 1]), possible_in(game))
      (kind, sentence) = expected_findings(was, now)
      kinds.add(kind)
      expect tab.texts(css(".prompt p")) == [sentence]
      expect tab.texts(css(".deciphered"))
        == ["{now.count(values => values.size == 1)} of 27 signs deciphered"]

      // A value that has been ruled out never comes back.
      expect deck.all(sign => now[sign].all(value => was[sign].has(value)))
    }
  }

  expect kinds.size == 4
}

fn expected_findings(was: [List<Value>], now: [List<Value>]) -> (Text, Text) {
  solved = deck.filter(sign => now[sign].size == 1 and was[sign] != now[sign])
  phrases = solved.map(sign => "{nickname(sign)} is {now[sign][0]}")
  lost = was.flatten().size - now.flatten().size
  match solved.size {
    0 if lost == 0 => ("nothing", "Your notebook rules out no more values.")
    0 => (
      "narrowed",
      "Your notebook rules out {lost} more {if lost == 1 { "value" } else { "values" }}.",
    )
    1..=3 => ("named", "Deciphered: {listed(phrases, "and")}!")
    else => ("counted", "A breakthrough: {solved.size} signs deciphered!")
  }
}

test "the inscription has the match's cipher, and gilds just the signs that were deciphered" {
  set_time_limit(240s)
  tab = open_tab("/")
  for seed in 60..72 {
    game = random_match(u32(seed)).last() else panic("a match has an end")
    cipher = game.inscription() else panic("the match is over")
    show(tab, game)
    (carved, possible) = (deck.sorted_by(sign => cipher.value(sign)), possible_in(game))
    gilded = carved.filter(sign => possible[sign] == [cipher.value(sign)])
    expect tab.texts(css(".carving text")) == names(carved)
    expect tab.texts(css(".gilded text")) == names(gilded)
    expect tab.is_visible("The {gilded.size} signs that you deciphered are gilded.")
  }
}

test "the stele shows each scholar's reading, which keeps to that scholar's notebook" {
  set_time_limit(240s)
  tab = open_tab("/")
  for seed in 120..126 {
    game = guessing_match(u32(seed)).last() else panic("a match has an end")
    cipher = game.inscription() else panic("the match is over")
    show(tab, game)
    for index, seat in Seat.all {
      tab.click(css(".stele [role='tab']:nth-of-type({index + 1})"))
      reading = game.reading_of(seat) else panic("the readings are sealed")
      notebook = Notebook(evidence_of(game, seat))
      var marks = List<Text>()
      for sign in deck {
        (beads, place) = (notebook.possible_values(sign), ".verse [data-sign='{sign}']")
        if beads.size == 1 { marks.push("{place} .gilded") }
        if seat == :you and beads.size > 1 {
          expect reading.mark(sign).value() == game.pencil.guess_at(sign)
        }

        :guessed(guess) = reading.mark(sign) else continue
        expect beads.has(guess)
        if guess == cipher.value(sign) {
          marks.push("{place} .correction:not(.wrong)")
        } else {
          marks.push("{place} .correction.wrong")
          expect tab.texts(css("{place} .wrong text")) == ["not", "{guess}"]
        }
      }

      expect_just(tab, ".gilded, .correction", marks)
    }
  }
}

// Only the save has a rival's clues.
data SavedClues { clues: BySeat<List<Clue>> }
SavedClues is Json

fn evidence_of(game: Game, seat: Seat) -> Evidence {
  saved = json.decode<SavedClues>(json.encode(game))
  Evidence { clues: saved.clues.at(seat), rounds: game.rounds }
}

test "the table has the lead, the wins and the scores that a referee would count from the cipher" {
  set_time_limit(240s)
  tab = open_tab("/")
  states = guessing_match(u32(each(80..84)))
  cipher = states[states.size - 1].inscription() else panic("the match is over")
  var wins = [0; 3], scores = [0; 3], leader = Seat.okoro
  for game in states[..states.size - 1] {
    show(tab, game)
    wagers = Seat.all.filter_map(seat => game.wager_of(seat, game.deal))
    if wagers.is_empty() { wins = [0; 3] }
    if game.judged_round() is some(round) {
      values = Seat.all.map(seat => cipher.value(round.cards.at(seat)))
      winners = Seat.all.filter(seat => values[Int(seat)] == values.max())
      for seat in winners { wins[Int(seat)] += 1 }

      leader = winners.min_by(seat => (Int(seat) - Int(leader) + 3) % 3) else panic("somebody won")
      expect_just(tab, ".spot .highest", winners.map(seat => ".place.{seat.name} .highest"))
    }

    if game.phase == :playing {
      expect tab.count(css(".face-down")) == [2, 0, 1][Int(leader)]
    }

    if game.phase == :scored {
      for seat in 0..3 {
        scores[seat] += wins[seat] + ([10, 3].get((wins[seat] - wagers[seat]).abs()) else 0)
      }
    }

    stakes = left_to_right.map(
      seat => wagers.get(Int(seat)).map(wager => "Won {wins[Int(seat)]}, wagered {wager}")
        else "No wager yet"
    )
    expect tab.texts(css(".stake")) == stakes
    expect tab.texts(css(".score"))
      == left_to_right.map(seat => scores[Int(seat)].with_noun("point", "points"))
  }

  ending = states[states.size - 1]
  show(tab, ending)
  var cells = List<Text>()
  for seat in Seat.all {
    reading = ending.reading_of(seat) else panic("the readings are sealed")
    hits =
      deck.filter_map(sign => reading.mark(sign).value().map(value => value == cipher.value(sign)))
    (right, wrong) = (hits.count(is_hit => is_hit), hits.count(is_hit => not is_hit))
    scores[Int(seat)] += 2 * right - wrong
    cells.push("{2 * right - wrong} {right} right, {wrong} wrong")
  }

  expect score_row(tab, "Reading") == cells.join(" | ")
  expect tab.texts(css(".total")) == scores.map(score => "{score}")
  expect tab.is_visible(final_verdict(Seat.all.filter(seat => scores[Int(seat)] == scores.max())))
}

test "each guess and each clash shows on the chart, in its entry and on its face-up card" {
  set_time_limit(240s)
  tab = open_tab("/")
  for move, game in guessing_match(u32(each(110..112))) {
    show(tab, game)
    guesses = deck.filter_map(sign => game.pencil.guess_at(sign).map(value => (sign, value)))
    clashing = clashing_signs(Notebook(game.your_evidence()), guesses)
    marks = deck.map(sign => Text(if clashing.has(sign) { "?!" } else { "?" }))
    expect tab.texts(css(".tag")) == guesses.map(((sign, value)) => "{value}{marks[sign]}")
    expect tab.count(css(".footnotes .clashes li")) == clashing.size / 2
    expect_just(tab, ".tag", guesses.map(((sign, _)) => ".tag[data-sign='{sign}']"))
    expect_just(
      tab,
      ".token.guessed",
      guesses.map(
        ((sign, value)) => ".guessed[data-sign='{sign}'][aria-label*='you guess {value}']"
      ),
    )

    subject = deck[move % deck.size]
    tab.press_in(token_of(subject), "enter")
    expect tab.texts(css(".entry .guess")) == guesses
      .filter(((sign, _)) => sign == subject)
      .map(((_, value)) => "You've penciled in {value}, which is only a guess.")

    expect tab.count(css(".entry .clashes li")) == clashing.count(sign => sign == subject)
    tab.press("escape")

    if game.phase is :reading | :revealed { continue }
    var cards = List<Text>()
    for sign in left_to_right.filter_map(seat => game.face_up(seat)) + hand_in_order(game) {
      cards.push(nickname(sign))
      if game.pencil.guess_at(sign) is some(value) { cards.push("You guess {value}{marks[sign]}") }
    }

    expect tab.texts(css(".nickname, .hunch")) == cards
  }
}

// What the notebook, the words under the cards and the rivals say, with one sign looked up.
fn knowledge_on(tab: BrowserTab, game: Game, subject: Sign) -> (List<Text>, Int, Int) {
  show(tab, game)
  tab.press_in(token_of(subject), "enter")
  parts = ".worth, .forecast, .needless, .entry p, .entry dd, .mark, .deciphered, .remark"
  words = tab.texts(css("{parts}, .nickname, .stake, .prompt p:not(.settled)"))
  tab.press("escape")
  (words, tab.count(css(".possible")), tab.count(css(".line")))
}

test "nothing that's stated as known depends on a guess" {
  set_time_limit(240s)
  tab = open_tab("/")
  plain = random_match(130)
  for move, guessed in guessing_match(130) {
    subject = deck[move % deck.size]
    expect knowledge_on(tab, guessed, subject) == knowledge_on(tab, plain[move], subject)
  }
}

// Has a sign once for each clash that it's in.
fn clashing_signs(notebook: Notebook, guesses: [(Sign, Value)]) -> List<Sign> {
  var signs = List<Sign>()
  for (sign, value) in guesses {
    for (other, other_value) in guesses {
      does_agree = match notebook.compare(sign, other) {
        :higher => value > other_value
        :equal => value == other_value
        :lower => value < other_value
        :unknown => true
      }

      if not does_agree { signs.push(sign) }
    }
  }

  signs
}
