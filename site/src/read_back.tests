// Reads the page back after every move of matches that are played at random. What it should show is
// worked out here from the notebook and the rounds, without the helpers that the views use.
import test_tabs { BrowserTab, css, open_tab }
import ./cipher { Sign, Value, all_values, deck }
import ./evidence { Round }
import ./forecast { forecast }
import ./game { Game }
import ./notebook { Comparison, Notebook }
import ./sample_match { show }
import ./samples { random_match }
import ./seats { Seat }
import ./signs { nickname }
import ./wording { listed, values_in_full }

with test_tabs

const left_to_right: List<Seat> = [:okoro, :you, :vance]

fn possible_in(game: Game) -> List<List<Value>> {
  notebook = Notebook(game.your_evidence())
  deck.map(sign => notebook.possible_values(sign))
}

fn names(signs: [Sign]) -> List<Text> { signs.map(sign => Text(nickname(sign))) }

fn attribute(tab: BrowserTab, target: Str, name: Str) -> Text {
  tab.attribute(target, name) else panic("that attribute is missing")
}

// Expects that each of `expected` picks out one element of this kind, and that there are no others.
fn expect_just(tab: BrowserTab, kind: Str, expected: [Text]) {
  expect tab.count(css(kind)) == expected.size
  if not expected.is_empty() { expect tab.count(css(expected.join(", "))) == expected.size }
}

test "each card has the notebook's label, gauge and forecast" {
  set_time_limit(240s)
  tab = open_tab("/")
  for game in random_match(u32(each(10..14))) {
    show(tab, game)
    (possible, hand) = (possible_in(game), game.your_hand())
    shown = left_to_right.filter_map(seat => game.face_up(seat))
    expect tab.texts(css(".spot .nickname")) == names(shown)
    expect tab.texts(css(".hand .nickname"))
      == if game.phase == :revealed { [] } else { names(hand) }
    if game.phase == :revealed { continue }

    places = left_to_right
        .filter(seat => game.face_up(seat) is not none)
        .map(seat => ".place.{seat.name}")
      + List.filled_by(hand.size, index => ".hand button:nth-child({index + 1})")
    expect_labels(tab, places, (shown + hand).map(sign => possible[sign]))

    notebook = Notebook(game.your_evidence())
    words = hand
      .filter(card => game.can_play(card))
      .map(card => Text(forecast(notebook, card, shown).label))
    expect tab.texts(css(".forecast")).filter(word => word != "") == words
  }
}

fn expect_labels(tab: BrowserTab, places: [Text], values_by_place: [List<Value>]) {
  var labels = List<Text>(), solid = List<Text>(), lit = List<Text>()
  for index, values in values_by_place {
    ends = "{values[0]}–{values[values.size - 1]}"
    labels.push(if values is [value] { "{value}" } else { ends.replace("1–9", "?") })
    if values.size == 1 { solid.push("{places[index]} .label.known") }
    for value in values {
      lit.push("{places[index]} .gauge .possible:nth-child({value})")
    }
  }

  expect tab.texts(css(".worth")) == labels
  expect_just(tab, ".label.known", solid)
  expect_just(tab, ".gauge .possible", lit)
}

test "the chart has the notebook's beads, and a line for each verdict that they don't show" {
  set_time_limit(240s)
  tab = open_tab("/")
  ys = all_values.map(value => attribute(tab, css(".chart .numeral", text: "{value}"), "y"))
  for game in random_match(u32(each(20..24))) {
    show(tab, game)
    possible = possible_in(game)
    var xs = List<Text>(), beads = List<Text>(), tokens = List<Text>()
    for sign in deck {
      (values, thread) = (possible[sign], ".thread[data-sign='{sign}']")
      path = attribute(tab, css("{thread} path"), "d")
      x = Text(path[1..].cut(' ').0)
      expect path == "M{x} {ys[values[0] - 1]} L{x} {ys[values[values.size - 1] - 1]}"
      for value in values {
        beads.push("{thread} .possible[cx='{x}'][cy='{ys[value - 1]}']")
      }

      frame = if values.size == 1 { ".known" } else { ":not(.known)" }
      tokens.push(".token{frame}[aria-label='{nickname(sign)} is worth {values_in_full(values)}']")
      xs.push(x)
    }

    expect Set.of(xs).size == 27
    expect_just(tab, ".thread .possible", beads)
    expect_just(tab, ".token", tokens)
    expect_just(tab, ".chart .line", expected_lines(game, possible, xs))
  }
}

// No two signs share a thread, so the x of each end of a line says which sign it touches.
fn expected_lines(game: Game, possible: [List<Value>], xs: [Text]) -> List<Text> {
  var lines = Map<(Sign, Sign), Text>()
  for index, round in game.rounds {
    is_newest = game.phase == :judged and index == game.rounds.size - 1
    for winner in Seat.all.filter(seat => round.is_highest.at(seat)) {
      for other in Seat.all.filter(seat => seat != winner) {
        (from, to, is_tie) =
          (round.cards.at(winner), round.cards.at(other), round.is_highest.at(other))
        do_beads_show =
          possible[from].all(a => possible[to].all(b => if is_tie { a == b } else { a > b }))
        if (do_beads_show and not is_newest) or (is_tie and from > to) { continue }
        kind = if is_tie { ".tie" } else { ":not(.tie)" }
        age = if is_newest { ".newest" } else { ":not(.newest)" }
        lines[(from, to)] = ".line{kind}{age}[d^='M{xs[from]} '][d*=', {xs[to]} ']"
      }
    }
  }

  lines.values()
}
