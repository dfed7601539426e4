// A second tap or click in one place, when the first has changed what lies there.
// The waits here are the gaps between presses, which are what's being tested.
import random { Rng }
import test_tabs { BrowserTab, css, wait }
import ./matches { game_at, step }
import ./opening { Pointer, laptop, open_at, show }
import ./screen { click_at, middle_of, press_at, scroll_to, tap_at }
import ./steps {
  card, card_at, guess_each, hand_of, saved_guesses, token, wait_for_motion, wait_out_second_tap,
}

with test_tabs

// Long enough for the second-tap rule to run out, with some to spare.
const over_a_second = 1100ms

fn tap_twice(tab: BrowserTab, target: Str, gap: Duration) {
  wait_for_motion()
  wait_out_second_tap()
  spot = middle_of(tab, target)
  tap_at(tab, spot)
  wait(gap)
  tap_at(tab, spot)
}

test "a slow second tap on a wager plays no card, and a later one does" {
  set_time_limit(120s)
  tab = open_at(1, :translating, :finger, each((320, 640), (390, 844)))
  guess_each(tab, [("Rake", 8), ("Tree", 3)])
  tab.click(card("Rake"))
  tap_twice(tab, "Wager 1", each(600ms, 900ms))
  expect tab.texts(css(".you .stake")) == ["Won 0, wagered 1"] and hand_of(tab).size == 6

  wait(1200ms)
  tab.tap(card("Wave"))
  expect tab.texts(css(".you .nickname")) == ["Wave"]
}

test "a slow second tap on a dialog's button doesn't play the card behind it" {
  set_time_limit(120s)
  (size, opener, closer) = each(
    ((390, 844), "New match", "Keep playing"),
    ((375, 667), "How to play", "Back to the table"),
  )
  tab = open_at(2, :playing, :finger, size)
  tab.tap(opener)
  tab.focus(closer)
  tap_twice(tab, closer, 600ms)
  expect tab.count(css("dialog")) == 0 and hand_of(tab).size == 7
}

test "a slow second tap on Abandon it doesn't spend the new match's translation" {
  tab = open_at(2, :playing, :finger, (390, 844))
  tab.tap("New match")
  tap_twice(tab, "Abandon it", 600ms)
  expect tab.is_visible("Deal 1 of 4") and tab.is_visible("Choose one of your cards to translate.")
}

test "a slow second tap on a sign doesn't press the button that has covered it" {
  tab = open_at(1, :translating, :finger, (390, 844))
  guess_each(tab, [("Gate", 4), ("Tree", 5)])
  tab.click("Done")
  scroll_to(tab, token("Tree"), 815.0)
  tap_twice(tab, token("Tree"), 600ms)
  expect saved_guesses(tab) == ["Gate 4", "Tree 5"]
}

test "a slow second click on How to play doesn't close it by its backdrop, until a second is up" {
  tab = open_at(1, :playing, :mouse, laptop)
  spot = middle_of(tab, "How to play")
  for (pause, dialogs) in [(0s, 1), (990ms, 1), (10ms, 0)] {
    wait(pause)
    click_at(tab, spot)
    expect tab.count(css("dialog")) == dialogs
  }
}

// Clicks "Score the deal", which puts "Next deal" in its place, and gives the spot.
fn score_the_deal(tab: BrowserTab) -> Point {
  var game = game_at(1, 1, :judged)
  while game.phase != :judged or game.rounds_left() > 0 { step(edit game) }

  show(tab, game)
  spot = middle_of(tab, "Score the deal")
  click_at(tab, spot)
  wait(600ms)
  spot
}

test "a click that's over 10 pixels off counts at once, and so does a key" {
  set_time_limit(120s)
  tab = open_at(1, :judged, :mouse, laptop)
  spot = score_the_deal(tab)
  click_at(tab, Point { x: spot.x + 8.0, y: spot.y + 5.0 })
  expect tab.is_visible("Deal 1 is over.")
  if each(false, true) {
    tab.press("enter")
  } else {
    click_at(tab, Point { x: spot.x + 9.0, y: spot.y + 7.0 })
  }

  expect tab.is_visible("Deal 2 of 4")
}

test "a click on nothing doesn't cut the second short, but one on another control does" {
  set_time_limit(120s)
  (between, deal) = each((css("h1"), "Deal 1 of 4"), (token("Tree"), "Deal 2 of 4"))
  tab = open_at(1, :judged, :mouse, laptop)
  spot = score_the_deal(tab)
  tab.click(between)
  click_at(tab, spot)
  expect tab.texts(css(".progress")) == [deal]
}

test "a second click counts at once on the same control, or on a neighbor that was there already" {
  tab = open_at(1, :translating, :mouse, laptop)
  for is_open in ["true", "false", "true"] {
    tab.click(token("Tree"))
    expect tab.attribute(token("Tree"), "aria-pressed") == is_open
  }

  five = tab.bounding_box("Guess 5 for Tree")
  for (x, guesses) in [(five.x + 2.0, "Tree 5"), (five.x - 6.0, "Tree 4")] {
    click_at(tab, Point { x, y: five.y + five.height / 2.0 })
    expect saved_guesses(tab) == [guesses]
  }
}

// Presses somewhere on a control, and then again, up to 10 pixels off and under a second later. The
// match and the dialogs must be as the first press left them.
fn fumble(tab: BrowserTab, pointer: Pointer, target: Str, edit rng: Rng) {
  tab.hover(target)
  wait(over_a_second)
  (box, middle) = (tab.bounding_box(target), middle_of(tab, target))
  first = Point {
    x: middle.x + (rng.float() - 0.5) * box.width / 3.0,
    y: middle.y + (rng.float() - 0.5) * box.height / 2.0,
  }

  before = outcome(tab)
  press_at(tab, pointer, first)
  wait(Duration.from_ms(rng.between(50, 950)))
  meant = outcome(tab)
  expect meant != before
  second = Point { x: first.x + rng.float() * 14.0 - 7.0, y: first.y + rng.float() * 14.0 - 7.0 }
  press_at(tab, pointer, second)
  expect outcome(tab) == meant
  wait(over_a_second)
}

fn outcome(tab: BrowserTab) -> (Text?, Int) {
  (tab.stored(:local, "match"), tab.count(css("dialog")))
}

test "no control's press, if it's repeated within a second, does any more than it did once" {
  set_time_limit(240s)
  (pointer, size) = each(
    (Pointer.finger, (320, 640)),
    (Pointer.finger, (390, 844)),
    (Pointer.finger, (844, 390)),
    (Pointer.mouse, laptop),
  )
  var rng = random.new(size.0)
  tab = open_at(1, :translating, pointer, size)
  tab.set_frame_rate(10)
  guess_each(tab, [("Rake", 8), ("Tree", 3)])
  for target in [
    "Guess 4 for Tree", "Rub out", "Guess 3 for Tree", card("Rake"), "Wager 1",
    "How to play", "Back to the table", "New match", "Keep playing",
    card("Rake"), "Next round", card("Tree"), "Next round", card("Wave"), "Next round",
    card("Reed"), "Score the deal", "Next deal", "New match", "Abandon it",
  ] {
    fumble(tab, pointer, target, edit rng)
  }

  show(tab, game_at(1, 4, :scored))
  for target in ["On to the reading", "Seal my reading", "Dig up another deck"] {
    fumble(tab, pointer, target, edit rng)
  }
}

test "a double click doesn't skip the deal's scores" {
  tab = open_at(1, :judged)
  for _ in 0..3 {
    tab.click("Next round")
    tab.double_click(card_at(1))
  }

  tab.double_click("Score the deal")
  expect tab.is_visible("Deal 1 is over.")
}
