// Who keeps the keyboard's focus in the notebook, and why.
//
// A typed guess is heard only by the element that has the focus. A sign in the chart hears one for
// itself, and the tray with the pencil's buttons hears one for the sign that's open. Left alone, a
// browser takes the focus away at each press on something that can't hold it, and typing would stop
// working while the tray still showed. So each part of the notebook hands its mousedown to a
// function here.
import ./cipher { Sign }
import ./study

pub const tray_id: HtmlName = "tray"

// The tray's buttons for values are counted from 0.
pub fn value_id(index: Int) -> HtmlName { "tray-{index}" }

pub fn token_id(sign: Sign) -> HtmlName { "sign-{sign}" }

// A sign takes the focus itself, as the browser would have it. The press has to stop there, or it
// would go on to `press_on_chart`, which would give the focus to the tray of the sign before.
pub fn press_on_sign(event: PointerEvent) { event.stop_propagation() }

// The rest of the chart, beads included, can't hold the focus. So it goes to the tray, if that's
// open.
pub fn press_on_chart(event: PointerEvent) {
  if study.guessable is none { return }
  event.prevent_default()
  Window.focus(tray_id)
}

// An entry and the pencil's news leave the focus where it is. That may also be on a card, whose
// entry would close if it lost it.
pub fn press_on_words(event: PointerEvent) { event.prevent_default() }

// Tab goes from the open sign to its tray, which would otherwise come after all the other signs.
pub fn tab_from_sign(sign: Sign, event: KeyEvent) {
  if study.guessable != sign { return }
  event.prevent_default()
  Window.focus(value_id(0))
}

// The tray may have the focus as it goes, so it hands that back to its sign.
pub fn close_tray(sign: Sign) {
  study.unpin()
  Window.focus(token_id(sign))
}
