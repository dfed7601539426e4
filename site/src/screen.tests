// Helpers that go by places on the screen, as a finger does, and not by what's meant to be there.
import test_tabs { BoundingBox, BrowserTab, css }
import ./opening { Pointer }
import ./point { Point }
import ./steps { wait_for_motion }

pub fn middle(box: BoundingBox) -> Point {
  Point { x: box.x + box.width / 2.0, y: box.y + box.height / 2.0 }
}

pub fn middle_of(tab: BrowserTab, target: Str) -> Point { middle(tab.bounding_box(target)) }

pub fn is_within(spot: Point, box: BoundingBox) -> Bool {
  box.x <= spot.x <= box.x + box.width and box.y <= spot.y <= box.y + box.height
}

// Scrolls until the target's middle is this far down the screen.
pub fn scroll_to(tab: BrowserTab, target: Str, y: F64) {
  tab.hover(css("h1"))
  tab.scroll_by(css("h1"), 0.0, middle_of(tab, target).y - y)
  wait_for_motion(2s)
  expect (middle_of(tab, target).y - y).abs() < 1.0
}

// The element that a step can name to reach this spot, and the spot's place in it.
fn surface_at(tab: BrowserTab, spot: Point) -> (Text, F64, F64) {
  surface = css(if tab.count(css("dialog")) > 0 { "dialog" } else { "html" })
  box = tab.bounding_box(surface)
  (surface, spot.x - box.x, spot.y - box.y)
}

pub fn tap_at(tab: BrowserTab, spot: Point) {
  (surface, x, y) = surface_at(tab, spot)
  tab.finger_down(surface, x, y)
  tab.finger_up()
}

pub fn move_mouse_to(tab: BrowserTab, spot: Point) {
  (surface, x, y) = surface_at(tab, spot)
  tab.point_at(surface, x, y)
}

pub fn click_at(tab: BrowserTab, spot: Point) {
  move_mouse_to(tab, spot)
  tab.pointer_down()
  tab.pointer_up()
}

pub fn press_at(tab: BrowserTab, pointer: Pointer, spot: Point) {
  if pointer == :finger { tap_at(tab, spot) } else { click_at(tab, spot) }
}
