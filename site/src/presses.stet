// Drops a tap or a click that repeats one from the last second, if a different control has come
// under it since. Stet does the same by itself, but only for half a second.
import browser
import ./chart_layout { Point }

const wary_time = 1s
const reach = 10.0
const rim_spots = 16

// A dialog counts, since a press on its backdrop closes it.
const controls = `button, [role="button"], .bead-target, dialog`

// Where and when a pointer came down. A click's own place won't do, since a phone moves that to the
// nearest control.
data Landing { spot: Point, time: MonotonicTime }

// A press that counted, when it ended, and the controls that lay within reach before it acted.
data Press { spot: Point, time: MonotonicTime, control: Element?, around: List<(Point, Element?)> }

var landing: Landing? = none
var recent: List<Press> = []

// These listeners come before those of any control, in a dialog too. Dropping the mousedown keeps
// the focus where it is.
pub fn drop_stray_presses() {
  window.on_pointerdown(event => note_landing(event), capture: true)
  window.on_mousedown(event => _ = drop_if_stray(event), capture: true)
  window.on_click(event => hear_click(event), capture: true)
}

fn note_landing(event: MouseEvent) {
  @landing = Landing {
    spot: Point { x: event.client_x, y: event.client_y },
    time: Clock.monotonic(),
  }
}

fn hear_click(event: MouseEvent) {
  is_by_key = event.detail == 0
  if not is_by_key and not drop_if_stray(event) and @landing is some(here) {
    remember(here, control_of(event.target_element))
  }

  @landing = none
}

fn drop_if_stray(event: MouseEvent) -> Bool {
  here = @landing else return false
  control = control_of(event.target_element) else return false
  is_stray = @recent.any(
    press => here.is_soon_after(press) and here.is_near(press) and is_new_since(press, control)
  )
  if is_stray {
    event.prevent_default()
    event.stop_immediate_propagation()
  }

  is_stray
}

fn remember(here: Landing, control: Element?) {
  // Someone who has used a control elsewhere is no longer repeating a press.
  @recent.retain(press => here.is_soon_after(press) and (control is none or here.is_near(press)))
  around = middle_and_rim(here.spot).map(spot => (spot, control_at(spot)))
  @recent.push(Press { spot: here.spot, time: Clock.monotonic(), control, around })
}

fn Landing.is_soon_after(self, press: Press) -> Bool { @time - press.time < wary_time }

fn Landing.is_near(self, press: Press) -> Bool {
  (@spot.x - press.spot.x).hypot(@spot.y - press.spot.y) <= reach
}

// A neighbor that lay within reach already isn't new, unless it has since covered more of that.
fn is_new_since(press: Press, control: Element) -> Bool {
  if control.is_same_node(press.control) { return false }
  others = press.around.filter(((_, then)) => not control.is_same_node(then))
  others.size == press.around.size
    or others.any(((spot, _)) => control.is_same_node(control_at(spot)))
}

fn middle_and_rim(middle: Point) -> List<Point> {
  [middle] + List.filled_by(rim_spots, index => {
    angle = (360.0 * F64(index) / F64(rim_spots)).to_radians()
    Point { x: middle.x + reach * angle.cos(), y: middle.y + reach * angle.sin() }
  })
}

fn control_at(spot: Point) -> Element? { control_of(document.element_from_point(spot.x, spot.y)) }

fn control_of(element: Element?) -> Element? { (try element).closest(controls) }
