// The second-tap rule: drops a tap or a click that repeats one from the last second, if a different
// control has come under it since. Stet does the same by itself, but only for half a second.
import browser
import ./point { Point }

const wary_time = 1s
const reach = 10.0

// A second press may land anywhere within reach of the first, and by then the page has changed. So
// what lies within reach is noted beforehand, though a browser can only say what's at one spot.
//
// The middle and the rim are enough, since every control is wider than `reach`. One that comes
// within reach must either cover the middle or cross the rim. Sixteen spots on the rim are 4 pixels
// apart, so only a sliver of a control can lie between two. A control that's missed in that way is
// taken for a new one, which costs a press and never makes a move.
const rim_spots = 16

// A dialog counts, since a press on its backdrop closes it. Anything else that acts on a press
// without being a button has to say so, with the attribute `data-control`.
const controls = `button, [role="button"], dialog, [data-control]`

// A pointer at a place and a time.
data Contact { spot: Point, time: MonotonicTime }

// The control that lay at a spot, if any did.
data Sighting { spot: Point, control: Element? }

// A press that counted: its end, the control that it was on, and what lay around it before it
// acted.
data Press { end: Contact, control: Element?, around: List<Sighting> }

// Where and when the pointer came down. A click's own place won't do, since a phone moves that to
// the nearest control.
var landing: Contact? = none
var recent: List<Press> = []

// These listeners come before those of any control, in a dialog too. Dropping the mousedown keeps
// the focus where it is.
pub fn drop_stray_presses() {
  window.on_pointerdown(event => note_landing(event), capture: true)
  window.on_mousedown(event => _ = drop_if_stray(event), capture: true)
  window.on_click(event => hear_click(event), capture: true)
}

fn note_landing(event: MouseEvent) {
  @landing = Contact {
    spot: Point { x: event.client_x, y: event.client_y },
    time: Clock.monotonic(),
  }
}

fn hear_click(event: MouseEvent) {
  is_by_key = event.detail == 0
  if not is_by_key and not drop_if_stray(event) and @landing is some(here) {
    remember(here, control_of(event.target_element))
  }

  @landing = none
}

fn drop_if_stray(event: MouseEvent) -> Bool {
  here = @landing else return false
  control = control_of(event.target_element) else return false
  repeated = @recent.filter(press => here.is_soon_after(press.end) and here.is_near(press.end))
  if repeated.all(press => was_there_for(press, control)) { return false }

  event.prevent_default()
  event.stop_immediate_propagation()
  true
}

fn remember(here: Contact, control: Element?) {
  // Someone who has used a control elsewhere is no longer repeating a press.
  @recent.retain(
    press => here.is_soon_after(press.end) and (control is none or here.is_near(press.end))
  )

  // The second runs from now, however long the pointer was held down.
  end = Contact { ..here, time: Clock.monotonic() }
  around = middle_and_rim(here.spot).map(spot => Sighting { spot, control: control_at(spot) })
  @recent.push(Press { end, control, around })
}

fn Contact.is_soon_after(self, earlier: Contact) -> Bool { @time - earlier.time < wary_time }

fn Contact.is_near(self, other: Contact) -> Bool { @spot.distance_to(other.spot) <= reach }

// Whether this is the control that was pressed, or a neighbor that lay within reach then and covers
// only spots that it covered then.
fn was_there_for(press: Press, control: Element) -> Bool {
  if control.is_same_node(press.control) { return true }
  press.around.any(seen => control.is_same_node(seen.control))
    and press.around
      .filter(seen => control.is_same_node(control_at(seen.spot)))
      .all(seen => control.is_same_node(seen.control))
}

fn middle_and_rim(middle: Point) -> List<Point> {
  [middle] + List.filled_by(rim_spots, index => {
    angle = (360.0 * F64(index) / F64(rim_spots)).to_radians()
    Point { x: middle.x + reach * angle.cos(), y: middle.y + reach * angle.sin() }
  })
}

fn control_at(spot: Point) -> Element? { control_of(document.element_from_point(spot.x, spot.y)) }

fn control_of(element: Element?) -> Element? { (try element).closest(controls) }
