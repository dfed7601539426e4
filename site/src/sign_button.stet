// What a sign in the chart does when it's pointed at, pressed or typed on. chart.stet draws it.
import ./cipher { Sign }
import ./focus
import ./pencil_tray { guess_by_key }
import ./study

pub view SignButton(sign: Sign, children: view(), ...g) {
  <g
    id={focus.token_id(sign)}
    role="button"
    tabindex="0"
    aria-pressed={study.pinned == sign}
    on.pointerenter={study.point_at(:token(sign))}
    on.pointerleave={study.point_at(none)}
    on.mousedown={focus.press_on_sign(event)}
    on.click={study.toggle_pin(sign)}
    on.keydown.enter={study.toggle_pin(sign)}
    on.keydown.space.prevent={study.toggle_pin(sign)}
    on.keydown.escape={study.unpin()}
    on.keydown.tab={focus.tab_from_sign(sign, event)}
    on.keydown={guess_by_key(sign, event)}
    ...
  >
    children()
  </g>
}
