// Where the pencil's buttons, its news and an entry go: at the foot of the chart. foot.css has the
// rest of it.
//
// In a wide window they come below the chart, and an entry takes the place of the footnotes. In a
// narrow one, where the chart is taller than the screen, they lie over it at the screen's foot.
import page
import ./entry { Entry }
import ./focus
import ./pencil_tray { PencilNews, Tray }
import ./study

const lift_gap = 4.0

// The children are the footnotes.
pub view Foot(children: view()) {
  var lift = 0.0

  // An entry that covered the sign under the pointer would take the pointer from it, and flicker.
  // So it goes just above that sign, with any news that isn't part of the buttons.
  task keep_clear_of_the_pointer {
    restart on study.pointed

    @lift = 0.0
    some(:token(sign)) = study.pointed else return
    await next_draw()
    token = page.rect("#{focus.token_id(sign)}") else return
    slip = page.rect(".slip") else return
    lowest = page.rect(".pencil:not(.open)") else slip
    if slip.y < token.y + token.height { @lift = lowest.y + lowest.height - token.y + lift_gap }
  }

  task bring_buttons_into_view {
    restart on study.guessable

    if study.guessable is none { return }
    await next_draw()
    Window.scroll_into_view(focus.tray_id)
  }

  <div class="foot" class.has-entry={study.subject is not none} style.--lift="{@lift}px">
    <div class="pencil" class.open={study.guessable is not none}>
      if study.guessable is some(sign) { <Tray class="buttons" sign={sign} key={sign}/> }
      <PencilNews on.mousedown={focus.press_on_words(event)}/>
    </div>
    if study.subject is some(sign) {
      <div class="slip" on.mousedown={focus.press_on_words(event)}><Entry sign={sign}/></div>
    }
  </div>
  <div class="footnotes">children()</div>
}
