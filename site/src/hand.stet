// The player's cards.
import ./cards { Card }
import ./cipher { Sign }
import ./deals { rounds_in, spare_cards }
import ./forecast { forecast }
import ./hand_layout { Slide, laid_out, phone_row_size, slide_of }
import ./session
import ./sign_facts { is_deciphered }
import ./signs { nickname }
import ./study
import ./wording { guess_aside, values_in_full }

pub view Hand() {
  live held = laid_out(session.current.your_hand(), session.possible)

  // The last two layouts, which the cards slide between.
  var before: List<Sign> = []
  var latest: List<Sign> = []
  var is_odd_slide = false

  task follow_the_cards {
    restart on @held

    @before = @latest
    @latest = @held
    @is_odd_slide = not @is_odd_slide
  }

  <div
    class="hand"
    class.odd-slide={@is_odd_slide}
    style.--dealt={rounds_in(session.current.deal) + spare_cards}
    style.--row-size={phone_row_size(@held.size)}
    role="group"
    aria-label="Your hand"
  >
    for sign in @held {
      <HandCard sign={sign} slide={slide_of(sign, @before, @latest)}/>
    }
  </div>
}

view HandCard(sign: Sign, slide: Slide?) {
  live values = session.possible[sign]
  live guess = session.pencil.guess_at(sign)
  live is_clashing = session.is_clashing(sign)
  live can_translate = session.current.can_translate(sign)
  live can_play = session.current.can_play(sign)
  live verb = if @can_translate { "Translate " } else if @can_play { "Play " } else { "" }
  live prospect = forecast(session.notes, sign, session.face_up)

  fn choose() {
    if @can_play {
      session.play(sign)
    } else if @can_translate {
      session.translate(sign)
      Window.focus("prompt")
    }
  }

  <button
    class="plain"
    class.ready={@can_translate or @can_play}
    class.spent={session.current.phase == :translating and not @can_translate}
    class.sliding={slide is not none}
    style.--across={slide?.in_one_row.across}
    style.--phone-across={slide?.on_a_phone.across}
    style.--phone-down={slide?.on_a_phone.down}
    aria-label="{@verb}{nickname(sign)}, worth {values_in_full(@values)}{guess_aside(@guess, @is_clashing)}"
    aria-describedby="forecast-{sign}"
    on.pointerenter={study.point_at(:card(sign))}
    on.pointerleave={study.point_at(none)}
    on.focus={study.point_at(:card(sign))}
    on.blur={study.point_at(none)}
    on.click={choose()}
  >
    <Card sign={sign} values={@values} guess={@guess} is_clashing={@is_clashing}/>
    if @can_translate and is_deciphered(@values) {
      <span class="needless" id="forecast-{sign}">"teaches nothing"</span>
    } else {
      <span class="forecast {@prospect.name}" id="forecast-{sign}">
        if @can_play { {@prospect.label} }
      </span>
    }
  </button>
}
