// The notebook's drawing of the known order.
import ./bounds { Link }
import ./cards { Strokes }
import ./chart_layout { Layout, Thread, lines, threads }
import ./cipher { Script, Value, all_values, script_of }
import ./focus
import ./notebook { links_in }
import ./session
import ./sign_button { SignButton }
import ./sign_facts { is_deciphered }
import ./signs { nickname }
import ./study
import ./wording { guess_aside, guess_tag, values_in_full }

pub view Chart() {
  var layout = layout_for_window()
  live all_threads = threads(session.possible)

  task follow_window {
    loop {
      await Window.wait_for(["resize"])
      @layout = layout_for_window()
    }
  }

  <svg
    class="chart"
    viewBox={@layout.view_box()}
    role="group"
    aria-label="The known order"
    on.mousedown={focus.press_on_chart(event)}
  >
    <Paper layout={@layout}/>
    for thread in @all_threads { <Beads thread={thread} layout={@layout}/> }
    if study.guessable is some(sign) {
      <BeadTargets thread={@all_threads[sign]} layout={@layout} key={sign}/>
    }
    for thread in @all_threads { <Token thread={thread} layout={@layout}/> }
    // The lines go on top, since one that passed behind a sign would seem to end there.
    <Lines all_threads={@all_threads} layout={@layout}/>
    for thread in @all_threads {
      if session.pencil.guess_at(thread.sign) is some(guess) {
        <Tag thread={thread} guess={guess} layout={@layout}/>
      }
    }
  </svg>
}

fn layout_for_window() -> Layout {
  if Window.size().0 < 600 { :sideways } else { :upright }
}

view Paper(layout: Layout) {
  <g aria-hidden="true">
    for script in Script.all {
      <path class="lane {script.name}" d={layout.lane_path(script)}/>
      <text class="title {script.name}" transform={layout.title_transform(script)}>
        "{script.title} script"
      </text>
    }
    for value in all_values {
      at = layout.numeral_point(value)
      <path class="rule" d={layout.rule_path(value)}/>
      <text class="numeral" x={at.x} y={at.y}>"{value}"</text>
    }
  </g>
}

// A sign's thread, with a bead at each value that the sign may have.
view Beads(thread: Thread, layout: Layout) {
  <g
    class="thread {script_of(thread.sign).name}"
    class.faded={study.subject is some(sign) and sign != thread.sign}
    class.subject={study.subject == thread.sign}
    data-sign={thread.sign}
  >
    <path d={layout.thread_path(thread)}/>
    for value in all_values {
      at = layout.point(thread.across, F64(value))
      <circle class.possible={session.possible[thread.sign].has(value)} cx={at.x} cy={at.y} r="3"/>
    }
  </g>
}

// Unseen room for a fingertip round each bead of the open sign, but for one that the sign hides. A
// keyboard and a screen reader have the pencil's buttons instead.
view BeadTargets(thread: Thread, layout: Layout) {
  <g fill="transparent">
    // A phone moves a tap to the nearest thing that listens. This keeps one on a ruled-out value or
    // on the next thread from being moved to a bead.
    <path role="presentation" d={layout.surroundings_path(thread)} on.click={}/>
    for value in session.possible[thread.sign] key value {
      if F64(value) == thread.range.middle() { continue }
      // It isn't a button, so `data-control` is what brings it under the rule in presses.stet.
      <path
        class="bead-target"
        data-control=""
        role="presentation"
        d={layout.target_path(thread, value)}
        on.click={session.guess(thread.sign, value)}
      />
    }
  </g>
}

view Token(thread: Thread, layout: Layout) {
  live sign = thread.sign
  live at = layout.point(thread.across, thread.range.middle())
  live is_subject = study.subject == @sign
  live standing = study.standings.get(@sign)
  live is_known = is_deciphered(session.possible[@sign])
  live guess = session.pencil.guess_at(@sign)
  live aside = guess_aside(@guess, session.is_clashing(@sign))
  live rounding = if @is_known { 4 } else if @guess is none { 12 } else { 0 }

  <SignButton
    sign={@sign}
    class="token {script_of(@sign).name}"
    class.known={@is_known}
    class.guessed={@guess is not none}
    class.in-play={session.face_up.has(@sign)}
    class.subject={@is_subject}
    class.faded={@standing == :unknown}
    style.translate="{@at.x}px {@at.y}px"
    data-sign={@sign}
    aria-label="{nickname(@sign)} is worth {values_in_full(session.possible[@sign])}{@aside}"
  >
    <rect x="-12" y="-12" width="24" height="24" rx={@rounding}/>
    <g transform="scale(0.72)"><Strokes sign={@sign}/></g>
    if not @is_subject and @standing is some(standing) {
      <text class="mark" transform={layout.mark_transform(thread, @guess)}>{standing.mark}</text>
    }
  </SignButton>
}

// A screen reader hears the guess from its sign.
view Tag(thread: Thread, guess: Value, layout: Layout) {
  live at = layout.tag_point(thread, guess)
  live is_clashing = session.is_clashing(thread.sign)

  <g
    class="tag"
    class.clashing={@is_clashing}
    style.translate="{@at.x}px {@at.y}px"
    data-sign={thread.sign}
    aria-hidden="true"
  >
    <rect x="-11.5" y="-8.5" width="23" height="17" rx="2"/>
    <text>{guess_tag(guess, @is_clashing)}</text>
  </g>
}

view Lines(all_threads: [Thread], layout: Layout) {
  live newest: List<Link> = session.current.judged_round().map(round => links_in([round])) else []

  <marker id="arrowhead" orient="auto" markerUnits="userSpaceOnUse">
    <path d="M0 0L-7-3.2V3.2Z"/>
  </marker>
  <marker id="pin" markerUnits="userSpaceOnUse"><circle r="2"/></marker>
  for link in Set.of(lines(session.evidence.rounds, @newest, all_threads)) key link {
    <path
      class="line"
      class.faded={study.subject is some(sign) and sign != link.upper and sign != link.lower}
      class.tie={link.is_tie()}
      class.newest={@newest.has(link)}
      d={layout.link_path(link, all_threads)}
    />
  }
}
