// The player's notebook, which lies open beside the table.
import widgets/tabs
import ./chart { Chart }
import ./cipher { deck_size }
import ./entry { ClashList }
import ./foot { Foot }
import ./round_log { RoundLog }
import ./session

table Leaf | title: Str {
  order    | "Order"
  rounds   | "Rounds"
}

pub view NotebookPage() {
  var open_leaf = Leaf.order

  <section class="notebook light" aria-label="Your notebook">
    <header>
      <h2>"Your notebook"</h2>
      <p class="deciphered">"{session.deciphered_count} of {deck_size} signs deciphered"</p>
      <tabs.Tabs
        id="leaves"
        aria-label="Pages"
        items={Leaf.all}
        selected={@open_leaf}
        on.select={@open_leaf = value}
      >
        view label(leaf) { {leaf.title} }
      </tabs.Tabs>
    </header>
    <tabs.Panel id="leaves" class="leaf">
      match @open_leaf {
        :order => {
          <Chart/>
          <Foot><ClashList clashes={session.clashes}/><Legend/></Foot>
        }
        :rounds => <RoundLog/>
      }
    </tabs.Panel>
  </section>
}

view Legend() {
  <ul class="legend">
    <li>
      <svg viewBox="0 0 24 24" aria-hidden="true">
        <path d="M12 3V21"/>
        for y in [3, 12, 21] { <circle cx="12" cy={y} r="2"/> }
      </svg>
      "A bead is a value not yet ruled out. A sign hangs midway along its beads."
    </li>
    <li>
      <svg viewBox="0 0 24 24" aria-hidden="true">
        <path d="M3 1C3 11 19 8 19 22m-3-5l3 5l3-5"/>
      </svg>
      "An arrow runs from a winner to a sign it beat, until the beads alone show that."
    </li>
    <li>
      <svg viewBox="0 0 24 24" aria-hidden="true">
        <rect class="tile" x="2" y="2" width="20" height="20" rx="3"/>
      </svg>
      "A solid tile is deciphered, and sits at its value."
    </li>
    <li>
      <svg viewBox="0 0 24 24" aria-hidden="true">
        <rect x="2" y="2" width="20" height="20" rx="10" stroke-dasharray="2 2"/>
      </svg>
      "A round sign is open, and could be any of its beads."
    </li>
    <li>
      <svg viewBox="0 0 24 24" aria-hidden="true">
        <rect x="2" y="2" width="20" height="20" stroke-dasharray="4 2.67" stroke-dashoffset="2"/>
      </svg>
      "A dashed square is guessed: “5?”, or “5?!” in a clash."
    </li>
    <li>
      <svg viewBox="0 0 24 24" aria-hidden="true">
        <path d="M2 18C2 4 22 4 22 18" stroke-dasharray="4 3"/>
      </svg>
      "A dashed arch joins signs that tied."
    </li>
  </ul>
  <p class="hint">
    "Point at any sign, or tap it, to see what's known to be above and below it."
    if session.current.phase != :revealed {
      " To guess its value, click or tap it, or Tab to it and type a number."
    }
  </p>
}
