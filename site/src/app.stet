// Tricks in Three Scripts: a trick-taking game with a deck that nobody can read.
import icons { Icon }
import widgets/dialog
import ./card_table { CardTable }
import ./cards { StylusMarks }
import ./help { HowToPlay }
import ./notebook_page { NotebookPage }
import ./presses { drop_stray_presses }
import ./results { Results }
import ./session
import ./stele { Stele }

// No handler saves a match without checking that it replaces the one that the player saw.
claim never uses Storage.set except [session.save_in_place_of]

view Page() {
  <div class="page dark" on.mount={drop_stray_presses()}>
    <StylusMarks/>
    <Masthead/>
    <main class="tent">
      if session.current.inscription() is some(secret) {
        <Stele secret={secret}/>
      } else {
        <CardTable/>
      }
      <div>
        if session.current.phase == :revealed { <Results/> }
        <NotebookPage/>
      </div>
    </main>
    <dialog.ConfirmDialog/>
  </div>
}

view Masthead() {
  var shows_help = false

  <header class="masthead">
    <h1>"Tricks in Three Scripts"</h1>
    <div>
      <button class="ghost" aria-label="How to play" on.click={@shows_help = true}>
        <Icon name={icons.book_open}/><span class="wide-only">"How to play"</span>
      </button>
      <button class="ghost" aria-label="New match" on.click={ask_to_start_over()}>
        <Icon name={icons.rotate_ccw}/><span class="wide-only">"New match"</span>
      </button>
    </div>
  </header>
  if @shows_help { <HowToPlay on.close={@shows_help = false}/> }
}

action ask_to_start_over() {
  skip if running

  seen = session.current
  if seen.is_under_way() {
    detail = "The signs will get new values, and your notebook will start afresh."
    if not await dialog.confirm(
      "Abandon this match?",
      detail: detail,
      accept: "Abandon it",
      decline: "Keep playing",
      is_destructive: true,
    ) {
      return
    }
  }

  session.start_over(seen)
}
