// Tricks in Three Scripts: a trick-taking game with a deck that nobody can read.
import ./cards { StylusMarks }
import ./card_table { CardTable }
import ./notebook_page { NotebookPage }
import ./results { Results }
import ./session
import ./stele { Stele }

view Page() {
  <div class="page dark">
    <StylusMarks/>
    <header class="masthead"><h1>"Tricks in Three Scripts"</h1></header>
    <main class="tent">
      if session.current.inscription() is some(secret) {
        <Stele secret={secret}/>
      } else {
        <CardTable/>
      }
      <div>
        if session.current.phase == :revealed { <Results/> }
        <NotebookPage/>
      </div>
    </main>
  </div>
}
