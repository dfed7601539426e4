// The notebook's entry for one sign: what it may be worth, and how it compares with the others.
import ./cards { Chip }
import ./cipher { Sign }
import ./clashes { Clash }
import ./notebook { Comparison }
import ./session
import ./sign_facts { is_deciphered, relatives }
import ./signs { nickname }
import ./study
import ./wording { clash_sentence, values_in_full }

pub view Entry(sign: Sign) {
  live values = session.possible[sign]

  <div class="entry">
    <p>
      <Chip sign={sign}/>
      " is worth "
      <b>{values_in_full(@values)}</b>
      if session.evidence.has_clue(sign) {
        ", by your own translation."
      } else if is_deciphered(@values) {
        ", by deduction."
      } else {
        "."
      }
    </p>
    if session.pencil.guess_at(sign) is some(guess) {
      <div class="guess">"You've penciled in {guess}, which is only a guess."</div>
    }
    <ClashList clashes={session.clashes.filter(clash => clash.involves(sign))}/>
    <dl>
      <Relatives sign={sign} standing={:higher} title="Worth more"/>
      <Relatives sign={sign} standing={:equal} title="The same"/>
      <Relatives sign={sign} standing={:lower} title="Worth less"/>
    </dl>
  </div>
}

pub view ClashList(clashes: [Clash]) {
  if clashes.is_empty() { return }

  <ul class="clashes">
    for clash in clashes key clash { <li>{clash_sentence(clash)}</li> }
  </ul>
}

view Relatives(sign: Sign, standing: Comparison, title: Str) {
  live found = relatives(study.standings, sign, standing)

  <dt><span aria-hidden="true">{standing.mark}</span>{title}</dt>
  <dd class={standing.name}>
    if @found.is_empty() {
      <i>"none known"</i>
    } else {
      {@found.map(other => Text(nickname(other))).join(", ")}
    }
  </dd>
}
