// The drawings of signs and cards.
import ./cipher { Sign, Value, all_values, script_of }
import ./sign_facts { is_deciphered }
import ./signs { nickname, strokes }
import ./wording { guess_tag, range_label }

// The marks that a stylus leaves. The page draws these once, and every sign refers to them.
pub view StylusMarks() {
  <svg class="stylus-marks" aria-hidden="true">
    <marker id="wedge-head" orient="auto" markerUnits="userSpaceOnUse" class="wedge">
      <path d="M-2.4-3.6Q-1 0-2.4 3.6L5.5 0Z"/>
    </marker>
    <marker id="star-point" markerUnits="userSpaceOnUse" class="star"><circle r="2.4"/></marker>
  </svg>
}

// A sign's strokes, centered on the origin of the drawing that they're in.
pub view Strokes(sign: Sign) {
  <g class="strokes {script_of(sign).name}" transform="translate(-12 -12)">
    for i, stroke in strokes(sign) key i { <path d={stroke}/> }
  </g>
}

pub view Glyph(sign: Sign) {
  <svg class="glyph" viewBox="-14 -14 28 28" aria-hidden="true"><Strokes sign={sign}/></svg>
}

// A clay card, with a paper label that has the player's notes on it. A guess is on a tag of its
// own.
pub view Card(sign: Sign, values: [Value], guess: Value?, is_clashing: Bool) {
  <span class="tablet {script_of(sign).name}">
    <Glyph sign={sign}/>
    <span class="nickname">{nickname(sign)}</span>
    <span class="label" class.known={is_deciphered(values)}>
      <span class="worth" key={range_label(values)}>{range_label(values)}</span>
      <span class="gauge">
        for value in all_values { <i class.possible={values.has(value)}></i> }
      </span>
    </span>
    if guess is some(value) {
      <span class="hunch" class.clashing={is_clashing}>
        <span class="sr-only">"You guess "</span>{guess_tag(value, is_clashing)}
      </span>
    }
  </span>
}

pub view CardBack() {
  <span class="tablet back" role="img" aria-label="A card, face down">
    <svg viewBox="-20 -20 40 40">
      <circle r="18"/>
      for petal in 0..9 {
        <ellipse cy="-9.5" rx="2.6" ry="5.5" transform="rotate({petal * 40})"/>
      }
    </svg>
  </span>
}

// A sign and its nickname, small enough to go in a sentence.
pub view Chip(sign: Sign) {
  <span class="sign-chip {script_of(sign).name}"><Glyph sign={sign}/>{nickname(sign)}</span>
}
