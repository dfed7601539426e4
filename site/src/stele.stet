// The full inscription: a counting song, with each line's number carved in all three scripts.
import ./cards { Strokes }
import ./cipher { Cipher, Sign, Value, all_values, deck, script_of }
import ./readings { is_deciphered }
import ./session
import ./signs { nickname }

table verse(value: Value) -> Str {
  1 => "One lamp, when the day is done."
  2 => "Two rivers brought us here."
  3 => "Three strangers at a table,"
  4 => "four winds against the door."
  5 => "Five fingers hide a fortune,"
  6 => "six figs are all we stake."
  7 => "Seven times I lost to you,"
  8 => "eight times I dealt again."
  9 => "Nine signs, and no need of words."
}

const outline = "M14 650L8 400L17 372L9 350L12 130Q30 14 270 6Q420 8 476 52L482 80L512 92Q528 112 528 140L532 470L522 492L531 520L527 650Z"

pub view Stele(secret: Cipher) {
  <figure class="stele" tabindex="-1" autofocus>
    <svg viewBox="0 0 540 656" role="group" aria-label="The full inscription">
      <Stone/>
      <text class="heading" x="270" y="62">"The Song of the Table"</text>
      for value in all_values {
        <g class="verse" transform="translate(0 {64 + value * 60})" style.--line={value}>
          <path class="groove" d="M34-28H506"/>
          for place, sign in deck.filter(sign => secret.value(sign) == value) key sign {
            <g transform="translate({62 + place * 58} 0)"><Carving sign={sign}/></g>
          }
          <text class="numeral" x="232">"{value}"</text>
          <text class="words" x="260">{verse(value)}</text>
        </g>
      }
    </svg>
    <figcaption>"The {session.deciphered_count} signs that you deciphered are gilded."</figcaption>
  </figure>
}

view Stone() {
  <linearGradient id="sandstone" x2="1" y2="1">
    <stop offset="0" stop-color="#ecdcb9"/>
    <stop offset="1" stop-color="#bfa273"/>
  </linearGradient>
  <filter id="grain">
    <feTurbulence type="fractalNoise" baseFrequency="0.05" numOctaves="4"/>
    <feColorMatrix values="0 0 0 0 0.2  0 0 0 0 0.1  0 0 0 0 0.03  0.6 0 0 0 -0.22"/>
    <feComposite operator="in" in2="SourceGraphic"/>
  </filter>
  <path class="stone" d={outline} fill="url(#sandstone)"/>
  <path d={outline} filter="url(#grain)"/>
  <path
    class="crack"
    d="M482 80L462 98L468 112 M17 372L31 380L28 402 M522 492L500 503L504 528L492 540"
  />
}

view Carving(sign: Sign) {
  <g class="carving {script_of(sign).name}" class.gilded={is_deciphered(session.possible[sign])}>
    <rect x="-26" y="-24" width="52" height="52" rx="7"/>
    <g transform="translate(0 -5) scale(1.25)"><Strokes sign={sign}/></g>
    <text y="20">{nickname(sign)}</text>
  </g>
}
