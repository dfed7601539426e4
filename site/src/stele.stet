// The full inscription: a counting song, with each line's number carved in all three scripts.
import widgets/tabs
import ./cards { Strokes }
import ./cipher { Cipher, Sign, Value, all_values, deck, script_of }
import ./sealing { Mark, Reading }
import ./seats { Seat }
import ./session
import ./signs { nickname }
import ./wording { gilding_caption, guesses_caption }

table verse(value: Value) -> Str {
  1 => "One lamp, when the day is done."
  2 => "Two rivers brought us here."
  3 => "Three strangers at a table,"
  4 => "four winds against the door."
  5 => "Five fingers hide a fortune,"
  6 => "six figs are all we stake."
  7 => "Seven times I lost to you,"
  8 => "eight times I dealt again."
  9 => "Nine signs, and no need of words."
}

const outline = "M14 650L8 400L17 372L9 350L12 130Q30 14 270 6Q420 8 476 52L482 80L512 92Q528 112 528 140L532 470L522 492L531 520L527 650Z"

pub view Stele(secret: Cipher) {
  var scholar = Seat.you

  <div class="stele" tabindex="-1" autofocus>
    if session.current.reading_of(@scholar) is some(reading) {
      <tabs.Tabs
        id="readings"
        aria-label="Readings"
        items={Seat.all}
        selected={@scholar}
        on.select={@scholar = value}
      >
        view label(seat) {
          if seat == :you { "Your reading" } else { "{seat.title}'s" }
        }
      </tabs.Tabs>
      <tabs.Panel id="readings" class="face">
        <Inscription secret={secret} scholar={@scholar} reading={reading}/>
      </tabs.Panel>
    } else {
      // This match ended before there were readings, so there's only the notebook to gild from.
      <Inscription secret={secret} scholar={:you} reading={Reading(session.notes, session.pencil)}/>
    }
  </div>
}

view Inscription(secret: Cipher, scholar: Seat, reading: Reading) {
  <figure>
    <svg viewBox="0 0 540 656" role="group" aria-label="The full inscription">
      <Stone/>
      <text class="heading" x="270" y="62">"The Song of the Table"</text>
      for value in all_values {
        <g class="verse" transform="translate(0 {64 + value * 60})" style.--line={value}>
          <path class="groove" d="M30-28H506"/>
          for place, sign in deck.filter(sign => secret.value(sign) == value) key sign {
            <g transform="translate({54 + place * 72} 0)" data-sign={sign}>
              <Carving sign={sign} mark={reading.mark(sign)}/>
              if reading.mark(sign) is :guessed(guess) { <Correction guess={guess} truth={value}/> }
            </g>
          }
          <text class="numeral" x="260">"{value}"</text>
          <text class="words" x="280">{verse(value)}</text>
        </g>
      }
    </svg>
    <figcaption>
      <p>{gilding_caption(scholar, reading.deciphered_count())}</p>
      if reading.guessed_count() > 0 { <p>{guesses_caption(scholar, reading, secret)}</p> }
    </figcaption>
  </figure>
}

view Stone() {
  <linearGradient id="sandstone" x2="1" y2="1">
    <stop offset="0" stop-color="#ecdcb9"/>
    <stop offset="1" stop-color="#bfa273"/>
  </linearGradient>
  <filter id="grain">
    <feTurbulence type="fractalNoise" baseFrequency="0.05" numOctaves="4"/>
    <feColorMatrix values="0 0 0 0 0.2  0 0 0 0 0.1  0 0 0 0 0.03  0.6 0 0 0 -0.22"/>
    <feComposite operator="in" in2="SourceGraphic"/>
  </filter>
  <path class="stone" d={outline} fill="url(#sandstone)"/>
  <path d={outline} filter="url(#grain)"/>
  <path
    class="crack"
    d="M482 80L462 98L468 112 M17 372L31 380L28 402 M522 492L500 503L504 528L492 540"
  />
}

view Carving(sign: Sign, mark: Mark) {
  <g class="carving {script_of(sign).name}" class.gilded={mark is :deciphered(_)}>
    <rect x="-24" y="-24" width="48" height="52" rx="7"/>
    <g transform="translate(0 -5) scale(1.25)"><Strokes sign={sign}/></g>
    <text y="20">{nickname(sign)}</text>
  </g>
}

// A tick for a right guess, or "not" and the value that was guessed. It hangs on the edge of the
// sign's tile, clear of its strokes and its name.
view Correction(guess: Value, truth: Value) {
  live is_right = guess == truth

  <g
    class="correction"
    class.wrong={not @is_right}
    transform="translate(31 -5)"
    role="img"
    aria-label={if @is_right { "Guessed right" } else { "Wrongly guessed to be {guess}" }}
  >
    if @is_right {
      <circle r="10"/>
      <path d="M-5 0l3.5 4l6.5-8"/>
    } else {
      <rect x="-12" y="-17" width="24" height="34" rx="3"/>
      <text class="denial" y="-9">"not"</text>
      <text y="7">"{guess}"</text>
    }
  </g>
}
