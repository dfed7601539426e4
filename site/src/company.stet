// The far side of the table, where the two rivals sit with the lamp between them.
import ./remarks { Mood, reaction }
import ./seats { Seat }
import ./session

pub view Company() {
  <div class="company"><Rival seat={:okoro}/><Lamp/><Rival seat={:vance}/></div>
}

view Rival(seat: Seat) {
  live felt = reaction(session.current, seat)
  live mood = @felt?.mood else Mood.calm

  <div class="rival {seat.name}">
    <svg viewBox="0 0 100 112" role="img" aria-label="{seat.title}, looking {@mood.name}">
      if seat == :okoro { <Okoro/> } else { <Vance/> }
      <Face mood={@mood}/>
    </svg>
    if @felt is some(felt) { <p class="remark" key={felt}>{felt.remark(seat)}</p> }
  </div>
}

view Okoro() {
  <circle cx="50" cy="14" r="13" fill="#cfc8bd"/>
  <ellipse cx="50" cy="39" rx="26" ry="23" fill="#cfc8bd"/>
  <path d="M4 112Q6 85 38 80H62Q94 85 96 112Z" fill="#a8452a"/>
  <path d="M36 80L50 108L64 80Z" fill="#f1e4c8"/>
  <path d="M42 66V81L50 91L58 81V66Z" fill="#7a4a2b"/>
  <ellipse cx="50" cy="49" rx="21" ry="26" fill="#96603a"/>
  <path d="M26 41Q26 18 50 18T74 41Q50 20 26 41Z" fill="#2f8077"/>
  <g fill="none" stroke="#f2c261" stroke-width="1.4">
    <circle cx="41" cy="48" r="7"/>
    <circle cx="59" cy="48" r="7"/>
    <path d="M48 47H52"/>
    <circle cx="28" cy="61" r="4"/>
    <circle cx="72" cy="61" r="4"/>
  </g>
}

view Vance() {
  <path d="M2 112Q4 84 38 79H62Q96 84 98 112Z" fill="#7d7448"/>
  <path d="M37 78L50 110L63 78Z" fill="#f1e4c8"/>
  <path d="M42 66V80H58V66Z" fill="#c98f6c"/>
  <path d="M39 78V90L61 78V90Z" fill="#9c2a22"/>
  <ellipse cx="50" cy="47" rx="26" ry="14" fill="#b5652f"/>
  <ellipse cx="50" cy="50" rx="21" ry="26" fill="#e8b48f"/>
  <path
    d="M50 57Q41 54 36 60Q31 62 29 57Q30 69 50 61Q70 69 71 57Q69 62 64 60Q59 54 50 57Z"
    fill="#b5652f"
  />
  <path d="M28 29L32 8Q50 1 68 8L72 29Z" fill="#e6d3a3"/>
  <path d="M28 29L30 19H70L72 29Z" fill="#4a3420"/>
  <ellipse cx="50" cy="29" rx="38" ry="5" fill="#d3bc85"/>
  <g fill="none" stroke="#7a5512" stroke-width="1.2">
    <circle cx="59" cy="48" r="7"/>
    <path d="M66 50Q78 68 71 90"/>
  </g>
}

table brows_and_mouth(mood: Mood) -> Str {
  :calm    => "M36 39L45 38 M55 38L64 39 M45 66Q50 69 55 66"
  :pleased => "M36 38L45 36 M55 36L64 38 M43 65Q50 73 57 65"
  :vexed   => "M36 36L46 41 M54 41L64 36 M44 70Q50 64 56 70"
}

view Face(mood: Mood) {
  <path class="eyes" d="M41 47.5v1 M59 47.5v1"/>
  <path class="nose" d="M47 56Q50 59 53 56"/>
  <path class="expression" d={brows_and_mouth(mood)}/>
}

view Lamp() {
  <svg class="lamp" viewBox="0 0 50 90" aria-hidden="true">
    <path
      d="M19 4H31V22C44 34 41 50 33 54H17C9 50 6 34 19 22Z"
      fill="#ffe7a83d"
      stroke="#ffe7a877"
    />
    <path class="flame" d="M25 27C31 38 32 50 25 51C18 50 19 38 25 27Z" fill="#fff2c2"/>
    <path d="M15 53H35V58C48 62 44 72 31 73L38 90H12L19 73C6 72 2 62 15 58Z" fill="#c08f35"/>
  </svg>
}
