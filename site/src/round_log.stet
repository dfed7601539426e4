// The notebook's record of every completed round, with the newest first.
import fields
import extra/data_table
import ./cards { Chip }
import ./deals { round_label }
import ./seats { Seat }
import ./session

data Row { index: Int, round: Text }
Row is fields.Fields

pub view RoundLog() {
  live rounds = session.current.rounds
  live rows =
    List.filled_by(@rounds.size, index => Row { index, round: round_label(index) }).reversed()
  live columns = [data_table.column("round", "Round", sortable: false)] + Seat.all.map(
    seat => data_table.column(seat.name, seat.title, sortable: false, has_data: false)
  )
  live log = data_table.table(@rows, row => row.round, @columns)

  <div class="round-log">
    <data_table.Table
      table={@log}
      label="Completed rounds"
      empty="No round has been played yet."
      cards={false}
      class="ledger"
    >
      view cell(row, field) {
        if Seat.from_name(field) is some(seat) {
          <PlayedCard index={row.index} seat={seat}/>
        } else {
          {row.round}
        }
      }
    </data_table.Table>
  </div>
}

view PlayedCard(index: Int, seat: Seat) {
  round = session.current.rounds.get(index) else return
  sign = round.cards.at(seat)

  <span class="logged" class.highest={round.is_highest.at(seat)}>
    <Chip sign={sign}/>
    if session.current.inscription() is some(secret) {
      <b class="true-value">" {secret.value(sign)}"</b>
    }
    if round.is_highest.at(seat) { <span class="sr-only">" (highest)"</span> }
  </span>
}
