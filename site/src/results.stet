// Who won the match, and how each deal was scored.
import fields
import extra/data_table
import ./deals { Deal }
import ./game { Game }
import ./seats { Seat }
import ./session
import ./wording { final_verdict }

type RowKind = deal(Deal) | reading | total

data Row { title: Text, kind: RowKind }
Row is fields.Fields

pub view Results() {
  <section class="results" aria-label="Results">
    <header>
      <h2>{final_verdict(session.current.front_runners())}</h2>
      <button class="primary" on.click={session.start_over(session.current)}>
        "Dig up another deck"
      </button>
    </header>
    <ScoreSheet game={session.current}/>
  </section>
}

fn rows_for(game: Game) -> List<Row> {
  var rows = game.scored_deals().map(deal => Row { title: "Deal {deal}", kind: :deal(deal) })
  if game.reading_of(:you) is not none { rows.push(Row { title: "Reading", kind: :reading }) }
  rows + [Row { title: "Total", kind: :total }]
}

view ScoreSheet(game: Game) {
  live rows = rows_for(game)
  live columns = [data_table.column("title", "Points", sortable: false)] + Seat.all.map(
    seat => data_table.column(seat.name, seat.title, sortable: false, has_data: false)
  )
  live sheet = data_table.table(@rows, row => row.title, @columns)

  <data_table.Table table={@sheet} label="Scores" cards={false} class="ledger">
    view cell(row, field) {
      match (Seat.from_name(field), row.kind) {
        (none, _) => "{row.title}"
        (some(seat), :deal(deal)) => <DealScore game={game} seat={seat} deal={deal}/>
        (some(seat), :reading) => <ReadingScore game={game} seat={seat}/>
        (some(seat), :total) => <b class="total">"{game.score_of(seat)}"</b>
      }
    }
  </data_table.Table>
}

view DealScore(game: Game, seat: Seat, deal: Deal) {
  wager = game.wager_of(seat, deal) else return

  <b>"{game.points_of(seat, deal)}"</b>
  <small>" won {game.wins_of(seat, deal)}, wagered {wager}"</small>
}

view ReadingScore(game: Game, seat: Seat) {
  reading = game.reading_of(seat) else return
  secret = game.inscription() else return

  <b>"{reading.points(secret)}"</b>
  <small>" {reading.right_count(secret)} right, {reading.wrong_count(secret)} wrong"</small>
}
