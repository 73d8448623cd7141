// The final scores, and where each came from.
import fields
import extra/data_table
import ../../share/collapse { Fall, has_fallen }
import ../../share/names { isolated }
import ../../src/games { ShownGame }
import ./crate { Crate }

data Row { seat: Int, place: Int, name: Text, policy: Text, standing: Int, payout: Int, total: Int }

Row is fields.Fields

fn rows(game: ShownGame, falls: [Fall]) -> List<Row> {
  game.outcomes.sorted_by(outcome => outcome.place).map(outcome => {
    fate = if has_fallen(falls, outcome.insured) { "fell" } else { "stood" }
    Row {
      seat: outcome.seat,
      place: outcome.place,
      name: isolated(game.players[outcome.seat].name),
      policy: "Insured {outcome.insured.name()}, which {fate}",
      standing: outcome.score.standing,
      payout: outcome.score.payout,
      total: outcome.score.total(),
    }
  })
}

pub view ScoreTable(game: ShownGame, falls: [Fall]) {
  live columns = [
    data_table.column("name", "Player", sortable: false),
    data_table.column("standing", "Safe", sortable: false, numeric: true),
    data_table.column("payout", "Payout", sortable: false, numeric: true),
    data_table.column("total", "Total", sortable: false, numeric: true),
  ]
  live table = data_table.table(rows(game, falls), row => "{row.seat}", @columns)

  <section class="card scores" aria-label="Scores">
    <data_table.Table table={@table} label="Final scores" cards={false}>
      view cell(row, field) {
        match field {
          "name" => <Who row={row}/>
          "total" => <strong class="total" class.won={row.place == 1}>"{row.total}"</strong>
          else => "{@table.cell_text(row, field)}"
        }
      }
    </data_table.Table>
  </section>
}

view Who(row: Row) {
  <div class="who">
    <Crate seat={row.seat}/>
    <div><strong class="name">{row.name}</strong><small class="muted">{row.policy}</small></div>
  </div>
}
