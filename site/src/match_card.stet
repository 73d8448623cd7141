// The table of a match, and at the end who won it.
import fields
import icons { Icon }
import extra/data_table
import ../../share/match_table
import ../../share/match_table { Result }
import ../../share/names { isolated }
import ../../share/racks { Seat }
import ../../src/games { ShownGame }
import ./crate { Crate }
import ./words

data Row { seat: Seat, place: Int, name: Text, total: Int }

Row is fields.Fields

// While `is_collapsing`, this leaves out the game on the screen, or it would spoil the end.
pub view MatchCard(game: ShownGame, is_collapsing: Bool = false) {
  live results = game.results.filter(result => not is_collapsing or result.id != game.id)

  if not @results.is_empty() { <Card game={game} results={@results}/> }
}

view Card(game: ShownGame, results: [Result]) {
  live rows = rows_of(game, results)
  live columns = columns_of(results)
  live table = data_table.table(@rows, row => "{row.seat}", @columns)

  <section class="card stack match" aria-label="The match">
    if results.size == game.players.size {
      <h2 class="verdict"><Icon name={icons.trophy}/><span>{verdict(game, @rows)}</span></h2>
    } else {
      <h2>"The match so far"</h2>
    }
    <data_table.Table table={@table} label="Match table" cards={false}>
      view header(index, column) {
        if results.first_where(result => result.id == column.field) is some(result) {
          <th scope="col" class="per-game">
            <a
              href="/games/{result.id}"
              aria-label="Game {result.number}"
              aria-current={if result.id == game.id { "page" }}
            >
              {column.label}
            </a>
          </th>
        } else {
          <data_table.Header table={@table} index={index} column={column}/>
        }
      }
      view cell(row, field) {
        if results.first_where(result => result.id == field) is some(result) {
          if result.is_won_by(row.seat) {
            <mark>"{result.points[row.seat]}"</mark>
          } else {
            "{result.points[row.seat]}"
          }
        } else if field == "name" {
          <Who row={row}/>
        } else {
          <strong>"{row.total}"</strong>
        }
      }
    </data_table.Table>
    <small class="muted">"Equal totals go by games won, which are highlighted."</small>
  </section>
}

fn rows_of(game: ShownGame, results: [Result]) -> List<Row> {
  match_table.best_first(match_table.standings(results, game.players.size)).map(own => {
    Row {
      seat: own.seat,
      place: own.place,
      name: isolated(game.players[own.seat].name),
      total: own.total,
    }
  })
}

// A game's column goes by its id.
fn columns_of(results: [Result]) -> List<data_table.Column> {
  var columns: List<data_table.Column> = [data_table.column("name", "Player", sortable: false)]
  for result in results {
    columns.push(
      data_table.column(result.id, "{result.number}", cell_class: "per-game", has_data: false)
    )
  }

  columns.push(data_table.column("total", "Total", sortable: false, numeric: true))
  columns
}

fn verdict(game: ShownGame, rows: [Row]) -> Text {
  winners = rows.filter(row => row.place == 1)
  words.victory(game, winners.map(winner => winner.seat), winners[0].total, "the match")
}

view Who(row: Row) {
  <div class="who">
    <small class="place muted">"{row.place}"</small>
    <Crate seat={row.seat}/>
    <strong class="name" title={row.name}>{row.name}</strong>
  </div>
}
