// A season's table. Place, name and total stay in view while the rounds scroll sideways.
import fields
import extra/data_table
import ../../src/scoring { RoundScore }
import ../../src/standings { SeasonStandings }
import ./player_cells { Place, player_label }

// Two accounts may share a name, so a row is known by its position.
data Row { index: Int, place: Int, player: Text, total: Int, firsts: Int }
Row is fields.Fields

fn Row.of(index: Int, row: standings.Row) -> Row {
  player = player_label(row.player, row.is_mine)
  Row { index, place: row.place, player, total: row.total, firsts: row.firsts }
}

// A round's column is named by its position among each row's cells.
fn columns_of(season: SeasonStandings) -> List<data_table.Column> {
  var columns: List<data_table.Column> = [
    data_table.column("place", "Place", sortable: false),
    data_table.column("player", "Player", sortable: false, cell_class: "wrap"),
    data_table.column("total", "Total", sortable: false),
    data_table.column("firsts", "First places", sortable: false),
  ]

  for i, round in season.rounds.filter(it => it.is_closed) {
    columns.push(data_table.column("{i}", "Round {round.number}", numeric: true, has_data: false))
  }

  columns
}

pub view SeasonTable(season: SeasonStandings) {
  live rows = List.filled_by(season.rows.size, i => Row.of(i, season.rows[i]))
  live columns = columns_of(season)
  live table = data_table.table(@rows, row => "{row.index}", @columns)
  live mine = season.rows.find_where(row => row.is_mine)

  fn go_to_row(index: Int) {
    query = @table.shown_query
    @table.show(query.with_page(index / query.page_size + 1))
    await next_draw()
    Window.scroll_into_view("my-row")
  }

  <section class="stack">
    <div class="row">
      <h2>"Table"</h2>
      if @mine is some(index) {
        <button class="small end" on.click={await go_to_row(index)}>"Find my row"</button>
      }
    </div>
    <data_table.Table
      table={@table}
      label="The season's table"
      empty="Players appear here once a round that they fired at has closed."
      cards={false}
      class="season-table"
    >
      view cell(row, field) {
        shown = season.rows.get(row.index) else return
        match field {
          "place" => <Place place={row.place}/>
          "player" => <span id={if shown.is_mine { "my-row" }}>
            {row.player}
          </span>
          "total" => <strong>"{row.total}"</strong>
          "firsts" => "{row.firsts}"
          else => if field.to_int() is some(i) and shown.cells.get(i) is some(cell) {
            <RoundCell cell={cell}/>
          }
        }
      }
    </data_table.Table>
    if @table.page_count > 1 { <data_table.Footer table={@table}/> }
    if not season.rows.is_empty() {
      <small class="muted">"If a round is out of sight, scroll the table sideways."</small>
    }
  </section>
}

view RoundCell(cell: RoundScore) {
  match cell {
    :set => <small class="muted">"Set"</small>
    :no_shot => <span class="muted">"–"</span>
    :counted(earned) => "{earned}"
    :dropped(earned) => <s class="muted" title="Doesn't count">"{earned}"</s>
  }
}
