// A season's table. Place, name and total stay in view while the rounds scroll sideways.
import fields
import extra/data_table
import ../../src/scoring { RoundScore }
import ../../src/standings { ListedRound, Row, SeasonStandings }
import ./player_cells { Place, player_label }

// Two accounts may share a name and every score, so a row is known by its position.
data NumberedRow { position: Int, row: Row }
NumberedRow is fields.Fields

// A round's column is named by its puzzle's id.
fn columns_of(closed_rounds: [ListedRound]) -> List<data_table.Column> {
  about_player: List<data_table.Column> = [
    data_table.column("row.place", "Place", sortable: false),
    data_table.column("row.player", "Player", sortable: false, cell_class: "wrap"),
    data_table.column("row.total", "Total", sortable: false),
    data_table.column("row.firsts", "First places", sortable: false),
  ]

  about_player + closed_rounds.map(round => {
    data_table.column(round.id, "Round {round.number}", numeric: true, has_data: false)
  })
}

// Each row has its cells in the order of the closed rounds.
fn positions_by_id(closed_rounds: [ListedRound]) -> Map<Text, Int> {
  var positions = Map<Text, Int>()
  for i, round in closed_rounds { positions[round.id] = i }
  positions
}

pub view SeasonTable(season: SeasonStandings) {
  live closed_rounds = season.rounds.filter(round => round.is_closed)
  live columns = columns_of(@closed_rounds)
  live cell_for_round = positions_by_id(@closed_rounds)
  live rows =
    List.filled_by(season.rows.size, i => NumberedRow { position: i, row: season.rows[i] })
  live table = data_table.table(@rows, it => "{it.position}", @columns)
  live mine = season.rows.find_where(row => row.is_mine)

  fn go_to_row(index: Int) {
    query = @table.shown_query
    @table.show(query.with_page(index / query.page_size + 1))
    await next_draw()
    Window.scroll_into_view("my-row")
  }

  <section class="stack">
    <div class="row">
      <h2>"Table"</h2>
      if @mine is some(index) {
        <button class="small end" on.click={await go_to_row(index)}>"Find my row"</button>
      }
    </div>
    <data_table.Table
      table={@table}
      label="The season's table"
      empty="Players appear here once a round that they fired at has closed."
      cards={false}
      class="season-table"
    >
      view cell(numbered, column) {
        row = numbered.row
        match column {
          "row.place" => <Place place={row.place}/>
          "row.player" => <span id={if row.is_mine { "my-row" }}>
            {player_label(row.player, row.is_mine)}
          </span>
          "row.total" => <strong>"{row.total}"</strong>
          "row.firsts" => "{row.firsts}"
          else => if @cell_for_round.get(column) is some(i) and row.cells.get(i) is some(score) {
            <Score score={score}/>
          }
        }
      }
    </data_table.Table>
    if @table.page_count > 1 { <data_table.Footer table={@table}/> }
    if not season.rows.is_empty() {
      <small class="muted">"If a round is out of sight, scroll the table sideways."</small>
    }
  </section>
}

view Score(score: RoundScore) {
  match score {
    :set => <small class="muted">"Set"</small>
    :no_shot => <span class="muted">"–"</span>
    :counted(earned) => "{earned}"
    :dropped(earned) => <s class="muted" title="Doesn't count">"{earned}"</s>
  }
}
