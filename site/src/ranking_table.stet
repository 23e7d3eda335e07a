// A closed puzzle's solvers in order, and then those who didn't solve it.
import fields
import extra/data_table
import ../../share/points
import ../../src/results { Entry }
import ./player_cells { Place, player_label }

data Row { index: Int, place: Int?, player: Text, shots: Int, parts: Int, points: Int }
Row is fields.Fields

fn Row.of(index: Int, entry: Entry) -> Row {
  Row {
    index,
    place: entry.place,
    player: player_label(entry.player, entry.is_mine),
    shots: entry.shots,
    parts: entry.layout.size,
    points: points.for_place(entry.place),
  }
}

pub view RankingTable(entries: [Entry], is_round: Bool, on.pick: Entry) {
  live rows = List.filled_by(entries.size, i => Row.of(i, entries[i]))
  live columns = [
    data_table.column("place", "Place"),
    data_table.column("player", "Player", cell_class: "wrap"),
    data_table.column("shots", "Shots"),
    data_table.column("parts", "Parts"),
    data_table.column("points", "Points", hidden: not is_round),
  ]
  live table = data_table.table(@rows, row => "{row.index}", @columns)

  <section class="card stack">
    <h2>"Ranking"</h2>
    <data_table.Table
      table={@table}
      label="Ranking"
      empty="Nobody fired a shot."
      cards={false}
      class="ranking"
    >
      view cell(row, field) {
        match field {
          "place" => <Place place={row.place}/>
          "player" => <button class="plain row-link player" on.click={on.pick(entries[row.index])}>
            {row.player}
          </button>
          else => "{@table.cell_text(row, field)}"
        }
      }
    </data_table.Table>
    if @table.page_count > 1 { <data_table.Footer table={@table}/> }
    if not entries.is_empty() {
      <small class="muted">"Pick a player to see their last shot."</small>
    }
  </section>
}
