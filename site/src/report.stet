// Says whether a shot solved the bench, where its energy went, and what became of each piece.
import fields
import icons { Icon }
import extra/data_table
import ../../share/light { Piece }
import ../../share/outcome { Energy, Outcome, Verdict, fraction }
import ./playback { playback }

pub view Report(title: Str, outcome: Outcome, goal: Int, film: playback) {
  <section class="card stack report">
    <h2>{title}</h2>
    <div class="verdict" class.solved={outcome.verdict is :solved} role="status">
      <Icon
        name={if outcome.verdict is :solved { icons.circle_check } else { icons.circle_alert }}
      />
      <strong>{headline(outcome.verdict)}</strong>
      <p>{explanation(outcome, goal)}</p>
    </div>
    <EnergyAccount energy={outcome.energy}/>
    <PieceTable pieces={outcome.pieces} film={film}/>
  </section>
}

pub table headline(verdict: Verdict) -> Str {
  :solved         => "All beams at once!"
  :caught_in_loop => "Caught in a loop"
  :too_few        => "Too few pieces"
  :out_of_step    => "Out of step"
  :unequal        => "Unequal strength"
}

fn explanation(outcome: Outcome, goal: Int) -> Text {
  arrivals = outcome.pieces.filter(piece => piece.fate is :delivered)
  (first, last) = extremes(arrivals.map(piece => piece.tick))
  (weakest, strongest) = extremes(arrivals.map(piece => piece.energy))
  match outcome.verdict {
    :solved =>
      "{arrivals.size} pieces arrived on tick {first}, each with {fraction(weakest)} of the pulse."
    :caught_in_loop => "{fraction(outcome.energy.circling)} of the pulse is still going round."
    :too_few => "The target needs {goal} pieces, and got {arrivals.size}."
    :out_of_step => "The first piece arrived on tick {first}, and the last on tick {last}."
    :unequal => "They arrived together, but range from {fraction(weakest)} to {fraction(strongest)} of the pulse."
  }
}

fn extremes(numbers: [Int]) -> (Int, Int) { (numbers.min() else 0, numbers.max() else 0) }

view EnergyAccount(energy: Energy) {
  <div class="energy">
    <div class="bar" aria-hidden="true">
      <span class="delivered" style.width="{percent(energy.delivered)}%"></span>
      <span class="lost" style.width="{percent(energy.lost)}%"></span>
      <span class="circling" style.width="{percent(energy.circling)}%"></span>
    </div>
    <dl>
      <div class="delivered"><dt>"Energy delivered"</dt><dd>{share(energy.delivered)}</dd></div>
      <div class="lost"><dt>"Lost"</dt><dd>{share(energy.lost)}</dd></div>
      <div class="circling"><dt>"Still circling"</dt><dd>{share(energy.circling)}</dd></div>
    </dl>
  </div>
}

// A bare 1 would read as one piece, and not as the whole pulse.
fn share(energy: Int) -> Text {
  if energy == light.pulse { "All" } else { fraction(energy) }
}

fn percent(energy: Int) -> F64 { 100.0 * F64(energy) / F64(light.pulse) }

data PieceRow { index: Int, fate: Text, tone: Tone, tick: Int, energy: Int }
PieceRow is fields.Fields

type Tone = delivered | lost | circling

fn PieceRow.of(index: Int, piece: Piece) -> PieceRow {
  last = piece.route[piece.route.size - 1]
  (tone, fate): (Tone, Text) = match piece.fate {
    :delivered => (:delivered, "Target, from {last.cell.label()}")
    :lost(:off_the_edge) => (:lost, "Off the {last.heading.name} edge")
    :lost(:on_obstacle) => (:lost, "Obstacle at {piece.end.label()}")
    :lost(:on_laser) => (:lost, "Back into the laser")
    :circling => (:circling, "In a loop at {piece.end.label()}")
  }

  PieceRow { index, fate, tone, tick: piece.tick, energy: piece.energy }
}

view PieceTable(pieces: [Piece], film: playback) {
  live rows = List.filled_by(pieces.size, i => PieceRow.of(i, pieces[i]))
  live columns = [
    data_table.column("fate", "Piece"),
    data_table.column("tick", "Tick"),
    data_table.column("energy", "Strength"),
  ]
  live table = data_table.table(@rows, row => "{row.index}", @columns)

  <data_table.Table table={@table} label="Pieces of the pulse" cards={false} class="pieces">
    view cell(row, field) {
      match field {
        "fate" => <button
          class="plain row-link piece {row.tone.name}"
          aria-pressed={film.highlighted == row.index}
          on.click={film.highlight(if film.highlighted == row.index { none } else { row.index })}
        >
          {row.fate}
        </button>
        "tick" => "{row.tick}"
        else => "{fraction(row.energy)}"
      }
    }
  </data_table.Table>
  if @table.page_count > 1 { <data_table.Footer table={@table}/> }
  if pieces.size > 1 {
    <small class="muted">"Pick a piece to see its route."</small>
  }
}
