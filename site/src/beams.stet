// Draws every piece of a pulse, as far as it has got.
import ../../share/grid { Cell }
import ../../share/light { Fate, Piece }
import ./legs
import ./picture { At, middle }
import ./playback { playback }

pub view Beams(pieces: [Piece], is_solved: Bool, film: playback) {
  live all_legs = legs.of_shot(pieces)
  live lines = legs.without_repeats(@all_legs)
  live endings = first_endings(pieces)
  live picked = pieces.get(film.highlighted else -1)

  <g class="beams" class.faded={@picked is not none}>
    for leg in @lines if F64(leg.from.left) < film.time key leg {
      (x, y) = leg.front(film.time)
      <line
        class="beam shade-{legs.shade(leg.from.energy)}"
        x1={middle(leg.from.cell.column)}
        y1={middle(leg.from.cell.row)}
        x2={x}
        y2={y}
      />
    }
  </g>
  if @picked is some(piece) { <polyline class="route" points={route_points(piece)}/> }
  for ending, tick in @endings if tick <= film.tick key ending {
    <At cell={ending.0}><EndMark fate={ending.1} is_solved={is_solved}/></At>
  }
  for leg in @all_legs if leg.is_under_way(film.time) key leg {
    (x, y) = leg.front(film.time)

    // Light that's inside a part glows around it.
    <circle
      class="spark shade-{legs.shade(leg.from.energy)}"
      class.held={film.time <= F64(leg.from.left)}
      cx={x}
      cy={y}
      r={if film.time <= F64(leg.from.left) { 19 } else { 5 }}
    />
  }
}

view EndMark(fate: Fate, is_solved: Bool) {
  match fate {
    :delivered => if is_solved { <circle class="glow" r="21"/> }
    :circling => <circle class="loop-mark" r="22"/>
    :lost(:off_the_edge) => <path class="loss-mark" d="M-4 -4 4 4M-4 4 4 -4"/>
    :lost(_) => <rect class="loss-mark" x="-19" y="-19" width="38" height="38" rx="5"/>
  }
}

// When the first piece met each fate on each square.
fn first_endings(pieces: [Piece]) -> Map<(Cell, Fate), Int> {
  Map.of(pieces.reversed(), piece => ((piece.end, piece.fate), piece.tick))
}

fn route_points(piece: Piece) -> Text {
  cells = piece.route.map(stop => stop.cell) + [piece.end]
  cells.map(cell => "{middle(cell.column)},{middle(cell.row)}").join(" ")
}
