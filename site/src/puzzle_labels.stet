// The short descriptions of a puzzle that its tile, its heading and its season's page share.
import ../../share/direction { isolated }
import ../../src/puzzles { Posting, PuzzleStanding, RoundName }

pub view StandingBadge(standing: PuzzleStanding) {
  match standing {
    :setter => <span class="badge primary">"Your puzzle"</span>
    :untried => <span class="badge">"Not tried"</span>
    :trying(shots) | :out_of_shots(shots) => <span class="badge warning">
      "{shots.with_noun("shot", "shots")} fired"
    </span>
    :solved(shots) => <span class="badge success">
      "Solved in {shots.with_noun("shot", "shots")}"
    </span>
  }
}

pub fn round_label(round: RoundName) -> Text {
  "Round {round.number} of {isolated(round.season.title)}"
}

pub fn turnout(puzzle: Posting) -> Text {
  if puzzle.players == 0 { return "No shots fired" }
  "Solved by {puzzle.solvers} of {puzzle.players.with_noun("player", "players")}"
}
