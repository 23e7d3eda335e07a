// The first screen, which lists the puzzles.
import widgets/relative_time { RelativeTime }
import ../../src/puzzles { Posting }
import ./layout { Shell }
import ./puzzle_heading { turnout }
import ./tile { Tile }

view LobbyScreen() at "/" in Shell {
  live open = await Server.puzzles.open()

  <header>
    <hgroup>
      <h1>"Open puzzles"</h1>
      <p>"Split one pulse, and bring its pieces to the target together. Every shot counts."</p>
    </hgroup>
    <a class="button" href="/workshop">"Set a puzzle"</a>
  </header>
  if @open.is_empty() { <p class="empty">"No puzzle is open right now."</p> }
  <ul class="tiles open-puzzles">
    for puzzle in @open { <PuzzleTile puzzle={puzzle}/> }
  </ul>
}

view PuzzleTile(puzzle: Posting) {
  <Tile title={puzzle.title} href="/puzzles/{puzzle.id}" bench={puzzle.bench}>
    <small class="muted">
      "By {puzzle.setter} · closes " <RelativeTime at={puzzle.closes_at}/>
    </small>
    <small class="muted">{turnout(puzzle)}</small>
    match puzzle.standing {
      :setter => <span class="badge primary">"Your puzzle"</span>
      :untried => <span class="badge">"Not tried"</span>
      :trying(shots) => <span class="badge warning">
        "{shots.with_noun("shot", "shots")} fired"
      </span>
      :solved(shots) => <span class="badge success">
        "Solved in {shots.with_noun("shot", "shots")}"
      </span>
    }
  </Tile>
}
