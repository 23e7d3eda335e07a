// The first screen, which lists the puzzles.
import widgets/relative_time { RelativeTime }
import ../../share/direction { isolated }
import ../../src/puzzles { Posting, PostingPage }
import ./layout { Shell }
import ./puzzle_labels { StandingBadge, round_label, turnout }
import ./tile { Tile }

view LobbyScreen(cursor: Text? = none) at "/" in Shell {
  live open = await Server.puzzles.open(cursor)
  live closed = await Server.puzzles.closed(none)

  <header>
    <hgroup>
      <h1>"Open puzzles"</h1>
      <p>"Split one pulse, and bring its pieces to the target together. Every shot counts."</p>
    </hgroup>
    <a class="button" href="/workshop">"Set a puzzle"</a>
  </header>
  if @open.postings.is_empty() {
    <div class="empty">
      <p>
        if cursor is none { "No puzzle is open right now." } else { "No more puzzles are open." }
      </p>
      <a class="button primary" href="/learn">"Learn to play"</a>
    </div>
  }
  <ul class="tiles">
    for puzzle in @open.postings { <PuzzleTile puzzle={puzzle}/> }
  </ul>
  if @open.next is some(next) { <p><a href="/?cursor={next}">"More open puzzles"</a></p> }
  if not @closed.postings.is_empty() {
    <h2>"Closed puzzles"</h2>
    <ClosedPuzzles page={@closed}/>
  }
}

view ArchiveScreen(cursor: Text? = none) at "/puzzles" in Shell {
  live closed = await Server.puzzles.closed(cursor)

  <title>"Closed puzzles"</title>
  <h1>"Closed puzzles"</h1>
  <ClosedPuzzles page={@closed}/>
}

view ClosedPuzzles(page: PostingPage) {
  <ul class="tiles closed-puzzles">
    for puzzle in page.postings { <PuzzleTile puzzle={puzzle}/> }
  </ul>
  if page.next is some(next) { <p><a href="/puzzles?cursor={next}">"Older puzzles"</a></p> }
}

view PuzzleTile(puzzle: Posting) {
  <Tile title={puzzle.title} href="/puzzles/{puzzle.id}" bench={puzzle.bench}>
    if puzzle.round is some(round) { <small class="round">{round_label(round)}</small> }
    <small class="muted">
      "By {isolated(puzzle.setter)} · "
      if puzzle.is_closed { "closed " } else { "closes " }
      <RelativeTime at={puzzle.closes_at} is_past={puzzle.is_closed}/>
    </small>
    <small class="muted">{turnout(puzzle)}</small>
    <StandingBadge standing={puzzle.standing}/>
  </Tile>
}
