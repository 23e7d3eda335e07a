// A puzzle's title, its setter and its deadline, and what it asks for.
import locale
import ../../src/puzzles { Posting }

pub view PuzzleHeading(puzzle: Posting, children: view()) {
  <header>
    <hgroup>
      <h1>{puzzle.title}</h1>
      <p class="byline">
        "By {puzzle.setter} · "
        if puzzle.is_closed { "closed " } else { "closes " }
        "{locale.date_time(puzzle.closes_at)} · {turnout(puzzle)}"
      </p>
    </hgroup>
    children()
  </header>
  if not puzzle.note.is_blank() { <blockquote>{puzzle.note}</blockquote> }
}

pub fn turnout(puzzle: Posting) -> Text {
  if puzzle.players == 0 { return "No shots fired" }
  "Solved by {puzzle.solvers} of {puzzle.players.with_noun("player", "players")}"
}
