// The top of a puzzle's page: its title, setter, deadline and note, and the buttons for copying it,
// adding it to a season and taking it down.
import locale
import router
import widgets/dialog
import ../../share/direction { isolated }
import ../../src/drafts
import ../../src/puzzles { Posting, SeasonName }
import ../../src/seasons
import ../../src/takedown
import ./puzzle_labels { round_label, turnout }

pub view PuzzleHeading(puzzle: Posting, children: view()) {
  <header>
    <hgroup>
      <h1>{isolated(puzzle.title)}</h1>
      <p class="byline">
        "By {isolated(puzzle.setter)} · "
        if puzzle.is_closed { "closed " } else { "closes " }
        "{locale.date_time(puzzle.closes_at)} · {turnout(puzzle)}"
      </p>
      if puzzle.round is some(round) {
        <p class="round"><a href="/seasons/{round.season.id}">{round_label(round)}</a></p>
      }
    </hgroup>
    children()
    if puzzle.may_copy { <CopyButton id={puzzle.id}/> }
    if puzzle.may_add_to is some(season) {
      <AddToSeasonButton key={season.id} puzzle={puzzle} season={season}/>
    }
    if puzzle.may_take_down { <TakeDownButton puzzle={puzzle}/> }
  </header>
  if not puzzle.note.is_blank() { <blockquote>{puzzle.note}</blockquote> }
}

view CopyButton(id: Text) {
  fn make_copy() {
    draft_id = await Server.drafts.copy_puzzle(id)
    router.push("/workshop/{draft_id}")
  }

  <button on.click={await make_copy()}>"Copy to my workshop"</button>
}

view AddToSeasonButton(puzzle: Posting, season: SeasonName) {
  fn add() {
    detail = "It becomes the next round, and shots already fired count. It can't then be closed early, or removed from the season."
    question: Text = "Add “{isolated(puzzle.title)}” to “{isolated(season.title)}”?"
    if await dialog.confirm(question, detail, accept: "Add it") {
      await Server.seasons.add_round(season.id, puzzle.id)
    }
  }

  <button on.click={await add()}>"Add to the season"</button>
}

view TakeDownButton(puzzle: Posting) {
  fn take_down() {
    detail = "Nobody will be able to see it or fire at it again. This can't be undone."
    if await dialog.confirm(
      "Take down “{isolated(puzzle.title)}”?",
      detail,
      accept: "Take it down",
      is_destructive: true,
    ) {
      await Server.takedown.take_down(puzzle.id)
    }
  }

  <button class="ghost" on.click={await take_down()}>"Take down"</button>
}
