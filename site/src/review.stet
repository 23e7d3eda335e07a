// A puzzle that has closed, or an open one as its setter sees it. No shot counts here, so the light
// follows each change.
import widgets/dialog
import ../../share/direction { isolated }
import ../../share/parts { Part, Setup }
import ../../src/closing
import ../../src/puzzles { Posting }
import ../../src/results { Results }
import ../../src/shots { Shot }
import ./live_bench { LiveBench, live_bench }
import ./puzzle_heading { PuzzleHeading }
import ./ranking_table { RankingTable }
import ./shot_log { ShotLog }
import ./toolbar

// Someone's layout, and what to call it.
data Exhibit { title: Text, layout: List<Part> }

pub view Review(puzzle: Posting, revealed: Results, fired: List<Shot>) {
  var exhibit = first_exhibit(puzzle, revealed)
  live practice = live_bench(Setup { bench: puzzle.bench, layout: @exhibit.layout }, :player)
  live on_bench = @practice.work.setup.layout
  live title = if @on_bench == @exhibit.layout { @exhibit.title } else { "Practice" }
  live matching = fired.first_where(it => parts.are_same(it.layout, @on_bench))

  fn show(caption: Str, layout: [Part]) {
    @exhibit = Exhibit { title: caption, layout }
    @practice.demonstrate(Setup { bench: puzzle.bench, layout })
  }

  <div class="screen" on.keydown={toolbar.press_key(@practice.work, event)}>
    <PuzzleHeading puzzle={puzzle}>
      if revealed.solution is some(solution) {
        <button on.click={show("{isolated(puzzle.setter)}'s layout", solution)}>
          "Show the setter's layout"
        </button>
      }
    </PuzzleHeading>
    <div class="workbench">
      <LiveBench bench={@practice} title={@title}>
        view above() {
          if puzzle.is_closed {
            <RankingTable
              entries={revealed.entries}
              is_round={puzzle.round is not none}
              on.pick={show("{isolated(value.player)}'s layout", value.layout)}
            />
          } else {
            <StillOpen id={puzzle.id} is_round={puzzle.round is not none}/>
          }
        }
        view below() {
          if not fired.is_empty() {
            <ShotLog
              bench={puzzle.bench}
              fired={fired}
              current={@matching?.number}
              on.pick={show("Shot {value.number}", value.layout)}
            />
          }
        }
      </LiveBench>
    </div>
  </div>
}

// Someone who didn't play gets a bare bench, so that they can try it before they see an answer.
fn first_exhibit(puzzle: Posting, revealed: Results) -> Exhibit {
  played = copy revealed.entries.first_where(entry => entry.is_mine)?.layout
  match if puzzle.standing is :setter { revealed.solution } else { played } {
    some(layout) => Exhibit { title: "Your layout", layout }
    none => Exhibit { title: "Practice", layout: [] }
  }
}

view StillOpen(id: Text, is_round: Bool) {
  fn close_early() {
    detail =
      "Nobody will be able to fire again, and everyone will see the layouts. This can't be undone."
    if await dialog.confirm(
      "Close this puzzle now?",
      detail,
      accept: "Close it",
      is_destructive: true,
    ) {
      await Server.closing.close_early(id)
    }
  }

  <section class="card stack">
    <h2>"Your puzzle is open"</h2>
    <p class="muted">
      "Players' layouts are private until it closes, even from you. Moving parts here changes nothing for them."
    </p>
    if is_round {
      <p>"A season's round runs to its deadline."</p>
    } else {
      <button on.click={await close_early()}>"Close early"</button>
    }
  </section>
}
