// Playing an open puzzle. The light is drawn only for a shot that the server has counted.
import icons { Icon }
import storage
import tab
import ../../share/outcome { Outcome }
import ../../share/parts { Part, Setup }
import ../../src/puzzles { Posting }
import ../../src/shots { Shot }
import ./console { BenchConsole }
import ./editor { editor }
import ./playback { playback }
import ./puzzle_heading { PuzzleHeading }
import ./report { Report }
import ./shot_log { ShotLog }
import ./toolbar

pub view Play(puzzle: Posting, fired: List<Shot>) {
  // Parts that haven't been fired yet are kept on this device, where all its tabs share them.
  live unfired =
    storage.slot("layout/{puzzle.id}", List<Part>(), on.outside_change: follow_other_tab())
  live work = editor(first_setup(puzzle, fired, @unfired.found), :player, on.change: keep_parts())

  live matching = fired.first_where(shot => parts.are_same(shot.layout, @work.setup.layout))
  live shown = if @matching is none { fired.last() } else { @matching }
  live result = @shown.map(shot => Outcome.of(puzzle.bench, shot.layout))
  live pieces = @result?.pieces else []
  live film = playback(@pieces)

  fn keep_parts() {
    @film.finish()

    // Writing back what another tab stored could overwrite its next change.
    if @unfired.found != @work.setup.layout { @unfired.set(@work.setup.layout) }
  }

  fn follow_other_tab() {
    if @unfired.found is not none { @work.load(first_setup(puzzle, fired, @unfired.found)) }
  }

  // A tab that the browser has frozen doesn't hear the others.
  task catch_up {
    run while tab.visible

    @unfired.read_again()
  }

  fn fire() {
    await Server.shots.fire(puzzle.id, @work.setup.layout)
    @film.replay()
  }

  fn go_back_to(shot: Shot) {
    @work.load(Setup { bench: puzzle.bench, layout: shot.layout })
    @film.replay()
  }

  <div class="screen" on.keydown={toolbar.press_key(@work, event)}>
    <PuzzleHeading puzzle={puzzle}/>
    <div class="workbench">
      <BenchConsole
        work={@work}
        pieces={@pieces}
        is_solved={@result?.verdict == :solved}
        film={@film}
        is_stale={@matching is none}
      >
        if puzzle.standing is :untried | :trying(_) {
          <button
            class="primary fire"
            disabled={@matching is not none or @work.setup.layout.is_empty()}
            on.click={await fire()}
          >
            <Icon name={icons.zap}/>"Fire shot {fired.size + 1}"
          </button>
        }
      </BenchConsole>
      <aside>
        if puzzle.standing is :solved(_) and fired.last() is some(winner) {
          <Score winner={winner}/>
        } else if puzzle.standing is :out_of_shots(count) {
          <section class="card stack">
            <p role="status">"You've fired all {count} of your shots at this puzzle."</p>
          </section>
        } else {
          <section class="card stack">
            <p>
              "Bring "
              <strong>"{puzzle.bench.goal} pieces"</strong>
              " to the target on the same tick, with equal strength."
            </p>
            <small class="muted">
              if @work.setup.layout.is_empty() {
                "Place a part before you fire."
              } else if @matching is none {
                "The fewest shots win, and then the fewest parts."
              } else {
                "Change the layout to fire again."
              }
            </small>
          </section>
        }
        if @shown is some(shot) and @result is some(result) {
          moved = if @matching is none { ", before your changes" } else { "" }
          <Report
            title="Shot {shot.number}{moved}"
            outcome={result}
            goal={puzzle.bench.goal}
            film={@film}
          />
          <ShotLog
            bench={puzzle.bench}
            fired={fired}
            current={shot.number}
            on.pick={go_back_to(value)}
          />
        }
      </aside>
    </div>
  </div>
}

fn first_setup(puzzle: Posting, fired: [Shot], unfired: List<Part>?) -> Setup {
  if unfired is some(layout) and parts.misfit(puzzle.bench, layout) is none {
    return Setup { bench: puzzle.bench, layout }
  }

  Setup { bench: puzzle.bench, layout: fired.last()?.layout else [] }
}

view Score(winner: Shot) {
  <section class="card stack score">
    <h2>"Solved in {winner.number.with_noun("shot", "shots")}, with {winner.layout.size} parts"</h2>
    <p class="muted">
      "That's your final score. The ranking and everyone's layouts appear here when the puzzle closes."
    </p>
  </section>
}
