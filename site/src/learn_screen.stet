// The rules, and benches to practice on.
import widgets/tabs
import ../../share/outcome { Outcome }
import ../../share/parts { Setup }
import ./console { BenchConsole }
import ./editor { editor }
import ./layout { Shell }
import ./lessons { Lesson }
import ./playback { playback }
import ./report { Report }
import ./toolbar

view LearnScreen(edit lesson: Lesson = :split) at "/learn" in Shell {
  live work = editor(bare(@lesson), :player, on.change: @film.finish())
  live shot = Outcome.of(@work.setup.bench, @work.setup.layout)
  live film = playback(@shot.pieces)

  task set_up_lesson {
    restart on @lesson

    @work.start_over(bare(@lesson))
  }

  fn show_answer() {
    @work.load(@lesson.solved())
    @film.replay()
  }

  <title>"Learn"</title>
  <div class="screen" on.keydown={toolbar.press_key(@work, event)}>
    <hgroup>
      <h1>"Learn"</h1>
      <p>"Here the light follows every change. In a real puzzle, you see it only when you fire."</p>
    </hgroup>
    <tabs.Tabs
      id="lessons"
      aria-label="Lessons"
      items={Lesson.all}
      selected={@lesson}
      on.select={@lesson = value}
    >
      view label(tab) { "{Int(tab) + 1}. {tab.title}" }
    </tabs.Tabs>
    <tabs.Panel id="lessons" class="workbench">
      <BenchConsole
        work={@work}
        pieces={@shot.pieces}
        is_solved={@shot.verdict is :solved}
        film={@film}
      />
      <aside>
        <section class="card stack">
          <p>{@lesson.advice()}</p>
          <button on.click={show_answer()}>"Show me"</button>
        </section>
        <Report title="Practice" shot={@shot} goal={@work.setup.bench.goal} film={@film}/>
      </aside>
    </tabs.Panel>
    <Rules/>
  </div>
}

fn bare(lesson: Lesson) -> Setup { Setup { bench: lesson.solved().bench, layout: [] } }

view Rules() {
  <div class="columns rules">
    <section>
      <h2>"Solving"</h2>
      <p>
        "The number on the target is how many pieces it needs. All that arrive have to come on the same tick, and be equally strong. It's fine to lose some light."
      </p>
    </section>
    <section>
      <h2>"Loops"</h2>
      <p>
        "A piece that comes round to repeat its own path is caught in a loop, and gets an orange ring. No shot solves a bench while light is still circling."
      </p>
    </section>
    <section>
      <h2>"Winning"</h2>
      <p>
        "Your first solution is final. When a puzzle closes, its solvers are ranked by fewest shots and then by fewest parts. Until then, all layouts are private."
      </p>
    </section>
  </div>
}
