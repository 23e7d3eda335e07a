// The rules, and benches to practice on.
import widgets/tabs
import ../../share/parts { Setup }
import ./layout { Shell }
import ./lessons { Lesson }
import ./live_bench { LiveBench, live_bench }
import ./toolbar

view LearnScreen(edit lesson: Lesson = :split) at "/learn" in Shell {
  live practice = live_bench(bare(@lesson), :player)

  task set_up_lesson {
    restart on @lesson

    @practice.work.start_over(bare(@lesson))
  }

  <title>"Learn"</title>
  <div class="screen" on.keydown={toolbar.press_key(@practice.work, event)}>
    <hgroup>
      <h1>"Learn"</h1>
      <p>"Here the light follows every change. In a real puzzle, you see it only when you fire."</p>
    </hgroup>
    <tabs.Tabs
      id="lessons"
      aria-label="Lessons"
      items={Lesson.all}
      selected={@lesson}
      on.select={@lesson = value}
    >
      view label(tab) { "{Int(tab) + 1}. {tab.title}" }
    </tabs.Tabs>
    <tabs.Panel id="lessons" class="workbench">
      <LiveBench bench={@practice} title="Practice">
        view above() {
          <section class="card stack">
            <p>{@lesson.advice()}</p>
            <button on.click={@practice.demonstrate(@lesson.solved())}>"Show me"</button>
          </section>
        }
      </LiveBench>
    </tabs.Panel>
    <Rules/>
  </div>
}

fn bare(lesson: Lesson) -> Setup { Setup { bench: lesson.solved().bench, layout: [] } }

view Rules() {
  <div class="columns rules">
    <section>
      <h2>"Solving"</h2>
      <p>
        "The number on the target is how many pieces it needs. All that arrive have to come on the same tick, and be equally strong. It's fine to lose some light."
      </p>
    </section>
    <section>
      <h2>"Loops"</h2>
      <p>
        "A piece that comes round to repeat its own path is caught in a loop, and gets an orange ring. No shot solves a bench while light is still circling."
      </p>
    </section>
    <section>
      <h2>"Winning"</h2>
      <p>
        "Your first solution is final. When a puzzle closes, its solvers are ranked by fewest shots and then by fewest parts. Until then, all layouts are private."
      </p>
    </section>
  </div>
}
