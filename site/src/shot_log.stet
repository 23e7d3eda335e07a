// A player's shots, newest first. Picking one puts its parts back on the bench.
import ../../share/bench { Bench }
import ../../share/outcome { Outcome }
import ../../src/shots { Shot }
import ./report

pub view ShotLog(bench: Bench, fired: [Shot], current: Int?, on.pick: Shot) {
  <section class="card stack">
    <h2>"Your shots"</h2>
    <div class="shots">
      for shot in fired.reversed() {
        <ShotButton
          bench={bench}
          shot={shot}
          aria-pressed={shot.number == current}
          on.click={on.pick(shot)}
        />
      }
    </div>
  </section>
}

view ShotButton(bench: Bench, shot: Shot, ...button) {
  live verdict = Outcome.of(bench, shot.layout).verdict

  <button class="plain shot" ...>
    <strong>"Shot {shot.number}"</strong>
    <span>{report.headline(@verdict)}</span>
    <small class="muted">{shot.layout.size.with_noun("part", "parts")}</small>
  </button>
}
