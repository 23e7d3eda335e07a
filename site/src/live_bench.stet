// A bench on which the light follows every change, since no shot counts there. play.stet doesn't
// use this, as it may draw only the shots that the server has counted.
import ../../share/outcome { Outcome }
import ../../share/parts { Setup }
import ./console { BenchConsole }
import ./editor { editor }
import ./moves { Hand }
import ./playback { playback }
import ./report { Report }

pub helper live_bench(first: Setup, hand: Hand, on.change) {
  pub live work = editor(first, hand, on.change: {
    @film.finish()
    on.change()
  })

  pub live outcome = Outcome.of(@work.setup.bench, @work.setup.layout)
  pub live film = playback(@outcome.pieces)
  pub live is_solved = @outcome.verdict is :solved

  // Puts this on the bench, as one step to undo, and plays its light from the start.
  pub fn demonstrate(setup: Setup) {
    @work.load(setup)
    @film.replay()
  }
}

// This goes in an element with the class "workbench". Beside the bench is its report, which has
// the title, with the caller's cards above and below it.
pub view LiveBench(bench: live_bench, title: Str, above: view(), below: view()) {
  <BenchConsole
    work={bench.work}
    pieces={bench.outcome.pieces}
    is_solved={bench.is_solved}
    film={bench.film}
  />
  <aside>
    above()
    <Report
      title={title}
      outcome={bench.outcome}
      goal={bench.work.setup.bench.goal}
      film={bench.film}
    />
    below()
  </aside>
}
