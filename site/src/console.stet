// A bench that someone is working on, with their tools above it and a shot drawn over it.
import ../../share/light { Piece }
import ./beams { Beams }
import ./board { Board, Squares }
import ./editor { editor }
import ./playback { PlaybackBar, playback }
import ./toolbar { Toolbar }

// `is_stale` says that the parts have been moved since the shot was fired. The children go at
// the end of the toolbar.
pub view BenchConsole(
  work: editor,
  pieces: [Piece],
  is_solved: Bool,
  film: playback,
  is_stale: Bool = false,
  children: view(),
) {
  <div class="console dark">
    <Toolbar work={work}>children()</Toolbar>
    <Board setup={work.setup}>
      <g class.stale={is_stale}><Beams pieces={pieces} is_solved={is_solved} film={film}/></g>
      view cover() { <Squares work={work}/> }
    </Board>
    <PlaybackBar film={film}/>
    <p class="hint">
      "Click a square to place a part, again to turn it, and once more to take it away. With a mouse, drag it to move it."
    </p>
  </div>
}
