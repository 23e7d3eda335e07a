// Plays a shot back, or holds it at one tick.
import icons { Icon }
import ../../share/light { Piece }

const ticks_a_second = 7.0
const longest_seconds = 8.0

pub helper playback(pieces: List<Piece>) {
  var position: F64? = none  // This is none at the end of the shot.
  pub var is_playing = false

  // The position, among the pieces, of the one whose route is picked out.
  pub var highlighted: Int? = none

  pub live last_tick = pieces.last()?.tick else 0
  pub live time = @position else F64(@last_tick)
  pub live tick = @time.to_int_clamped(0, @last_tick)

  task advance {
    run while @is_playing

    var last_frame = await Window.next_frame()
    while @time < F64(@last_tick) {
      now = await Window.next_frame()
      speed = max(ticks_a_second, F64(@last_tick) / longest_seconds)
      @position = @time + speed * (now - last_frame) / 1000.0
      last_frame = now
    }

    (@position, @is_playing) = (none, false)
  }

  pub fn replay() { (@position, @is_playing, @highlighted) = (0.0, true, none) }
  pub fn finish() { (@position, @is_playing, @highlighted) = (none, false, none) }
  pub fn seek(to: Int) { (@position, @is_playing) = (F64(to), false) }
  pub fn highlight(index: Int?) { @highlighted = index }

  pub fn toggle() {
    if @tick == @last_tick { replay() } else { @is_playing = not @is_playing }
  }
}

pub view PlaybackBar(film: playback) {
  <div class="playback">
    <button
      class="ghost icon"
      aria-label={if film.is_playing { "Pause" } else { "Replay" }}
      disabled={film.last_tick == 0}
      on.click={film.toggle()}
    >
      <Icon name={if film.is_playing { icons.pause } else { icons.play }}/>
    </button>
    <input
      type="range"
      aria-label="Time"
      min="0"
      max={film.last_tick}
      disabled={film.last_tick == 0}
      value={film.tick}
      on.input={film.seek(value)}
    />
    <span class="clock">"Tick {film.tick} of {film.last_tick}"</span>
  </div>
}
