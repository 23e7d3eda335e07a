// What a visitor sees: the game's idea, a solved bench, and the form for signing in.
import ../../share/light
import ./beams { Beams }
import ./lessons { Lesson }
import ./picture { BenchPicture }
import ./playback { playback }
import ./sign_in { SignInForm }

pub view Welcome() {
  live sample = Lesson.even.solved()
  live pieces = light.fire(@sample.bench, @sample.layout)
  live film = playback(@pieces)

  task fire_once { @film.replay() }

  <main class="welcome">
    <div class="console dark">
      <hgroup>
        <h1>"All Beams at Once"</h1>
        <p>
          "Split one laser pulse, and bring its pieces to the target together. Set benches for your friends, and solve theirs in the fewest shots."
        </p>
      </hgroup>
      <BenchPicture bench={@sample.bench} layout={@sample.layout}>
        <Beams pieces={@pieces} is_solved={true} film={@film}/>
      </BenchPicture>
    </div>
    <SignInForm/>
  </main>
}
