// The first screen.
import ./layout { Shell }

view LobbyScreen() at "/" in Shell {
  <h1>"Puzzles"</h1>
  <p class="empty">"No puzzle is open right now."</p>
}
