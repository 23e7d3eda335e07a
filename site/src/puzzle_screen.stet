// One puzzle. What's under its heading depends on who is looking, and on whether it has closed.
import ../../share/direction { isolated }
import ../../src/puzzles
import ../../src/results
import ../../src/shots
import ./layout { Shell }
import ./play { Play }
import ./review { Review }

view PuzzleScreen(id: Text) at "/puzzles/{id}" in Shell {
  live puzzle = await Server.puzzles.one(id)
  live my_shots = await Server.shots.mine(id)
  live revealed = await Server.results.of(id)

  <title>{isolated(@puzzle.title)}</title>
  if @puzzle.is_closed or @puzzle.standing is :setter {
    <Review key={id} puzzle={@puzzle} revealed={@revealed} fired={@my_shots}/>
  } else {
    <Play key={id} puzzle={@puzzle} fired={@my_shots}/>
  }
}
