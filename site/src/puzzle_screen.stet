// One puzzle. What's under its heading depends on who is looking, and on whether it has closed.
import ../../src/puzzles
import ../../src/shots
import ./layout { Shell }
import ./play { Play }

view PuzzleScreen(id: Text) at "/puzzles/{id}" in Shell {
  live puzzle = await Server.puzzles.one(id)
  live my_shots = await Server.shots.mine(id)

  <title>{@puzzle.title}</title>
  <Play key={id} puzzle={@puzzle} fired={@my_shots}/>
}
