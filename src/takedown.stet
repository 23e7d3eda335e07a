// Taking a puzzle down. Its rows are all kept, but access.stet gives them to nobody again.
import server/backend { Staff }
import ./access
import ./state { Puzzle, State }

export mutation take_down(_staff: Staff, edit db: State, id: Text) {
  // `State.rules` would hold if this did nothing.
  claim succeeds == ((old db).puzzles.row(id) is not none)
  claim if succeeds { db.puzzles.row(id)?.is_taken_down == true }

  // Two of the staff may both ask, so it's no error if it's down already.
  if access.is_taken_down(db, id) { return }
  db.puzzles.put(id, Puzzle { ..access.puzzle(db, id), is_taken_down: true })
}
