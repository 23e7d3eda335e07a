// Closing a puzzle. It's saved as a change, so that no clock can open one again once its layouts
// have been shown. If this runs late, shots are still refused from the deadline on.
import server/backend { Tx, User }
import server/jobs
import ./access
import ./state { database, Puzzle, State }

export mutation close_early(_user: User, edit db: State, edit tx: Tx, id: Text) {
  claim succeeds
    == ((old db).puzzles.row(id) is some(was)
      and was.setter_id == tx.user_id
      and not was.is_taken_down
      and (old db).rounds.row(id) is none)
  claim if succeeds { db.puzzles.row(id)?.is_closed == true }

  puzzle = access.puzzle_to_close(db, tx.user_id, id)
  if puzzle.is_closed { return }
  db.puzzles.put(id, Puzzle { ..puzzle, closes_at: min(puzzle.closes_at, tx.now), is_closed: true })
}

// Closes each puzzle when its time is up, until the server stops.
pub fn close_on_time() {
  jobs.when_due(database, db => db.puzzles.times(it => it.due), close_if_due)
}

fn close_if_due(edit db: State, edit tx: Tx, id: Str) {
  claim if (old db).puzzles.row(id) is some(was) and was.closes_at <= tx.now {
    db.puzzles.row(id)?.is_closed == true
  }

  if db.puzzles.get(id) is some(puzzle) and puzzle.closes_at <= tx.now {
    db.puzzles.put(id, Puzzle { ..puzzle, is_closed: true })
  }
}
