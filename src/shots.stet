// Firing at a puzzle. The server follows the pulse itself, and takes only the layout from the page.
import calls
import server/backend { Tx, User }
import server/private_rows { Private }
import ../share/outcome
import ../share/parts { Part }
import ./access
import ./state { Attempt, Layout, State }

pub data Shot { key number: Int, layout: List<Part> }

// The user's own shots at this puzzle, in the order in which they were fired.
export query mine(user: User, db: State, id: Text) -> List<Shot> { own_shots(db, user, id) }

fn own_shots(db: State, user: User, id: Str) -> List<Shot> {
  List.filled_by(db.attempt(id, user.id).shots, i => Shot {
    number: i + 1,
    layout: access.shot(db, user, id, user.id, i + 1)
      else panic("every shot that's counted is saved"),
  })
}

export mutation fire(user: User, edit db: State, edit tx: Tx, id: Text, layout: List<Part>) {
  puzzle = access.puzzle(db, id)
  attempt = db.attempt(id, tx.user_id)
  if access.shot_refusal(puzzle, attempt, tx.user_id, tx.now) is some(reason) {
    fail calls.forbidden(reason)
  }

  if layout.is_empty() { fail calls.invalid("Place a part before you fire.") }
  if parts.misfit(puzzle.bench, layout) is some(reason) { fail calls.invalid(reason) }
  if own_shots(db, user, id).first_where(shot => parts.are_same(shot.layout, layout))
      is some(same) {
    fail calls.invalid("You've already fired that layout, as shot {same.number}.")
  }

  number = attempt.shots + 1
  db.shots.insert((id, tx.user_id, number), Private(tx.user_id, Layout { parts: layout }))
  db.attempts.put((id, tx.user_id), Attempt {
    shots: number,
    is_solved: outcome.solves(puzzle.bench, layout),
  })
}
