// Firing at a puzzle. The server follows the pulse itself, and takes only the layout from the page.
import calls
import server/backend { Tx, User }
import server/private_rows { Private }
import ../share/outcome
import ../share/parts { Part }
import ./access
import ./state { Attempt, Layout, State }

pub data Shot { key number: Int, layout: List<Part> }

// The user's own shots at this puzzle, in the order in which they were fired.
export query mine(user: User, db: State, id: Text) -> List<Shot> {
  claim fails == (db.puzzles.row(id)?.is_taken_down == true)

  access.check_not_taken_down(db, id)
  own_shots(db, user, id)
}

fn own_shots(db: State, user: User, id: Str) -> List<Shot> {
  claim result.size == max(db.attempt(id, user.id).shots, 0)
  claim every i, shot in result {
    shot.number == i + 1 and shot.layout == access.parts_in(db.shots.row((id, user.id, i + 1)))
  }

  List.filled_by(db.attempt(id, user.id).shots, i => Shot {
    number: i + 1,
    layout: access.shot(db, user, id, user.id, i + 1)
      else panic("every shot that's counted is saved"),
  })
}

export mutation fire(user: User, edit db: State, edit tx: Tx, id: Text, layout: List<Part>) {
  // `State.rules` would hold if every shot were refused, or if another layout were saved.
  spec next = (old db).attempt(id, old tx.user_id).shots + 1
  claim succeeds == is_fair(old db, user, old tx, id, layout)
  claim if succeeds {
    access.parts_in(db.shots.row((id, tx.user_id, next))) == layout
      and db.attempts.row((id, tx.user_id))?.shots == next
  }

  puzzle = access.puzzle(db, id)
  attempt = db.attempt(id, tx.user_id)
  if access.shot_refusal(puzzle, attempt, tx.user_id, tx.now) is some(reason) {
    fail calls.forbidden(reason)
  }

  if layout.is_empty() { fail calls.invalid("Place a part before you fire.") }
  if parts.misfit(puzzle.bench, layout) is some(reason) { fail calls.invalid(reason) }
  if same_shot(db, user, id, layout) is some(same) {
    fail calls.invalid("You've already fired that layout, as shot {same.number}.")
  }

  number = attempt.shots + 1
  db.shots.insert((id, tx.user_id, number), Private(tx.user_id, Layout { parts: layout }))
  db.attempts.put((id, tx.user_id), Attempt {
    shots: number,
    is_solved: outcome.solves(puzzle.bench, layout),
  })
}

// Returns the shot in which the user has already fired this layout, if there is one.
fn same_shot(db: State, user: User, id: Str, layout: [Part]) -> Shot? {
  claim (result is none) == is_new(db, user, id, layout)

  fired = own_shots(db, user, id)
  prove every i in 0..fired.size {
    access.parts_in(db.shots.row((id, user.id, i + 1))) == fired[i].layout
  }

  fired.first_where(shot => parts.are_same(shot.layout, layout))
}

spec fn is_fair(db: State, user: User, tx: Tx, id: Str, layout: [Part]) -> Bool {
  puzzle = db.puzzles.row(id) else return false
  not puzzle.is_taken_down
    and access.shot_refusal(puzzle, db.attempt(id, tx.user_id), tx.user_id, tx.now) is none
    and layout.size > 0
    and parts.misfit(puzzle.bench, layout) is none
    and is_new(db, user, id, layout)
}

spec fn is_new(db: State, user: User, id: Str, layout: [Part]) -> Bool {
  every i in 0..db.attempt(id, user.id).shots {
    if access.parts_in(db.shots.row((id, user.id, i + 1))) is some(earlier) {
      not parts.are_same(earlier, layout)
    }
  }
}
