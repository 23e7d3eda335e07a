// Publishing a bench, and what everyone may know of one that's published.
import calls { Seen }
import server/backend { Tx, User }
import server/private_rows { Private }
import ../share/bench { Bench }
import ../share/outcome
import ../share/term { Term }
import ./access
import ./account
import ./drafts { Design }
import ./state { Layout, Puzzle, State }

pub data Posting {
  key id: Text,
  title: Text,
  note: Text,
  setter: Text,
  bench: Bench,
  closes_at: Moment,
  is_closed: Bool,
}

fn posting(db: State, id: Str, puzzle: Puzzle) -> Posting {
  Posting {
    id,
    title: puzzle.title,
    note: puzzle.note,
    setter: account.name_of(db, puzzle.setter_id),
    bench: puzzle.bench,
    closes_at: puzzle.closes_at,
    is_closed: puzzle.is_closed,
  }
}

// Those that close soonest come first.
export query open(_user: User, db: State) -> List<Posting> {
  db.puzzles.all_by(it => it.open).map(row => posting(db, row.key(), row.value()))
}

export query one(_user: User, db: State, id: Text) -> Posting {
  posting(db, id, access.puzzle(db, id))
}

// Turns a draft into a puzzle, and returns the puzzle's id.
export mutation publish(
  user: User,
  edit db: State,
  edit tx: Tx,
  draft_id: Text,
  seen: Seen<Design>,
  open_for: Term,
) -> Text {
  draft = drafts.as_seen(db, user, draft_id, seen)
  if not outcome.solves(draft.setup.bench, draft.setup.layout) {
    fail calls.invalid("Your own layout has to solve the bench before you can publish it.")
  }

  id = tx.new_id()
  db.puzzles.insert(id, Puzzle {
    setter_id: tx.user_id,
    title: draft.title,
    note: draft.note,
    bench: draft.setup.bench,
    closes_at: tx.now + open_for.length,
  })

  db.solutions.insert(id, Private(tx.user_id, Layout { parts: draft.setup.layout }))
  db.drafts.remove((tx.user_id, draft_id))
  id
}
