// A setter's benches, before they're published.
import calls { Seen }
import server/backend { Tx, User }
import server/private_rows { Private }
import ../share/bench { Bench }
import ../share/parts { Setup }
import ./access
import ./state { Draft, State }

pub type Title = state.Title
pub type Note = state.Note

// All that a setter chooses about a draft.
pub data Design { title: Title, note: Note, setup: Setup }

pub data OwnDraft { key id: Text, design: Design }

const max_drafts = 50

pub fn Design.of(draft: Draft) -> Design {
  Design { title: draft.title, note: draft.note, setup: draft.setup }
}

export query list(user: User, db: State) -> List<OwnDraft> {
  access.drafts(db, user).map(((id, draft)) => OwnDraft { id, design: Design.of(draft) })
}

export query one(user: User, db: State, id: Text) -> Design {
  Design.of(access.draft(db, user, id))
}

export mutation create(edit db: State, edit tx: Tx, title: Title) -> Text {
  setup = Setup { bench: Bench.blank(), layout: [] }
  add(edit db, edit tx, Draft { title, note: "", setup })
}

// Returns the new draft's id.
export mutation copy_puzzle(user: User, edit db: State, edit tx: Tx, id: Text) -> Text {
  claim succeeds
    == ((old db).puzzles.row(id) is some(puzzle)
      and not puzzle.is_taken_down
      and (puzzle.is_closed or (puzzle.setter_id == user.id and (old db).rounds.row(id) is none))
      and (old db).drafts.count_under(old tx.user_id) < 50)
  claim only_drafts_differ(old db, db)

  // While people can still fire at a puzzle, no copy gives them free tries, and no copy of a round
  // can be published to reveal its answer.
  claim if succeeds and (old db).puzzles.row(id) is some(puzzle) and not puzzle.is_closed {
    puzzle.setter_id == user.id and (old db).rounds.row(id) is none
  }

  // The copy is a new draft, and every other is left as it was.
  claim if succeeds { (old db).drafts.row((tx.user_id, result)) is none }
  claim every key: (Text, Text) {
    identical(db.drafts.row(key), (old db).drafts.row(key))
      or (succeeds and key == (tx.user_id, result))
  }

  claim if succeeds and tx.user_id == user.id {
    access.own_draft(db, user, result) is some(made) and is_copy(old db, id, made)
  }

  puzzle = access.puzzle_to_copy(db, user, id)
  layout = access.solution(db, user, id) else panic("whoever may copy a puzzle may see its layout")
  setup = Setup { bench: puzzle.bench, layout }
  add(edit db, edit tx, Draft { title: puzzle.title, note: puzzle.note, setup })
}

// Saves a new draft of the caller's, and returns its id.
fn add(edit db: State, edit tx: Tx, take draft: Draft) -> Text {
  if db.drafts.count_under(tx.user_id) >= max_drafts {
    fail calls.invalid("You have {max_drafts} drafts. Publish or delete one first.")
  }

  id = tx.new_id()
  db.drafts.insert((tx.user_id, id), Private(tx.user_id, draft))
  id
}

// `seen` is the draft that these changes began from, so one tab can't undo another's work unasked.
export mutation save(
  user: User,
  edit db: State,
  edit tx: Tx,
  id: Text,
  seen: Seen<Design>,
  design: Design,
) {
  claim only_drafts_differ(old db, db)

  _ = as_seen(db, user, id, seen)
  draft = Draft { title: design.title, note: design.note, setup: design.setup }
  db.drafts.put((tx.user_id, id), Private(tx.user_id, draft))
}

export mutation delete(user: User, edit db: State, edit tx: Tx, id: Text, seen: Seen<Design>) {
  claim only_drafts_differ(old db, db)

  _ = as_seen(db, user, id, seen)
  db.drafts.remove((tx.user_id, id))
}

// Returns the user's draft, and refuses if it isn't the one that they were looking at.
pub fn as_seen(db: State, user: User, id: Str, seen: Seen<Design>) -> Draft {
  draft = access.draft(db, user, id)
  seen.check_unchanged(
    Design.of(draft),
    message: "This draft has been changed in another tab or on another device.",
  )
  draft
}

// ## What the claims mean

spec fn only_drafts_differ(before: State, after: State) -> Bool {
  identical(after, State { ..before, drafts: after.drafts })
}

spec fn is_copy(db: State, id: Str, draft: Draft) -> Bool {
  puzzle = db.puzzles.row(id) else return false
  (draft.title, draft.note) == (puzzle.title, puzzle.note)
    and draft.setup.bench == puzzle.bench
    and access.parts_in(db.solutions.row(id)) == draft.setup.layout
}
