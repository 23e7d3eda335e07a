// A setter's benches, before they're published.
import calls { Seen }
import server/backend { Tx, User }
import server/private_rows { Private }
import ../share/bench { Bench }
import ../share/parts { Setup }
import ./access
import ./state { Draft, State }

pub type Title = state.Title
pub type Note = state.Note

// All that a setter chooses about a draft.
pub data Design { title: Title, note: Note, setup: Setup }

// A design as one save left it. By the stamp, a tab can tell its own save from another device's
// that has the same design.
pub data Version { design: Design, stamp: Int }

pub data OwnDraft { key id: Text, design: Design }

const max_drafts = 50
const changed_elsewhere = "This draft has been changed in another tab or on another device."

// A Draft is a Version as it's laid out on the disk, and the page never gets one. Only these two
// functions turn one into the other.
pub fn Version.of(draft: Draft) -> Version {
  Draft { title, note, setup, stamp } = draft
  Version { design: Design { title, note, setup }, stamp }
}

fn Version.to_draft(self) -> Draft {
  Design { title, note, setup } = @design
  Draft { title, note, setup, stamp: @stamp }
}

pub fn Design.of(draft: Draft) -> Design { Version.of(draft).design }

export query list(user: User, db: State) -> List<OwnDraft> {
  access.drafts(db, user).map(((id, draft)) => OwnDraft { id, design: Design.of(draft) })
}

// This isn't refused once the draft has gone, since that would close a tab's editor.
export query one(user: User, db: State, id: Text) -> Version? {
  access.draft_if_any(db, user, id).map(Version.of)
}

export mutation create(edit db: State, edit tx: Tx, title: Title) -> Text {
  // allow(slow-guard): the layout is empty, so checking that it fits takes no time.
  setup = Setup { bench: Bench.blank(), layout: [] }
  add(edit db, edit tx, Design { title, note: "", setup })
}

// Saves work whose own draft has been published or deleted, and returns the new draft's id.
export mutation keep(user: User, edit db: State, edit tx: Tx, design: Design) -> Text {
  claim succeeds == ((old db).drafts.count_under(old tx.user_id) < 50)
  claim only_drafts_differ(old db, db)
  claim if succeeds { (old db).drafts.row((tx.user_id, result)) is none }
  claim if succeeds and tx.user_id == user.id {
    has_version(db, user, result, Version { design, stamp: 0 })
  }

  add(edit db, edit tx, design)
}

// Returns the new draft's id.
export mutation copy_puzzle(user: User, edit db: State, edit tx: Tx, id: Text) -> Text {
  // While people can still fire at a puzzle, no copy gives them free tries, and no copy of a round
  // can be published to reveal its answer.
  claim succeeds
    == ((old db).puzzles.row(id) is some(puzzle)
      and not puzzle.is_taken_down
      and (puzzle.is_closed or (puzzle.setter_id == user.id and (old db).rounds.row(id) is none))
      and (old db).drafts.count_under(old tx.user_id) < 50)
  claim only_drafts_differ(old db, db)

  // The copy is a new draft, and every other is left as it was.
  claim if succeeds { (old db).drafts.row((tx.user_id, result)) is none }
  claim every key: (Text, Text) {
    identical(db.drafts.row(key), (old db).drafts.row(key))
      or (succeeds and key == (tx.user_id, result))
  }

  claim if succeeds and tx.user_id == user.id {
    access.own_draft(db, user, result) is some(made) and is_copy(old db, id, made)
  }

  puzzle = access.puzzle_to_copy(db, user, id)
  layout = access.solution(db, user, id) else panic("whoever may copy a puzzle may see its layout")

  // allow(slow-guard): this checks once that the layout fits, and a layout has at most 25 parts.
  setup = Setup { bench: puzzle.bench, layout }
  add(edit db, edit tx, Design { title: puzzle.title, note: puzzle.note, setup })
}

// Saves a new draft of the caller's, and returns its id.
fn add(edit db: State, edit tx: Tx, take design: Design) -> Text {
  if db.drafts.count_under(tx.user_id) >= max_drafts {
    fail calls.invalid("You have {max_drafts} drafts. Publish or delete one first.")
  }

  id = tx.new_id()
  db.drafts.insert((tx.user_id, id), Private(tx.user_id, Version { design, stamp: 0 }.to_draft()))
  id
}

// `seen` is the version that these changes began from, so one tab can't undo another's work
// unasked.
export mutation save(
  user: User,
  edit db: State,
  edit tx: Tx,
  id: Text,
  seen: Seen<Version>,
  version: Version,
) {
  claim succeeds == has_version(old db, user, id, seen.value)
  claim if succeeds and tx.user_id == user.id { has_version(db, user, id, version) }
  claim only_drafts_differ(old db, db)

  check_unchanged(seen, Version.of(access.draft(db, user, id)))
  db.drafts.put((tx.user_id, id), Private(tx.user_id, version.to_draft()))
}

export mutation delete(user: User, edit db: State, edit tx: Tx, id: Text, seen: Seen<Version>) {
  claim succeeds == has_version(old db, user, id, seen.value)
  claim only_drafts_differ(old db, db)

  check_unchanged(seen, Version.of(access.draft(db, user, id)))
  db.drafts.remove((tx.user_id, id))
}

// Refuses a call whose caller saw something other than what the draft is now.
pub fn check_unchanged<T: Equal>(seen: Seen<T>, current: T) {
  seen.check_unchanged(current, message: changed_elsewhere)
}

// ## What the claims mean

spec fn only_drafts_differ(before: State, after: State) -> Bool {
  identical(after, State { ..before, drafts: after.drafts })
}

spec fn has_version(db: State, user: User, id: Str, version: Version) -> Bool {
  draft = access.own_draft(db, user, id) else return false
  Design { title, note, setup } = version.design
  (draft.title, draft.note, draft.setup, draft.stamp) == (title, note, setup, version.stamp)
}

spec fn is_copy(db: State, id: Str, draft: Draft) -> Bool {
  puzzle = db.puzzles.row(id) else return false
  (draft.title, draft.note) == (puzzle.title, puzzle.note)
    and draft.setup.bench == puzzle.bench
    and access.parts_in(db.solutions.row(id)) == draft.setup.layout
}
