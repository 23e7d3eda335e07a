// A setter's benches, before they're published.
import calls
import server/backend { Tx, User }
import server/private_rows { Private }
import ../share/bench { Bench }
import ./access
import ./state { Draft, State }

pub type Title = state.Title

pub data OwnDraft { key id: Text, title: Title, bench: Bench }

const max_drafts = 50

export query list(user: User, db: State) -> List<OwnDraft> {
  access.drafts(db, user)
    .map(((id, draft)) => OwnDraft { id, title: draft.title, bench: draft.bench })
}

export mutation create(edit db: State, edit tx: Tx, title: Title) -> Text {
  if db.drafts.count_under(tx.user_id) >= max_drafts {
    fail calls.invalid("You have {max_drafts} drafts. Publish or delete one first.")
  }

  id = tx.new_id()
  db.drafts.insert((tx.user_id, id), Private(tx.user_id, Draft { title, bench: Bench.blank() }))
  id
}
