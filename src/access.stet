// Who may see and do what. Queries and mutations get their rows from these functions, and don't
// test the user themselves.
import calls
import server/backend { User }
import server/private_rows { Private }
import ./state { Draft, Puzzle, State }

// Returns none if the row is someone else's.
pub fn own<T>(user: User, stored: Private<T>) -> read T? {
  from stored

  claim (result is not none) == (stored.owner == user.id)

  stored.read(private_rows.read_as(user.id))
}

// The user's drafts and their ids, newest first.
pub fn drafts(db: State, user: User) -> List<(Text, Draft)> {
  rows = db.drafts.all().under(user.id).reversed().to_list()
  rows.filter_map(((key, stored)) => (key.1, try own(user, stored)))
}

pub fn draft(db: State, user: User, id: Str) -> Draft {
  if db.drafts.get((user.id, id)) is some(stored) and own(user, stored) is some(found) {
    return found
  }

  fail calls.not_found("You have no such draft. It may have been published or deleted.")
}

// Every member may see a published bench.
pub fn puzzle(db: State, id: Str) -> Puzzle {
  db.puzzles.get(id) else fail calls.not_found("There's no such puzzle.")
}
