// Who may see and do what with drafts, puzzles, layouts and seasons. An export that's only for
// staff takes `Staff` instead, and people.stet says who may change whose account.
import calls
import server/backend { User }
import server/private_rows { Private }
import ../share/parts { Part }
import ./roles { Role }
import ./state { Attempt, Draft, Layout, Puzzle, Season, State }

pub const max_shots = 200

// Admins count as staff.
pub fn is_staff(user: User) -> Bool { user.role >= Role.staff.rank() }

pub fn is_admin(user: User) -> Bool { user.role >= Role.admin.rank() }

// Returns none if the row is someone else's.
pub fn own<T>(user: User, stored: Private<T>) -> read T? {
  from stored

  claim (result is not none) == (stored.owner == user.id)

  stored.read(private_rows.read_as(user.id))
}

// The user's drafts and their ids, newest first.
pub fn drafts(db: State, user: User) -> List<(Text, Draft)> {
  draft_rows(db, user).reversed().filter_map(((key, stored)) => (key.1, try own(user, stored)))
}

fn draft_rows(db: State, user: User) -> List<((Text, Text), Private<Draft>)> {
  // privacy.stet needs this to know that nobody else's drafts affect the list.
  spec wanted = db.drafts.entries().filter(row => row.0.0 == user.id)
  claim identical(result, wanted)

  rows = db.drafts.all().under(user.id).to_list()
  proof {
    prove every row in rows {
      any other in db.drafts.entries() { identical(other, row) }
    }

    prove every row in wanted {
      any other in rows { other.0 == row.0 }
    }

    same_members_sorted(rows, wanted, (a, b) => a.0 < b.0)
  }

  rows
}

pub fn draft_if_any(db: State, user: User, id: Str) -> Draft? {
  claim result == own_draft(db, user, id)

  stored = try db.drafts.get((user.id, id))
  own(user, stored)
}

pub fn draft(db: State, user: User, id: Str) -> Draft {
  claim if succeeds { own_draft(db, user, id) == result } else { own_draft(db, user, id) is none }

  draft_if_any(db, user, id)
    else fail calls.not_found("You have no such draft. It may have been published or deleted.")
}

pub fn may_take_down(user: User) -> Bool { is_staff(user) }

pub fn is_taken_down(db: State, id: Str) -> Bool { db.puzzles.get(id)?.is_taken_down == true }

pub fn check_not_taken_down(db: State, id: Str) {
  if is_taken_down(db, id) { fail calls.not_found("This puzzle has been taken down.") }
}

// Every member may see a published bench, unless it has been taken down.
pub fn puzzle(db: State, id: Str) -> Puzzle {
  check_not_taken_down(db, id)
  db.puzzles.get(id) else fail calls.not_found("There's no such puzzle.")
}

// The same for a list, which leaves out a puzzle that's down.
pub fn puzzle_if_up(db: State, id: Str) -> Puzzle? {
  if is_taken_down(db, id) { none } else { db.puzzles.get(id) }
}

pub fn puzzle_to_close(db: State, user_id: Str, id: Str) -> Puzzle {
  saved = puzzle(db, id)
  if saved.setter_id != user_id {
    fail calls.forbidden("Only its setter can close a puzzle early.")
  }

  // Otherwise its setter could stop it while a friend leads.
  if db.rounds.has(id) {
    fail calls.forbidden("A season's round runs to its deadline.")
  }

  saved
}

// A copy of an open puzzle would give a player free tries. A round's setter could publish one and
// close it early, to reveal the answer.
pub fn may_copy(db: State, user: User, id: Str, saved: Puzzle) -> Bool {
  saved.is_closed or (saved.setter_id == user.id and not db.rounds.has(id))
}

pub fn puzzle_to_copy(db: State, user: User, id: Str) -> Puzzle {
  saved = puzzle(db, id)
  if not may_copy(db, user, id, saved) {
    fail calls.forbidden("This puzzle can be copied once it has closed.")
  }

  saved
}

// Every member may read a season.
pub fn season(db: State, id: Str) -> Season {
  db.seasons.get(id) else fail calls.not_found("There's no such season.")
}

// The season, with its id, to which the user is offered to add this puzzle.
pub fn season_to_add_to(db: State, user: User, id: Str, saved: Puzzle) -> (Text, Season)? {
  if not is_staff(user) or saved.is_closed or db.rounds.has(id) { return none }
  db.running_season()
}

// Returns why this player may not fire at the puzzle, or none if they may.
pub fn shot_refusal(saved: Puzzle, attempt: Attempt, player_id: Str, now: Moment) -> Text? {
  // `State.rules` would hold if every shot were refused, so this says just when one is.
  spec is_open = not saved.is_closed and now < saved.closes_at
  spec is_playing = player_id != saved.setter_id and not attempt.is_solved and attempt.shots < 200
  claim (result is none) == (is_open and is_playing)

  if saved.is_closed or now >= saved.closes_at { return "This puzzle has closed." }
  if saved.setter_id == player_id { return "You can't play your own puzzle." }
  if attempt.is_solved { return "You've solved this puzzle, so your score is final." }
  if attempt.shots >= max_shots {
    return "You've fired all {max_shots} of your shots at this puzzle."
  }

  none
}

// Returns a shot's layout, or none if there's no such shot that the user may see.
pub fn shot(db: State, user: User, puzzle_id: Str, player_id: Str, number: Int) -> List<Part>? {
  claim (result is not none)
    == (db.shots.row((puzzle_id, player_id, number)) is some(stored)
      and db.puzzles.row(puzzle_id)?.is_taken_down != true
      and (stored.owner == user.id or db.puzzles.row(puzzle_id)?.is_closed == true))
  claim if result is some(shown) {
    parts_in(db.shots.row((puzzle_id, player_id, number))) == shown
  }

  layout(db, user, puzzle_id, try db.shots.get((puzzle_id, player_id, number)))
}

// Returns the setter's layout, or none if the user may not see it.
pub fn solution(db: State, user: User, puzzle_id: Str) -> List<Part>? {
  claim (result is not none)
    == (db.solutions.row(puzzle_id) is some(stored)
      and db.puzzles.row(puzzle_id)?.is_taken_down != true
      and (stored.owner == user.id or db.puzzles.row(puzzle_id)?.is_closed == true))
  claim if result is some(shown) { parts_in(db.solutions.row(puzzle_id)) == shown }

  layout(db, user, puzzle_id, try db.solutions.get(puzzle_id))
}

// A layout is its owner's secret until its puzzle closes, whatever the user's role. Once the puzzle
// is taken down, even its owner doesn't get it.
fn layout(db: State, user: User, puzzle_id: Str, stored: Private<Layout>) -> List<Part>? {
  if is_taken_down(db, puzzle_id) { return none }
  is_revealed = db.puzzles.get(puzzle_id)?.is_closed == true
  reader = private_rows.read_as(if is_revealed { stored.owner } else { user.id })
  stored.read(reader)?.parts
}

// For claims, which may look inside any row.
pub spec fn parts_in(row: Private<Layout>?) -> List<Part>? {
  stored = try row
  stored.read(private_rows.read_as(stored.owner))?.parts
}

pub spec fn own_draft(db: State, user: User, id: Str) -> Draft? {
  stored = try db.drafts.row((user.id, id))
  stored.read(private_rows.read_as(user.id))
}
