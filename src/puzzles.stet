// Publishing a bench, and what everyone may know of one that's published.
import calls { Seen }
import server/backend { Tx, User }
import server/private_rows { Private }
import ../share/bench { Bench }
import ../share/outcome
import ../share/term { Term }
import ./access
import ./account
import ./drafts { Design }
import ./state { Layout, Puzzle, State }

// Where one person stands with one puzzle. The numbers are their shots.
pub type PuzzleStanding = setter | untried | trying(Int) | out_of_shots(Int) | solved(Int)

pub data SeasonName { id: Text, title: Text }
pub data RoundName { season: SeasonName, number: Int }

pub data Posting {
  key id: Text,
  title: Text,
  note: Text,
  setter: Text,
  bench: Bench,
  closes_at: Moment,
  is_closed: Bool,
  players: Int,
  solvers: Int,
  standing: PuzzleStanding,
  round: RoundName?,
  may_copy: Bool,
  may_add_to: SeasonName?,
  may_take_down: Bool,
}

// `next` is the cursor for the following page, if there is one.
pub data PostingPage { postings: List<Posting>, next: Text? }

const page_size = 12
const max_recent_puzzles = 100

fn posting(db: State, user: User, id: Str, puzzle: Puzzle) -> Posting {
  // While a puzzle is open, the page offers a shot to just those who may fire one.
  claim every now: Moment {
    if not puzzle.is_closed and now < puzzle.closes_at {
      (result.standing is :untried | :trying(_))
        == (access.shot_refusal(puzzle, db.attempt(id, user.id), user.id, now) is none)
    }
  }

  Posting {
    id,
    title: puzzle.title,
    note: puzzle.note,
    setter: account.name_of(db, puzzle.setter_id),
    bench: puzzle.bench,
    closes_at: puzzle.closes_at,
    is_closed: puzzle.is_closed,
    players: db.attempts.count_under(id),
    solvers: db.attempts.count_by(it => it.solved, id),
    standing: standing(db, user, id, puzzle),
    round: round_name(db, id),
    may_copy: access.may_copy(db, user, id, puzzle),
    may_add_to: access.season_to_add_to(db, user, id, puzzle)
      .map(((season_id, season)) => SeasonName { id: season_id, title: season.title }),
    may_take_down: access.may_take_down(user),
  }
}

fn round_name(db: State, id: Str) -> RoundName? {
  round = try db.rounds.get(id)
  season = db.seasons.get(round.season_id) else panic("a season is never removed")
  RoundName {
    season: SeasonName { id: round.season_id, title: season.title },
    number: round.number,
  }
}

pub fn standing(db: State, user: User, id: Str, puzzle: Puzzle) -> PuzzleStanding {
  if puzzle.setter_id == user.id { return :setter }
  attempt = db.attempt(id, user.id)
  if attempt.is_solved { return :solved(attempt.shots) }
  if attempt.shots >= access.max_shots { return :out_of_shots(attempt.shots) }
  if attempt.shots > 0 { :trying(attempt.shots) } else { :untried }
}

// Those that close soonest come first.
export query open(user: User, db: State, cursor: Text?) -> PostingPage {
  // However many puzzles other people publish, a list of them stays short.
  claim if succeeds { result.postings.size <= 12 }
  claim if succeeds { are_all_up(db, result.postings) }

  by_deadline = db.puzzles.all_by(it => it.open)
  page =
    by_deadline.page(cursor else "", page_size, (id, puzzle) => if_listed(db, user, id, puzzle))
  PostingPage { postings: page.items, next: page.next }
}

// The last to close comes first.
export query closed(user: User, db: State, cursor: Text?) -> PostingPage {
  claim if succeeds { result.postings.size <= 12 }
  claim if succeeds { are_all_up(db, result.postings) }

  newest_first = db.puzzles.all_by(it => it.closed).reversed()
  page =
    newest_first.page(cursor else "", page_size, (id, puzzle) => if_listed(db, user, id, puzzle))
  PostingPage { postings: page.items, next: page.next }
}

// The lists' indexes leave out a puzzle that's down, but a proof can't follow one into a page.
fn if_listed(db: State, user: User, id: Str, puzzle: Puzzle) -> Posting? {
  claim if result is some(it) { db.puzzles.row(it.id)?.is_taken_down != true }

  if access.is_taken_down(db, id) { none } else { posting(db, user, id, puzzle) }
}

spec fn are_all_up(db: State, postings: [Posting]) -> Bool {
  every it in postings { db.puzzles.row(it.id)?.is_taken_down != true }
}

export query one(user: User, db: State, id: Text) -> Posting {
  claim succeeds == (db.puzzles.row(id)?.is_taken_down == false)

  posting(db, user, id, access.puzzle(db, id))
}

// Turns a draft into a puzzle, and returns the puzzle's id.
export mutation publish(
  user: User,
  edit db: State,
  edit tx: Tx,
  draft_id: Text,
  seen: Seen<Design>,
  open_for: Term,
) -> Text {
  // `State.rules` would hold if every bench were refused, or if it got another term.
  spec shown = seen.value
  claim succeeds
    == (access.own_draft(old db, user, draft_id) is some(saved)
      and Design.of(saved) == shown
      and outcome.solves(shown.setup.bench, shown.setup.layout)
      and (old db).recent_puzzles(old tx.user_id, old tx.now) < 100)
  claim if succeeds {
    db.puzzles.row(result) is some(puzzle)
      and (puzzle.title, puzzle.note) == (shown.title, shown.note)
      and puzzle.bench == shown.setup.bench
      and not puzzle.is_taken_down
      and puzzle.closes_at == tx.now + promised_length(open_for)
      and access.parts_in(db.solutions.row(result)) == shown.setup.layout
  }

  // Publishing a copy can't touch its original, or anyone's shots.
  claim identical(db, State {
    ..old db,
    drafts: db.drafts,
    puzzles: db.puzzles,
    solutions: db.solutions,
  })

  claim every other: Text {
    if (old db).puzzles.row(other) is not none {
      identical(db.puzzles.row(other), (old db).puzzles.row(other))
        and identical(db.solutions.row(other), (old db).solutions.row(other))
    }
  }

  // The stamp is ignored, since it's there to stop one save from undoing another. If the draft has
  // the design that the setter saw, publishing it loses nothing, whichever tab saved it last.
  draft = access.draft(db, user, draft_id)
  drafts.check_unchanged(seen, Design.of(draft))
  if not outcome.solves(draft.setup.bench, draft.setup.layout) {
    fail calls.invalid("Your own layout has to solve the bench before you can publish it.")
  }

  if db.recent_puzzles(tx.user_id, tx.now) >= max_recent_puzzles {
    fail calls.invalid(
      "You have {max_recent_puzzles} puzzles that are open or closed in the last day. Publish this one later."
    )
  }

  id = tx.new_id()
  db.puzzles.insert(id, Puzzle {
    setter_id: tx.user_id,
    title: draft.title,
    note: draft.note,
    bench: draft.setup.bench,
    closes_at: tx.now + open_for.length,
  })

  db.solutions.insert(id, Private(tx.user_id, Layout { parts: draft.setup.layout }))
  db.drafts.remove((tx.user_id, draft_id))
  id
}

spec fn promised_length(term: Term) -> Duration {
  match term {
    :hour => 1h
    :day => 24h
    :three_days => 24h * 3
    :week => 24h * 7
    :month => 24h * 30
  }
}
