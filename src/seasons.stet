// Running a season, which is for staff. standings.stet has what everyone may read of one.
import calls { Edit }
import server/backend { Staff, Tx }
import ../share/direction
import ./access
import ./state { Round, Season, State }

pub type Title = state.Title
pub type BestCount = state.BestCount

const max_rounds = 30

// Returns the season's id.
export mutation start(
  _staff: Staff,
  edit db: State,
  edit tx: Tx,
  title: Title,
  best: BestCount,
) -> Text {
  // `State.rules` would hold if everything here were refused, so each claim says just when it is.
  claim succeeds == every id: Text { (old db).seasons.row(id)?.is_running() != true }
  claim if succeeds {
    db.seasons.row(result) == Season { title, best, finished_at: none }
  }

  if db.running_season() is some((_, running)) {
    fail calls.invalid("“{direction.isolated(running.title)}” is still running. Finish it first.")
  }

  id = tx.new_id()
  db.seasons.insert(id, Season { title, best })
  id
}

export mutation retitle(_staff: Staff, edit db: State, id: Text, change: Edit<Title>) -> Title {
  season = access.season(db, id)

  // Stet's form quotes a new title to anyone else who is editing, and doesn't isolate it.
  title = Title.of(direction.without_controls(change.over(season.title)))
    else fail calls.invalid("Enter a title of up to 60 characters.")

  db.seasons.put(id, Season { ..season, title })
  title
}

export mutation finish(_staff: Staff, edit db: State, edit tx: Tx, id: Text) {
  claim succeeds
    == ((old db).seasons.row(id) is some(was)
      and not (was.is_running() and (old db).has_open_round(id)))
  claim if succeeds { db.seasons.row(id)?.is_running() == false }

  season = access.season(db, id)
  if not season.is_running() { return }  // Two of the staff may both ask.
  if db.has_open_round(id) {
    fail calls.invalid("A season can't finish while a round is open.")
  }

  db.seasons.put(id, Season { ..season, finished_at: tx.now })
}

// The caller names the season, since another may have started while they were being asked.
export mutation add_round(_staff: Staff, edit db: State, edit tx: Tx, season_id: Text, id: Text) {
  claim succeeds == may_add(old db, old tx.now, season_id, id)
  claim if succeeds { db.rounds.row(id)?.season_id == season_id }
  claim if (old db).rounds.row(id) is not none { identical(db, old db) }

  puzzle = access.puzzle(db, id)
  if not access.season(db, season_id).is_running() {
    fail calls.invalid("That season has finished.")
  }

  if db.rounds.get(id) is some(round) {
    if round.season_id == season_id { return }
    fail calls.invalid("This puzzle was a round of another season.")
  }

  if puzzle.is_closed or tx.now >= puzzle.closes_at {
    fail calls.invalid("This puzzle has closed.")
  }

  number = db.round_count(season_id) + 1
  if number > max_rounds {
    fail calls.invalid("A season has up to {max_rounds} rounds.")
  }

  db.rounds.insert(id, Round { season_id, number })
}

spec fn may_add(db: State, now: Moment, season_id: Str, id: Str) -> Bool {
  puzzle = db.puzzles.row(id) else return false
  if puzzle.is_taken_down or db.seasons.row(season_id)?.is_running() != true { return false }
  if db.rounds.row(id) is some(round) { return round.season_id == season_id }
  not puzzle.is_closed and now < puzzle.closes_at and db.round_count(season_id) < 30
}
