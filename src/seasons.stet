// Running a season, which is for staff. standings.stet has what everyone may read of one.
import calls { Edit }
import server/backend { Staff, Tx }
import ./access
import ./state { Season, State }

pub type Title = state.Title
pub type BestCount = state.BestCount

// Returns the season's id.
export mutation start(
  _staff: Staff,
  edit db: State,
  edit tx: Tx,
  title: Title,
  best: BestCount,
) -> Text {
  if db.running_season() is some((_, running)) {
    fail calls.invalid("“{running.title}” is still running. Finish it first.")
  }

  id = tx.new_id()
  db.seasons.insert(id, Season { title, best })
  id
}

export mutation retitle(_staff: Staff, edit db: State, id: Text, change: Edit<Title>) -> Title {
  season = access.season(db, id)
  title = change.over(season.title)
  db.seasons.put(id, Season { ..season, title })
  title
}

export mutation finish(_staff: Staff, edit db: State, edit tx: Tx, id: Text) {
  season = access.season(db, id)
  if not season.is_running() { return }  // Two of the staff may both ask.
  db.seasons.put(id, Season { ..season, finished_at: tx.now })
}
