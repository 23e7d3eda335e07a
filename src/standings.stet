// What everyone who is signed in may read of the seasons.
import server/backend { User }
import ./access
import ./state { Season, State }

pub data Standings { id: Text, title: state.Title, best: Int, finished_at: Moment? }

pub data PastSeason { key id: Text, title: Text, finished_at: Moment }

// `next` is the cursor for the following page, if there is one.
pub data PastPage { seasons: List<PastSeason>, next: Text? }

const page_size = 12

export query one(_user: User, db: State, id: Text) -> Standings {
  standings(id, access.season(db, id))
}

// The running season, or else the latest.
export query current(_user: User, db: State) -> Standings? {
  (id, season) = db.running_season() else try db.seasons.all().reversed().limit(1).to_list().first()
  standings(id, season)
}

// The newest comes first.
export query finished(_user: User, db: State, cursor: Text?) -> PastPage {
  newest_first = db.seasons.all().reversed()
  page = newest_first.page(cursor else "", page_size, (id, season) => {
    PastSeason { id, title: season.title, finished_at: try season.finished_at }
  })

  PastPage { seasons: page.items, next: page.next }
}

fn standings(id: Str, season: Season) -> Standings {
  Standings { id, title: season.title, best: season.best, finished_at: season.finished_at }
}
