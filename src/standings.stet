// What everyone who is signed in may read of the seasons.
import server/backend { User }
import ./access
import ./puzzles { Standing }
import ./state { Puzzle, Season, State }

// `id` is the puzzle's.
pub data ListedRound {
  key id: Text,
  number: Int,
  title: Text,
  closes_at: Moment,
  is_closed: Bool,
  standing: Standing,
}

pub data Standings {
  id: Text,
  title: state.Title,
  best: Int,
  finished_at: Moment?,
  rounds: List<ListedRound>,
}

pub data PastSeason { key id: Text, title: Text, finished_at: Moment }

// `next` is the cursor for the following page, if there is one.
pub data PastPage { seasons: List<PastSeason>, next: Text? }

const page_size = 12

export query one(user: User, db: State, id: Text) -> Standings {
  standings(db, user, id, access.season(db, id))
}

// The running season, or else the latest.
export query current(user: User, db: State) -> Standings? {
  (id, season) = db.running_season() else try db.seasons.all().reversed().limit(1).to_list().first()
  standings(db, user, id, season)
}

// The newest comes first.
export query finished(_user: User, db: State, cursor: Text?) -> PastPage {
  newest_first = db.seasons.all().reversed()
  page = newest_first.page(cursor else "", page_size, (id, season) => {
    PastSeason { id, title: season.title, finished_at: try season.finished_at }
  })

  PastPage { seasons: page.items, next: page.next }
}

fn standings(db: State, user: User, id: Str, season: Season) -> Standings {
  Standings {
    id,
    title: season.title,
    best: season.best,
    finished_at: season.finished_at,
    rounds: rounds_of(db, id).map(it => listed(db, user, it)),
  }
}

data RoundPuzzle { id: Text, number: Int, puzzle: Puzzle }

// The season's rounds in order, without those that have been taken down.
fn rounds_of(db: State, season_id: Str) -> List<RoundPuzzle> {
  saved = db.rounds.all_with_key(it => it.season, season_id).to_list()
  still_up = saved.filter_map(((id, round)) => {
    RoundPuzzle { id, number: round.number, puzzle: try access.puzzle_if_up(db, id) }
  })

  still_up.sorted_by(it => it.number)
}

fn listed(db: State, user: User, round: RoundPuzzle) -> ListedRound {
  RoundPuzzle { id, number, puzzle } = round
  ListedRound {
    id,
    number,
    title: puzzle.title,
    closes_at: puzzle.closes_at,
    is_closed: puzzle.is_closed,
    standing: puzzles.standing(db, user, id, puzzle),
  }
}
