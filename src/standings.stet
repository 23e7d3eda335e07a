// What everyone who is signed in may read of the seasons.
import server/backend { User }
import ./access
import ./account
import ./puzzles { Standing }
import ./results
import ./scoring { Cell, Line, Ranking }
import ./state { Puzzle, Season, State }

// `id` is the puzzle's.
pub data ListedRound {
  key id: Text,
  number: Int,
  title: Text,
  closes_at: Moment,
  is_closed: Bool,
  standing: Standing,
}

// One player's row of the table, with a cell for each of the listed rounds that has closed.
pub data Row {
  place: Int,
  player: Text,
  is_mine: Bool,
  is_champion: Bool,
  total: Int,
  firsts: Int,
  cells: List<Cell>,
}

pub data Standings {
  id: Text,
  title: state.Title,
  best: Int,
  finished_at: Moment?,
  rounds: List<ListedRound>,
  rows: List<Row>,
}

pub data PastSeason { key id: Text, title: Text, finished_at: Moment }

// `next` is the cursor for the following page, if there is one.
pub data PastPage { seasons: List<PastSeason>, next: Text? }

const page_size = 12

export query one(user: User, db: State, id: Text) -> Standings {
  standings(db, user, id, access.season(db, id))
}

// The running season, or else the latest.
export query current(user: User, db: State) -> Standings? {
  (id, season) = db.running_season() else try db.seasons.all().reversed().limit(1).to_list().first()
  standings(db, user, id, season)
}

// The newest comes first.
export query finished(_user: User, db: State, cursor: Text?) -> PastPage {
  newest_first = db.seasons.all().reversed()
  page = newest_first.page(cursor else "", page_size, (id, season) => {
    PastSeason { id, title: season.title, finished_at: try season.finished_at }
  })

  PastPage { seasons: page.items, next: page.next }
}

fn standings(db: State, user: User, id: Str, season: Season) -> Standings {
  rounds = rounds_of(db, id)
  rankings = rounds
    .filter(it => it.puzzle.is_closed)
    .map(it => Ranking { setter_id: it.puzzle.setter_id, places: results.places(db, user, it.id) })
  rows = scoring.lines(rankings, season.best).map(line => row_of(db, user, season, line))
  Standings {
    id,
    title: season.title,
    best: season.best,
    finished_at: season.finished_at,
    rounds: rounds.map(it => listed(db, user, it)),
    rows: rows.sorted_by(row => (row.place, row.player.lower_ascii())),
  }
}

data RoundPuzzle { id: Text, number: Int, puzzle: Puzzle }

// The season's rounds in order, without those that have been taken down.
fn rounds_of(db: State, season_id: Str) -> List<RoundPuzzle> {
  saved = db.rounds.all_with_key(it => it.season, season_id).to_list()
  still_up = saved.filter_map(((id, round)) => {
    RoundPuzzle { id, number: round.number, puzzle: try access.puzzle_if_up(db, id) }
  })

  still_up.sorted_by(it => it.number)
}

fn listed(db: State, user: User, round: RoundPuzzle) -> ListedRound {
  RoundPuzzle { id, number, puzzle } = round
  ListedRound {
    id,
    number,
    title: puzzle.title,
    closes_at: puzzle.closes_at,
    is_closed: puzzle.is_closed,
    standing: puzzles.standing(db, user, id, puzzle),
  }
}

fn row_of(db: State, user: User, season: Season, line: Line) -> Row {
  Row {
    place: line.place,
    player: account.name_of(db, line.tally.player_id),
    is_mine: line.tally.player_id == user.id,
    is_champion: not season.is_running() and scoring.is_champion(line),
    total: line.tally.total,
    firsts: line.tally.firsts,
    cells: line.tally.cells,
  }
}
