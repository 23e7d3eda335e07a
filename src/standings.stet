// What everyone who is signed in may read of the seasons.
part proofs/standings

import server/backend { User }
import ./access
import ./account
import ./puzzles { PuzzleStanding }
import ./results
import ./scoring { PlacedTally, Ranking, RoundScore, Tally }
import ./state { Puzzle, Round, Season, State }

// `id` is the puzzle's.
pub data ListedRound {
  key id: Text,
  number: Int,
  title: Text,
  closes_at: Moment,
  is_closed: Bool,
  standing: PuzzleStanding,
}

// One player's row of the table, whose cells are their scores in the listed rounds that have
// closed.
pub data Row {
  place: Int,
  player: Text,
  is_mine: Bool,
  is_champion: Bool,
  total: Int,
  firsts: Int,
  cells: List<RoundScore>,
}

// A whole season, as one reader sees it.
pub data SeasonStandings {
  id: Text,
  title: state.Title,
  best: Int,
  finished_at: Moment?,
  rounds: List<ListedRound>,
  rows: List<Row>,
}

pub data PastSeason { key id: Text, title: Text, finished_at: Moment }

// `next` is the cursor for the following page, if there is one.
pub data PastPage { seasons: List<PastSeason>, next: Text? }

const page_size = 12

export query one(user: User, db: State, id: Text) -> SeasonStandings {
  claim succeeds == (db.seasons.row(id) is not none)
  claim if succeeds and db.seasons.row(id) is some(season) {
    is_true_table(db, user, id, season, result.rows)
  }

  standings(db, user, id, access.season(db, id))
}

export query current(user: User, db: State) -> SeasonStandings? {
  claim if succeeds and result is some(it) {
    db.seasons.row(it.id) is some(season) and is_true_table(db, user, it.id, season, it.rows)
  }

  (id, season) = try current_season(db)
  standings(db, user, id, season)
}

// The running season, or else the latest.
pub fn current_season(db: State) -> (Text, Season)? {
  claim if result is some((id, season)) { db.seasons.row(id) == season }

  if db.running_season() is some(running) { return running }
  db.seasons.all().reversed().limit(1).to_list().first()
}

// The newest comes first.
export query finished(_user: User, db: State, cursor: Text?) -> PastPage {
  newest_first = db.seasons.all().reversed()
  page = newest_first.page(cursor else "", page_size, (id, season) => {
    PastSeason { id, title: season.title, finished_at: try season.finished_at }
  })

  PastPage { seasons: page.items, next: page.next }
}

fn standings(db: State, user: User, id: Str, season: Season) -> SeasonStandings {
  claim (result.id, result.title, result.best) == (Text(id), season.title, season.best)
  claim result.finished_at == season.finished_at
  claim result.rounds == rounds_of(db, id).map(it => listed(db, user, it))
  claim result.rounds.map(it => (it.id, it.number, it.is_closed))
    == rounds_of(db, id).map(it => (it.id, it.number, it.puzzle.is_closed))
  claim is_true_table(db, user, id, season, result.rows)

  // Nobody is sent the title of a round that's been taken down.
  claim every it in result.rounds { db.puzzles.row(it.id)?.is_taken_down == false }

  tallies = scoring.placed_tallies(rankings_of(db, user, id), season.best)
  SeasonStandings {
    id,
    title: season.title,
    best: season.best,
    finished_at: season.finished_at,
    rounds: rounds_of(db, id).map(it => listed(db, user, it)),
    rows: in_order(tallies.map(placed => row_of(db, user, season, placed))),
  }
}

fn in_order(rows: [Row]) -> List<Row> {
  claim is_permutation(result, rows)
  claim every i in 1..result.size { result[i - 1].place <= result[i].place }

  rows.sorted_by(row => (row.place, row.player.lower_ascii()))
}

// The rankings of the season's closed rounds, which are all that its table is made from.
fn rankings_of(db: State, user: User, season_id: Str) -> List<Ranking> {
  claim result == true_rankings(db, user, season_id)
  claim every it in result { it.places.all_distinct(place => place.0) }

  rounds_of(db, season_id)
    .filter(it => it.puzzle.is_closed)
    .map(it => Ranking { setter_id: it.puzzle.setter_id, places: results.places(db, user, it.id) })
}

data RoundPuzzle { id: Text, number: Int, puzzle: Puzzle }

// The season's rounds in order, without those that have been taken down.
fn rounds_of(db: State, season_id: Str) -> List<RoundPuzzle> {
  claim every it in result {
    db.rounds.row(it.id) == Round { season_id, number: it.number }
      and db.puzzles.row(it.id) == it.puzzle
      and not it.puzzle.is_taken_down
  }

  claim every id: Text {
    if db.rounds.row(id)?.season_id == season_id and db.puzzles.row(id)?.is_taken_down == false {
      result.any(it => it.id == id)
    }
  }

  claim result.all_distinct(it => it.id)
  claim every i in 1..result.size { result[i - 1].number <= result[i].number }

  saved = db.rounds.all_with_key(it => it.season, season_id).to_list()
  still_up = saved.filter_map(((id, round)) => {
    RoundPuzzle { id, number: round.number, puzzle: try access.puzzle_if_up(db, id) }
  })

  still_up.sorted_by(it => it.number)
}

fn listed(db: State, user: User, round: RoundPuzzle) -> ListedRound {
  RoundPuzzle { id, number, puzzle } = round
  ListedRound {
    id,
    number,
    title: puzzle.title,
    closes_at: puzzle.closes_at,
    is_closed: puzzle.is_closed,
    standing: puzzles.standing(db, user, id, puzzle),
  }
}

fn row_of(db: State, user: User, season: Season, placed: PlacedTally) -> Row {
  Row {
    place: placed.place,
    player: account.name_of(db, placed.tally.player_id),
    is_mine: placed.tally.player_id == user.id,
    is_champion: not season.is_running() and scoring.is_champion(placed),
    total: placed.tally.total,
    firsts: placed.tally.firsts,
    cells: placed.tally.scores,
  }
}

// ## What the claims mean

// There's a row for each of `scoring.placed_tallies`, whose claims say what's in those, and the
// best is first.
spec fn is_true_table(db: State, user: User, id: Str, season: Season, rows: [Row]) -> Bool {
  tallies = scoring.placed_tallies(true_rankings(db, user, id), season.best)
  is_permutation(rows, tallies.map(placed => true_row(db, user, season, placed)))
    and every i in 1..rows.size { rows[i - 1].place <= rows[i].place }
}

spec fn true_rankings(db: State, user: User, season_id: Str) -> [Ranking] {
  rounds_of(db, season_id).filter(it => it.puzzle.is_closed).map(it => Ranking {
    setter_id: it.puzzle.setter_id,
    places: results.true_places(db, user, it.id),
  })
}

spec fn true_row(db: State, user: User, season: Season, placed: PlacedTally) -> Row {
  Tally { player_id, total, firsts, scores } = placed.tally
  Row {
    place: placed.place,
    player: db.names.row(player_id) else "",
    is_mine: player_id == user.id,
    is_champion: season.finished_at is not none and placed.place == 1 and total >= 1,
    total,
    firsts,
    cells: scores,
  }
}
