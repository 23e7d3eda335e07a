// What's revealed when a puzzle closes: the ranking, each player's last layout, and the setter's.
part proofs/results

import server/backend { User }
import ../share/parts { Part }
import ./access
import ./account
import ./ranking { Score }
import ./state { State }

// `place` is none for a player who didn't solve the puzzle.
pub data Entry { place: Int?, player: Text, is_mine: Bool, shots: Int, layout: List<Part> }

// Until the puzzle closes there are no entries, and only its setter gets the solution.
pub data Results { solution: List<Part>?, entries: List<Entry> }

export query of(user: User, db: State, id: Text) -> Results {
  spec is_closed = db.puzzles.row(id)?.is_closed == true
  claim succeeds == (db.puzzles.row(id)?.is_taken_down == false)
  claim if succeeds and not is_closed { result.entries.is_empty() }
  claim if succeeds and is_closed { lists_everyone(db, user, id, result.entries) }
  claim if succeeds { is_in_order(result.entries) }
  claim if succeeds and is_closed { result.solution == access.parts_in(db.solutions.row(id)) }

  Results {
    solution: access.solution(db, user, id),
    entries: if access.puzzle(db, id).is_closed { entries(db, user, id) } else { [] },
  }
}

// The solvers in order, and then everyone else who fired.
fn entries(db: State, user: User, id: Str) -> List<Entry> {
  claim lists_everyone(db, user, id, result)
  claim is_in_order(result)

  // This settles the order of ties too, so that it can't depend on anything private.
  claim result.map(exact) == listing(db, user, id)

  scores = scores_of(db, user, id)
  others = players_of(db, id).filter(player_id => not db.attempt(id, player_id).is_solved)
  placings = ranking.rank(scores)
  ranked = placings.map(it => Entry { ..entry(db, user, id, it.score.player_id), place: it.place })
  unranked = others.map(player_id => entry(db, user, id, player_id))
  proof solvers_are_listed(db, user, id, scores, placings, ranked)
  proof everyone_is_listed(db, user, id, ranked, unranked)
  ranked + unranked
}

// The same ranking for a season to score: the id of everyone who fired, and their place.
pub fn places(db: State, user: User, id: Str) -> List<(Text, Int?)> {
  claim result == true_places(db, user, id)

  scores = scores_of(db, user, id)
  players_of(db, id).map(player_id => (player_id, place_of(db, user, id, scores, player_id)))
}

fn place_of(db: State, user: User, id: Str, scores: [Score], player_id: Str) -> Int? {
  proved require scores == true_scores(db, id), players_of(db, id).has(player_id)
  claim result == true_entry(db, user, id, player_id).place

  if not db.attempt(id, player_id).is_solved { return none }
  score = score_of(db, user, id, player_id)
  proof place_is_true(db, user, id, scores, score)
  ranking.place_among(scores, score)
}

fn scores_of(db: State, user: User, id: Str) -> List<Score> {
  claim result == true_scores(db, id)

  solvers = players_of(db, id).filter(player_id => db.attempt(id, player_id).is_solved)
  solvers.map(player_id => score_of(db, user, id, player_id))
}

fn score_of(db: State, user: User, id: Str, player_id: Str) -> Score {
  last = entry(db, user, id, player_id)
  Score { player_id, shots: last.shots, parts: last.layout.size }
}

fn players_of(db: State, id: Str) -> List<Text> {
  claim result.all_distinct(player_id => player_id)
  claim every player_id: Text {
    result.has(player_id) == (db.attempts.row((id, player_id)) is not none)
  }

  db.attempts.all().under(id).keys().map(((_, player_id)) => player_id)
}

fn entry(db: State, user: User, id: Str, player_id: Str) -> Entry {
  claim exact(result) == ExactEntry { ..true_entry(db, user, id, player_id), place: none }

  shots = db.attempt(id, player_id).shots
  Entry {
    place: none,
    player: account.name_of(db, player_id),
    is_mine: player_id == user.id,
    shots,
    layout: access.shot(db, user, id, player_id, shots)
      else panic("a closed puzzle's shots are public"),
  }
}

// ## What the claims mean

// An Entry, whose numbers have no limit.
spec data ExactEntry { place: Int?, player: Text, is_mine: Bool, shots: Int, layout: List<Part> }

// Everyone who fired is listed once, with their true entry, and nobody else is.
spec fn lists_everyone(db: State, user: User, id: Str, listed: [Entry]) -> Bool {
  is_permutation(listed.map(exact), players_of(db, id).map(it => true_entry(db, user, id, it)))
}

// Everyone who fired, once, with the place that their entry has.
pub spec fn true_places(db: State, user: User, id: Str) -> [(Text, Int?)] {
  players_of(db, id).map(it => (it, true_entry(db, user, id, it).place))
}

spec fn exact(entry: Entry) -> ExactEntry {
  Entry { place, player, is_mine, shots, layout } = entry
  ExactEntry { place, player, is_mine, shots, layout }
}

spec fn true_entry(db: State, user: User, id: Str, player_id: Str) -> ExactEntry {
  ahead = players_of(db, id).count(other => beats(db, id, other, player_id))
  ExactEntry {
    place: if has_solved(db, id, player_id) { 1 + ahead } else { none },
    player: db.names.row(player_id) else "",
    is_mine: player_id == user.id,
    shots: shots_fired(db, id, player_id),
    layout: last_layout(db, id, player_id),
  }
}

spec fn beats(db: State, id: Str, a: Str, b: Str) -> Bool {
  (shots_a, shots_b) = (shots_fired(db, id, a), shots_fired(db, id, b))
  has_fewer_parts = last_layout(db, id, a).size < last_layout(db, id, b).size
  has_solved(db, id, a) and (shots_a < shots_b or (shots_a == shots_b and has_fewer_parts))
}

spec fn has_solved(db: State, id: Str, player_id: Str) -> Bool {
  db.attempts.row((id, player_id))?.is_solved == true
}

spec fn shots_fired(db: State, id: Str, player_id: Str) -> Int {
  db.attempts.row((id, player_id))?.shots else 0
}

spec fn last_layout(db: State, id: Str, player_id: Str) -> List<Part> {
  access.parts_in(db.shots.row((id, player_id, shots_fired(db, id, player_id)))) else []
}

// The best place is listed first, and those with no place come last.
spec fn is_in_order(listed: [Entry]) -> Bool {
  every i in 0..listed.size {
    every j in 0..i {
      if listed[i].place is some(later) { listed[j].place is some(earlier) and earlier <= later }
    }
  }
}
