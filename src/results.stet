// What's revealed when a puzzle closes: the ranking, each player's last layout, and the setter's.
import server/backend { User }
import ../share/parts { Part }
import ./access
import ./account
import ./ranking { Score }
import ./state { State }

// `place` is none for a player who didn't solve the puzzle.
pub data Entry { place: Int?, player: Text, is_mine: Bool, shots: Int, layout: List<Part> }

// Until the puzzle closes there are no entries, and only its setter gets the solution.
pub data Results { solution: List<Part>?, entries: List<Entry> }

export query of(user: User, db: State, id: Text) -> Results {
  Results {
    solution: access.solution(db, user, id),
    entries: if access.puzzle(db, id).is_closed { entries(db, user, id) } else { [] },
  }
}

// The solvers in order, and then everyone else who fired.
fn entries(db: State, user: User, id: Str) -> List<Entry> {
  players = db.attempts.all().under(id).keys().map(((_, player_id)) => player_id)
  solvers = players.filter(player_id => db.attempt(id, player_id).is_solved)
  others = players.filter(player_id => not db.attempt(id, player_id).is_solved)
  scores = solvers.map(player_id => {
    last = entry(db, user, id, player_id)
    Score { player_id, shots: last.shots, parts: last.layout.size }
  })

  ranking.rank(scores)
      .map(it => Entry { ..entry(db, user, id, it.score.player_id), place: it.place })
    + others.map(player_id => entry(db, user, id, player_id))
}

fn entry(db: State, user: User, id: Str, player_id: Str) -> Entry {
  shots = db.attempt(id, player_id).shots
  Entry {
    place: none,
    player: account.name_of(db, player_id),
    is_mine: player_id == user.id,
    shots,
    layout: access.shot(db, user, id, player_id, shots)
      else panic("a closed puzzle's shots are public"),
  }
}
