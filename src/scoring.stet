// Works out a season's table from the rankings of its rounds, and from nothing else.
import ../share/points

// Everyone who fired at a closed round, by id, and their place if they solved it.
pub data Ranking { setter_id: Text, places: List<(Text, Int?)> }

// What one round gave one player. The numbers are points.
pub type Cell = set | no_shot | counted(Int) | dropped(Int)

pub data Tally { player_id: Text, total: Int, firsts: Int, cells: List<Cell> }
pub data Line { place: Int, tally: Tally }

// Returns a line for each player, in no order. The rounds are in theirs, and each player's `best`
// of them count.
pub fn lines(rounds: [Ranking], best: Int) -> List<Line> {
  places = rounds.map(round => Map.of(round.places, it => it))
  tallies = players_in(rounds).map(player_id => {
    showings = List.filled_by(rounds.size, i => showing(rounds[i].setter_id, places[i], player_id))
    tally_of(player_id, showings, best)
  })

  tallies.map(tally => Line {
    place: 1 + tallies.count(it => rank_key(it) < rank_key(tally)),
    tally,
  })
}

// Everyone in first place, unless nobody has a point.
pub fn is_champion(line: Line) -> Bool { line.place == 1 and line.tally.total > 0 }

fn players_in(rounds: [Ranking]) -> List<Text> {
  var seen = Set<Text>(), players = List<Text>()
  for (player_id, _) in rounds.flat_map(round => round.places) {
    if seen.add(player_id) { players.push(player_id) }
  }

  players
}

// A player's part in one round.
type Showing = set | no_shot | fired(place: Int?)

fn showing(setter_id: Str, places: Map<Text, Int?>, player_id: Str) -> Showing {
  if places.get(player_id) is some(place) { return :fired(place) }
  if player_id == setter_id { :set } else { :no_shot }
}

fn tally_of(player_id: Str, showings: [Showing], best: Int) -> Tally {
  cells: List<Cell> = List.filled_by(showings.size, i => match showings[i] {
    :set => :set
    :no_shot => :no_shot
    :fired(place) if rounds_ahead(showings, i) < best => :counted(points.for_place(place))
    :fired(place) => :dropped(points.for_place(place))
  })

  Tally {
    player_id,
    total: cells.sum(cell => if cell is :counted(earned) { earned } else { 0 }),
    firsts: showings.count(it => it == :fired(1)),
    cells,
  }
}

// How many of a player's scores count before this one. Of two that are equal, the earlier does.
fn rounds_ahead(showings: [Showing], round: Int) -> Int {
  own = score(showings[round])
  showings[..round].count(it => score(it) >= own) + showings[round..].count(it => score(it) > own)
}

// A round with no shot is behind any score, even a 0.
fn score(showing: Showing) -> Int {
  if showing is :fired(place) { points.for_place(place) } else { -1 }
}

fn rank_key(tally: Tally) -> (Int, Int) { (-tally.total, -tally.firsts) }
