// Works out a season's table from the rankings of its rounds, and from nothing else.
part proofs/scoring

import ../share/points

// Everyone who fired at a closed round, by id, and their place if they solved it.
pub data Ranking { setter_id: Text, places: List<(Text, Int?)> }

// What one round gave one player. The numbers are points.
pub type RoundScore = set | no_shot | counted(Int) | dropped(Int)

pub data Tally { player_id: Text, total: Int, firsts: Int, scores: List<RoundScore> }
pub data PlacedTally { place: Int, tally: Tally }

// Returns each player's tally and place, in no order. The rounds are in theirs, and each player's
// `best` of them count.
pub fn placed_tallies(rounds: [Ranking], best: Int) -> List<PlacedTally> {
  proved require best >= 1
  proved require every round in rounds { round.places.all_distinct(it => it.0) }

  // Everyone who fired has one tally, and nobody else has any.
  claim result.all_distinct(placed => placed.tally.player_id)
  claim every player_id: Text {
    result.any(placed => placed.tally.player_id == player_id)
      == rounds.any(round => has_fired(round, player_id))
  }

  claim every placed in result { follows_from(placed.tally, rounds) }
  claim every placed in result { adds_up_the_best(placed.tally, best) }
  claim every placed in result {
    placed.place == 1 + result.count(other => beats(other.tally, placed.tally))
  }

  claim every placed in result { is_fair_total(placed.tally, best) }

  by_player = rounds.map(round => Map.of(round.places, it => it))
  prove every i, round in rounds { is_map_of(by_player[i], round) }
  unplaced = players_in(rounds).map(player_id => tally_of(rounds, by_player, best, player_id))
  unplaced.map(tally => PlacedTally {
    place: 1 + unplaced.count(it => rank_key(it) < rank_key(tally)),
    tally,
  })
}

// Everyone in first place, unless nobody has a point.
pub fn is_champion(placed: PlacedTally) -> Bool { placed.place == 1 and placed.tally.total > 0 }

fn rank_key(tally: Tally) -> (Int, Int) { (-tally.total, -tally.firsts) }

fn players_in(rounds: [Ranking]) -> List<Text> {
  claim result.all_distinct(it => it)
  claim every player_id: Text {
    result.has(player_id) == rounds.any(round => has_fired(round, player_id))
  }

  Map.of(rounds.flat_map(round => round.places), it => it).keys()
}

// `by_player` has each round's places again, so that they needn't be searched.
fn tally_of(rounds: [Ranking], by_player: [Map<Text, Int?>], best: Int, player_id: Str) -> Tally {
  proved require best >= 1 and by_player.size == rounds.size
  proved require every i, round in rounds { is_map_of(by_player[i], round) }
  claim result.player_id == player_id
  claim follows_from(result, rounds)
  claim adds_up_the_best(result, best)
  claim is_fair_total(result, best)

  all = List.filled_by(rounds.size, i => score_of(rounds[i], by_player[i], player_id))
  scores = keep_best(all, best)
  proof total_is_bounded(scores, scores.size)
  Tally {
    player_id,
    total: scores.sum(score => if score is :counted(earned) { earned } else { 0 }),
    firsts: by_player.count(places => places.get(player_id) is some(some(1))),
    scores,
  }
}

fn score_of(round: Ranking, places: Map<Text, Int?>, player_id: Str) -> RoundScore {
  if places.get(player_id) is some(place) { return :counted(points.for_place(place)) }
  if player_id == round.setter_id { :set } else { :no_shot }
}

// Drops each score that has `best` others ahead of it.
fn keep_best(all: [RoundScore], best: Int) -> List<RoundScore> {
  proved require best >= 0
  proved require every it in all { it is :set | :no_shot | :counted(0..=10) }
  claim result.size == all.size
  claim every i, it in all {
    result[i] == it or (it is :counted(earned) and result[i] == :dropped(earned))
  }

  claim are_the_best(result, best)

  scores: List<RoundScore> = List.filled_by(all.size, i => match all[i] {
    :counted(earned) if scores_ahead(all, i) >= best => :dropped(earned)
    else => all[i]
  })

  proof ranks_keep_the_best(all, scores, best)
  scores
}

// Of two equal scores, the earlier is ahead.
fn scores_ahead(scores: [RoundScore], round: Int) -> Int {
  own = worth(scores[round])
  scores.count(it => worth(it) > own) + scores[..round].count(it => worth(it) == own)
}

// A round with no shot is behind any score, even a 0.
fn worth(score: RoundScore) -> Int {
  if score is :counted(earned) | :dropped(earned) { earned } else { -1 }
}

// ## What the claims mean

spec fn has_fired(round: Ranking, player_id: Str) -> Bool {
  round.places.any(it => it.0 == player_id)
}

// Each score has what its round's ranking gives the player, and every first place is counted.
spec fn follows_from(tally: Tally, rounds: [Ranking]) -> Bool {
  tally.scores.size == rounds.size
    and tally.firsts == rounds.count(round => round.places.has((tally.player_id, 1)))
    and every i, round in rounds { is_true_score(tally.scores[i], round, tally.player_id) }
}

spec fn is_true_score(score: RoundScore, round: Ranking, player_id: Str) -> Bool {
  match score {
    :set => not has_fired(round, player_id) and player_id == round.setter_id
    :no_shot => not has_fired(round, player_id) and player_id != round.setter_id
    :counted(earned) | :dropped(earned) => any it in round.places {
      it.0 == player_id and earned == promised_points(it.1)
    }
  }
}

spec fn promised_points(place: Int?) -> Int {
  number = place else return 0
  if 1 <= number <= 7 { [10, 8, 6, 5, 4, 3, 2][number - 1] } else { 1 }
}

spec fn adds_up_the_best(tally: Tally, best: Int) -> Bool {
  are_the_best(tally.scores, best)
    and tally.total == tally.scores.sum(it => if it is :counted(earned) { earned } else { 0 })
}

// As many scores count as may, and none is dropped for a worse one or a later equal one.
spec fn are_the_best(scores: [RoundScore], best: Int) -> Bool {
  played = scores.count(it => it is :counted(_) | :dropped(_))
  scores.count(it => it is :counted(_)) == min(best, played) and every i, kept in scores {
    every j, other in scores {
      if (kept, other) is (:counted(more), :dropped(less)) {
        more > less or (more == less and i < j)
      }
    }
  }
}

// Playing every round can't earn more than `best` wins would, and no total is less than the
// player's best round.
spec fn is_fair_total(tally: Tally, best: Int) -> Bool {
  tally.total <= 10 * best and every score in tally.scores {
    if score is :counted(earned) | :dropped(earned) { earned <= tally.total }
  }
}

spec fn beats(a: Tally, b: Tally) -> Bool {
  a.total > b.total or (a.total == b.total and a.firsts > b.firsts)
}
