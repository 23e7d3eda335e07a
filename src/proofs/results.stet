// The lemmas that carry `ranking.rank`'s claims over to a puzzle's results.
part of results

// A ranking of the solvers' true scores gives each solver their true entry.
proof fn solvers_are_listed(
  db: State,
  user: User,
  id: Str,
  scores: [Score],
  placings: [ranking.Placing],
  ranked: [Entry],
) {
  require are_true_scores(db, id, scores), is_permutation(placings.map(it => it.score), scores)
  require every it in placings {
    it.place == 1 + scores.count(other => ranking.beats(other, it.score))
  }

  require ranked.size == placings.size,
    every i, it in placings {
      exact(ranked[i])
        == ExactEntry { ..true_entry(db, user, id, it.score.player_id), place: it.place }
    }

  claim is_permutation(ranked.map(exact), true_entries(db, user, id, solvers_of(db, id)))

  in_order = placings.map(it => it.score)
  prove every it in placings { scores.has(it.score) }
  prove every it in placings {
    it.place == true_entry(db, user, id, it.score.player_id).place
  } by {
    place_is_true(db, user, id, scores, it.score)
  }

  prove ranked.map(exact) == in_order.map(it => true_entry(db, user, id, it.player_id))
  permutation_map(in_order, scores, it => true_entry(db, user, id, it.player_id))
  prove scores.map(it => true_entry(db, user, id, it.player_id))
    == true_entries(db, user, id, solvers_of(db, id))
}

proof fn place_is_true(db: State, user: User, id: Str, scores: [Score], score: Score) {
  require are_true_scores(db, id, scores), scores.has(score)
  claim true_entry(db, user, id, score.player_id).place
    == 1 + scores.count(other => ranking.beats(other, score))

  prove every it in scores { has_solved(db, id, it.player_id) }

  count_same(
    scores,
    other => ranking.beats(other, score),
    other => beats(db, id, other.player_id, score.player_id),
  )
  prove scores.count(other => beats(db, id, other.player_id, score.player_id))
    == scores.map(it => it.player_id).count(other => beats(db, id, other, score.player_id))
}

// Each player is either a solver or not.
proof fn everyone_is_listed(db: State, user: User, id: Str, ranked: [Entry], unranked: [Entry]) {
  spec others = players_of(db, id).filter(it => not has_solved(db, id, it))

  require is_permutation(ranked.map(exact), true_entries(db, user, id, solvers_of(db, id)))
  require unranked.map(exact) == true_entries(db, user, id, others)

  claim lists_everyone(db, user, id, ranked + unranked)

  (players, both) = (players_of(db, id), solvers_of(db, id) + others)
  permutation_partition(players, it => has_solved(db, id, it), it => not has_solved(db, id, it))
  permutation_map(both, players, it => true_entry(db, user, id, it))
  prove is_permutation((ranked + unranked).map(exact), true_entries(db, user, id, both))
}

spec fn solvers_of(db: State, id: Str) -> [Text] {
  players_of(db, id).filter(it => has_solved(db, id, it))
}

spec fn are_true_scores(db: State, id: Str, scores: [Score]) -> Bool {
  scores.map(it => it.player_id) == solvers_of(db, id) and every it in scores {
    it.shots == shots_fired(db, id, it.player_id)
      and it.parts == last_layout(db, id, it.player_id).size
  }
}

spec fn true_entries(db: State, user: User, id: Str, players: [Text]) -> [ExactEntry] {
  players.map(it => true_entry(db, user, id, it))
}

// A puzzle's entries depend on no other puzzle's layouts.
pub proof fn ignores_other_layouts(db: State, other: State, user: User, id: Str) {
  require identical(db.attempts, other.attempts), identical(db.names, other.names)
  require every player_id: Text {
    every number: Int {
      identical(db.shots.row((id, player_id, number)), other.shots.row((id, player_id, number)))
    }
  }

  claim listing(db, user, id) == listing(other, user, id)
  claim true_places(db, user, id) == true_places(other, user, id)

  prove players_of(db, id) == players_of(other, id)
  prove every player_id: Text {
    last_layout(db, id, player_id) == last_layout(other, id, player_id)
  }

  prove every player_id: Text {
    true_entry(db, user, id, player_id) == true_entry(other, user, id, player_id)
  }

  prove true_scores(db, id) == true_scores(other, id)
}

spec fn true_scores(db: State, id: Str) -> [Score] {
  solvers_of(db, id).map(it => Score {
    player_id: it,
    shots: shots_fired(db, id, it),
    parts: last_layout(db, id, it).size,
  })
}

spec fn listing(db: State, user: User, id: Str) -> [ExactEntry] {
  ranking.rank(true_scores(db, id))
      .map(it => ExactEntry { ..true_entry(db, user, id, it.score.player_id), place: it.place })
    + true_entries(db, user, id, players_of(db, id).filter(it => not has_solved(db, id, it)))
}
