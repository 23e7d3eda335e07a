// The lemma by which privacy.stet covers a season's page.
part of standings

// An open puzzle's layouts make no difference to a season.
pub proof fn ignores_open_layouts(db: State, other: State, user: User, id: Str) {
  require identical(db.attempts, other.attempts), identical(db.names, other.names)
  require identical(db.puzzles, other.puzzles), identical(db.rounds, other.rounds)
  require every key: (Text, Text, Int) {
    if db.puzzles.row(key.0)?.is_closed == true {
      identical(db.shots.row(key), other.shots.row(key))
    }
  }

  claim true_rankings(db, user, id) == true_rankings(other, user, id)

  prove rounds_of(db, id) == rounds_of(other, id)
  prove every it in rounds_of(db, id) {
    if it.puzzle.is_closed {
      results.true_places(db, user, it.id) == results.true_places(other, user, it.id)
    }
  } by {
    if it.puzzle.is_closed { results.ignores_other_layouts(db, other, user, it.id) }
  }
}
