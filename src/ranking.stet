// Puts solvers in order, by fewest shots and then by fewest parts.

pub data Score { player_id: Text, shots: Int, parts: Int }
pub data Placing { place: Int, score: Score }

// Those who tie share a place, and the next places are skipped, as in 1, 2, 2, 4.
pub fn rank(scores: [Score]) -> List<Placing> {
  claim is_permutation(result.map(placing => placing.score), scores)
  claim every placing in result {
    placing.place == 1 + scores.count(other => beats(other, placing.score))
  }

  // Nobody is listed below someone whom they beat.
  claim every i in 0..result.size {
    every j in 0..i { not beats(result[i].score, result[j].score) }
  }

  claim every i in 0..result.size {
    every j in 0..i { result[j].place <= result[i].place }
  }

  scores.sorted_by(cost).map(score => Placing { place: place_among(scores, score), score })
}

pub fn place_among(scores: [Score], score: Score) -> Int {
  1 + scores.count(other => cost(other) < cost(score))
}

fn cost(score: Score) -> (Int, Int) { (score.shots, score.parts) }

pub spec fn beats(a: Score, b: Score) -> Bool {
  a.shots < b.shots or (a.shots == b.shots and a.parts < b.parts)
}
