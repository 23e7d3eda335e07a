// Why dropping each score that has `best` others ahead of it leaves just the best ones.
part of scoring

spec fn is_map_of(places: Map<Text, Int?>, round: Ranking) -> Bool {
  (every it in round.places { places.get(it.0) == some(it.1) })
    and every player_id: Text { places.has(player_id) == has_fired(round, player_id) }
}

// `scores` has the scores of `all`, and counts those that have fewer than `best` ahead of them.
spec fn is_ranked(all: [RoundScore], scores: [RoundScore], best: Int) -> Bool {
  best >= 0 and scores.size == all.size and every i, it in scores {
    worth(it) == worth(all[i])
      and worth(it) <= 10
      and (it is :counted(_) | :dropped(_)) == (worth(it) >= 0)
      and (it is :counted(_)) == (worth(it) >= 0 and scores_ahead(all, i) < best)
  }
}

proof fn ranks_keep_the_best(all: [RoundScore], scores: [RoundScore], best: Int) {
  require is_ranked(all, scores, best)
  claim are_the_best(scores, best)

  counted_from(all, scores, best, 0)
  prove every i in 0..all.size {
    every j in 0..all.size {
      if worth(all[j]) > worth(all[i]) or (worth(all[j]) == worth(all[i]) and j <= i) {
        scores_ahead(all, j) <= scores_ahead(all, i)
      }
    }
  } by {
    ahead_has_fewer_ahead(all, j, i)
  }
}

proof fn ahead_has_fewer_ahead(all: [RoundScore], a: Int, b: Int) {
  require 0 <= a < all.size, 0 <= b < all.size
  claim if worth(all[a]) > worth(all[b]) or (worth(all[a]) == worth(all[b]) and a <= b) {
    scores_ahead(all, a) <= scores_ahead(all, b)
  }

  own = worth(all[a])
  count_join(all[..a], all[a..], it => worth(it) == own)
  prove all.count(it => worth(it) >= own)
    == all.count(it => worth(it) > own) + all.count(it => worth(it) == own)
  if a <= b { count_join(all[..a], all[a..b], it => worth(it) == own) }
}

// Going down from 10 points, each score counts until `best` of them do.
proof fn counted_from(all: [RoundScore], scores: [RoundScore], best: Int, least: Int) {
  require is_ranked(all, scores, best), 0 <= least <= 11
  claim scores.count(it => it is :counted(_) and worth(it) >= least)
    == min(best, all.count(it => worth(it) >= least))

  if least == 11 { return }
  counted_from(all, scores, best, least + 1)
  counted_equals(all, scores, best, least, all.size)
  prove all.count(it => worth(it) >= least)
    == all.count(it => worth(it) > least) + all.count(it => worth(it) == least)
  prove scores.count(it => it is :counted(_) and worth(it) >= least)
    == scores.count(it => it is :counted(_) and worth(it) >= least + 1)
      + scores.count(it => it is :counted(_) and worth(it) == least)
}

// Equal scores take, in order, the room that the higher ones have left.
proof fn counted_equals(all: [RoundScore], scores: [RoundScore], best: Int, earned: Int, end: Int) {
  spec room = max(best - all.count(it => worth(it) > earned), 0)

  require is_ranked(all, scores, best), earned >= 0, 0 <= end <= all.size

  claim scores[..end].count(it => it is :counted(_) and worth(it) == earned)
    == min(room, all[..end].count(it => worth(it) == earned))

  if end > 0 { counted_equals(all, scores, best, earned, end - 1) }
}

proof fn total_is_bounded(scores: [RoundScore], end: Int) {
  spec total = scores[..end].sum(score => if score is :counted(earned) { earned } else { 0 })

  require 0 <= end <= scores.size
  require every it in scores {
    if it is :counted(earned) { 0 <= earned <= 10 }
  }

  claim 0 <= total <= 10 * scores[..end].count(it => it is :counted(_))
  claim every it in scores[..end] {
    if it is :counted(earned) { earned <= total }
  }

  if end > 0 { total_is_bounded(scores, end - 1) }
}
