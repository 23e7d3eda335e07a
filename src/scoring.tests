import ./helpers/contests { written }

// A round in which those named take places 1, 2, 3 and so on. Those joined by "=" share a place,
// and a name that ends in "?" didn't solve it.
fn round(setter_id: Str, order: Str) -> Ranking {
  var places = List<(Text, Int?)>()
  for word in order.words() {
    place = places.size + 1
    for name in word.split('=') {
      places.push(if name.strip_suffix("?") is some(id) { (id, none) } else { (name, place) })
    }
  }

  Ranking { setter_id, places }
}

fn table_of(rounds: [Ranking], best: Int) -> List<Text> {
  placed_tallies(rounds, best).map(placed => {
    Tally { player_id, total, firsts, scores } = placed.tally
    Text("{placed.place} {player_id} {total} {firsts}: {written(scores)}")
  })
}

fn champions(rounds: [Ranking], best: Int) -> List<Text> {
  placed_tallies(rounds, best).filter(is_champion).map(placed => placed.tally.player_id)
}

test "nine solvers earn 10, 8, 6, 5, 4, 3, 2, 1 and 1" {
  table = placed_tallies([round("z", "a b c d e f g h i j?")], 1)
  expect table.map(placed => placed.tally.total) == [10, 8, 6, 5, 4, 3, 2, 1, 1, 0]
  expect table.map(placed => placed.place) == [1, 2, 3, 4, 5, 6, 7, 8, 8, 10]
}

test "a first place breaks a tie even if its round doesn't count" {
  rounds = [round("ann", "bo=cy"), round("ann", "bo")]
  expect table_of(rounds, 1) == ["1 bo 10 2: 10 (10)", "2 cy 10 1: 10 -"]
  expect champions(rounds, 1) == ["bo"] and champions(rounds[..1], 1) == ["bo", "cy"]
}

test "a round that was set or missed uses up none of the best, and a 0 does" {
  rounds = [round("bo", ""), round("ann", ""), round("ann", "bo?"), round("ann", "bo?")]
  expect table_of(rounds, 1) == ["1 bo 0 0: Set - 0 (0)"]
}

test "nobody is champion if nothing was solved" {
  expect champions([round("ann", "bo? cy?")], 2).is_empty() and placed_tallies([], 2).is_empty()
}

// ## A plain model, from the rules in NOTES.md

type Person = a | b | c | d | e
type Place = Int where 1 <= it <= 9
type Best = Int where 1 <= it <= 4
data DrawnRound { setter: Person, fired: List<(Person, Place?)> }

fn ranking_of(drawn: DrawnRound) -> Ranking {
  places = Person.all.filter(it => it != drawn.setter).filter_map(person => {
    (_, place) = try drawn.fired.first_where(it => it.0 == person)
    entry: (Text, Int?) = (person.name, place)
    entry
  })

  Ranking { setter_id: drawn.setter.name, places }
}

fn plain_tally(rounds: [Ranking], best: Int, player_id: Str) -> Tally? {
  var scores = List<RoundScore>(), played = List<(Int, Int)>(), firsts = 0, total = 0
  for i, it in rounds {
    scores.push(if it.setter_id == player_id { :set } else { :no_shot })
    (_, place) = it.places.first_where(entry => entry.0 == player_id) else continue
    earned = if place is some(n) { [10, 8, 6, 5, 4, 3, 2, 1, 1][n - 1] } else { 0 }
    played.push((i, earned))
    if place == 1 { firsts += 1 }
  }

  if played.is_empty() { return none }
  for taken, (i, earned) in played.sorted_by(it => (-it.1, it.0)) {
    scores[i] = if taken < best { :counted(earned) } else { :dropped(earned) }
    if taken < best { total += earned }
  }

  Tally { player_id, total, firsts, scores }
}

test "the table matches a plain model" (drawn: List<DrawnRound>, best: Best) {
  rounds = drawn.map(ranking_of)
  table = placed_tallies(rounds, best).sorted_by(placed => placed.place)
  expect table.map(placed => placed.tally).sorted_by(it => it.player_id[..])
    == Person.all.filter_map(person => plain_tally(rounds, best, person.name))
  for i, placed in table {
    if i == 0 {
      expect placed.place == 1
      continue
    }

    above = table[i - 1]
    theirs = (above.tally.total, above.tally.firsts)
    own = (placed.tally.total, placed.tally.firsts)
    expect theirs >= own and placed.place == if theirs == own { above.place } else { i + 1 }
  }
}
