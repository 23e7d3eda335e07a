// These tests break each rule in `State.rules` on purpose. The mutations never do, so nothing else
// would notice if a rule were weakened or removed.
import ../share/outcome { detour }
import ../share/sketch

fn solution() -> Layout { Layout { parts: sketch.read(detour).layout } }

fn puzzle_by(setter_id: Str) -> Puzzle {
  Puzzle {
    setter_id,
    title: "Detour",
    note: "",
    bench: sketch.read(detour).bench,
    closes_at: Moment.epoch() + 1h,
  }
}

fn closed_at(at: Duration) -> Puzzle {
  Puzzle { ..puzzle_by("ann"), closes_at: Moment.epoch() + at, is_closed: true }
}

fn taken_down() -> Puzzle { Puzzle { ..puzzle_by("ann"), is_taken_down: true } }

fn force_publish(edit db: State, id: Str, setter_id: Str, layout: Layout) {
  db.puzzles.put(id, puzzle_by(setter_id))
  db.solutions.put(id, Private(setter_id, layout))
}

fn force_shot(
  edit db: State,
  player_id: Str,
  number: Int,
  layout: Layout,
  is_solved: Bool = false,
) {
  db.shots.put(("p", player_id, number), Private(player_id, layout))
  db.attempts.put(("p", player_id), Attempt { shots: number, is_solved })
}

const miss = Layout { parts: [] }
const running = Season { title: "Spring", best: 2 }
const finished = Season { ..running, finished_at: Moment.epoch() }

// Returns whether the rules let `user_id` make this edit. Ann's puzzle "p" is open for an hour. Bo
// has missed it once, and Cy has solved it. Her puzzle "old" has closed, and "down" has been taken
// down. Cy and Di share a name. The season "spring" is running, and "winter" has finished.
fn is_allowed(user_id: Str, role: Int = 0, at: Duration = 0s, make_edit: fn(edit State)) -> Bool {
  var before = State {}
  for id in ["cy", "di"] { before.names.put(id, "Cy") }
  force_publish(edit before, "p", "ann", solution())
  before.puzzles.put("old", closed_at(1h))
  before.puzzles.put("down", taken_down())
  force_shot(edit before, "bo", 1, miss)
  force_shot(edit before, "cy", 1, solution(), is_solved: true)
  before.seasons.put("spring", running)
  before.seasons.put("winter", finished)
  var after = copy before, tx = saved_state.fake_tx(user_id, Moment.epoch() + at, role)
  make_edit(edit after)
  saved_state.run_rules(before, after, edit tx)
  tx.broken_rule is none  // It's an Error, whose text() is the rule's message, or else its name.
}

test "only staff can set someone else's name" {
  expect is_allowed("ann", current => current.names.put("ann", "Ann"))
  expect not is_allowed("bo", current => current.names.put("ann", "Ann"))
  expect is_allowed("bo", Role.staff.rank(), current => current.names.put("ann", "Ann"))
}

test "nobody gets a name that another account has" {
  (staff, admin) = (Role.staff.rank(), Role.admin.rank())
  expect not is_allowed("ann", db => db.names.put("ann", each(" c Y", "admin")))
  expect not is_allowed("bo", admin, db => db.names.put("ann", each("Cy", "Admin")))
  expect not is_allowed("bo", staff, db => for id in ["ed", "flo"] { db.names.put(id, "Ed") })
  expect not is_allowed("bo", staff, db => db.names.put("bo", "Admin"))
  expect is_allowed("bo", admin, db => db.names.put("bo", "Admin"))
  expect is_allowed("bo", staff, db => db.names.put("di", "cy"))
}

test "only its setter can change a draft" {
  draft = Draft { title: "Detour", note: "", setup: sketch.read(detour) }
  expect is_allowed("ann", db => db.drafts.put(("ann", "1"), Private("ann", draft)))
  expect not is_allowed("bo", db => db.drafts.put(("ann", "1"), Private(each("ann", "bo"), draft)))
}

test "nobody gets more than 50 drafts" {
  draft = Draft { title: "Detour", note: "", setup: sketch.read(detour) }
  for (count, is_fine) in [(50, true), (51, false)] {
    expect is_fine == is_allowed("ann", db => {
      for i in 0..count { db.drafts.put(("ann", "{i}"), Private("ann", draft)) }
    })
  }
}

test "a bench is published only if its setter's layout solves it" {
  expect is_allowed("bo", db => force_publish(edit db, "q", "bo", solution()))
  expect not is_allowed("bo", db => force_publish(edit db, "q", "ann", solution()))
  expect not is_allowed("bo", db => force_publish(edit db, "q", "bo", Layout { parts: [] }))
  expect not is_allowed("bo", db => db.puzzles.put("q", puzzle_by("bo")))
}

test "a published bench never changes" {
  var harder = puzzle_by("ann")
  harder.bench.goal = 3
  expect not is_allowed("ann", db => db.puzzles.put("p", harder))
  expect not is_allowed("ann", db => db.puzzles.remove("p"))
  expect not is_allowed("ann", db => db.solutions.put("p", Private("ann", Layout { parts: [] })))
}

test "a puzzle opens for one of the terms" {
  for (hours, is_closed, is_fine) in [
    (720, false, true), (721, false, false), (0, false, false), (1, true, false),
  ] {
    puzzle = Puzzle { ..puzzle_by("bo"), closes_at: Moment.epoch() + 1h * hours, is_closed }
    expect is_fine == is_allowed("bo", db => {
      force_publish(edit db, "q", "bo", solution())
      db.puzzles.put("q", puzzle)
    })
  }
}

test "a setter with 100 recent puzzles publishes no more" {
  (count, setter_id, closes_at, is_fine) = each(
    (99, "ann", 1h, true),
    (100, "ann", 1h, false),
    (100, "an", 1h, true),
    (100, "ann", 1ms - 24h, false),
    (100, "ann", 0s - 24h, true),
  )

  var before = State {}, tx = saved_state.fake_tx("ann", Moment.epoch(), 0)
  for i in 0..count {
    before.puzzles.put("{i}", Puzzle { ..closed_at(closes_at), setter_id })
  }

  var after = copy before
  force_publish(edit after, "q", "ann", solution())
  saved_state.run_rules(before, after, edit tx)
  expect (tx.broken_rule is none) == is_fine
}

test "a puzzle closes once, on time or by its setter" {
  expect is_allowed("ann", at: 5m, db => db.puzzles.put("p", closed_at(5m)))
  expect is_allowed("", at: 2h, db => db.puzzles.put("p", closed_at(1h)))
  expect not is_allowed(each("bo", ""), at: 5m, db => db.puzzles.put("p", closed_at(5m)))
  expect not is_allowed("ann", at: 1h, db => db.puzzles.put("old", puzzle_by("ann")))
  extended = Puzzle { ..closed_at(2h), is_closed: false }
  expect not is_allowed("ann", db => db.puzzles.put("p", extended))
}

test "only staff take a puzzle down, and it's never put back or fired at" {
  (staff, admin) = (Role.staff.rank(), Role.admin.rank())
  expect is_allowed("flo", each(staff, admin), db => db.puzzles.put("p", taken_down()))
  expect not is_allowed(each("ann", "bo", ""), db => db.puzzles.put("p", taken_down()))
  expect not is_allowed("flo", admin, db => db.puzzles.put("down", puzzle_by("ann")))
  expect not is_allowed("flo", admin, db => db.puzzles.put("p", Puzzle {
    ..taken_down(),
    title: "Gone",
  }))

  for (id, is_fine) in [("p", true), ("down", false)] {
    expect is_fine == is_allowed("di", db => {
      db.shots.put((id, "di", 1), Private("di", miss))
      db.attempts.put((id, "di"), Attempt { shots: 1 })
    })
  }
}

test "a shot is its player's own, in time and within the supply" {
  expect is_allowed("bo", db => force_shot(edit db, "bo", 2, miss))
  expect not is_allowed("di", db => force_shot(edit db, "bo", 2, miss))
  expect not is_allowed("ann", db => force_shot(edit db, "ann", 1, miss))
  expect not is_allowed("bo", at: 1h, db => force_shot(edit db, "bo", 2, miss))
  doubled = Layout { parts: solution().parts + solution().parts }
  expect not is_allowed("bo", db => force_shot(edit db, "bo", 2, doubled))
}

test "a shot is counted, and never changed or taken back" {
  expect not is_allowed(
    "bo",
    db => db.shots.put(("p", "bo", each(1, 2)), Private("bo", solution())),
  )
  expect not is_allowed("bo", db => db.shots.remove(("p", "bo", 1)))
  expect not is_allowed("bo", db => db.attempts.remove(("p", "bo")))
  expect not is_allowed("bo", db => force_shot(edit db, "bo", each(0, 3), miss))
}

test "a puzzle is solved just by a shot that solves it, and that's final" {
  expect is_allowed("bo", db => force_shot(edit db, "bo", 2, solution(), is_solved: true))
  expect not is_allowed("bo", db => force_shot(edit db, "bo", 2, solution()))
  expect not is_allowed("bo", db => force_shot(edit db, "bo", 2, miss, is_solved: true))
  expect not is_allowed("bo", db => db.attempts.put(("p", "bo"), Attempt {
    shots: 1,
    is_solved: true,
  }))

  expect not is_allowed("cy", db => force_shot(edit db, "cy", 2, miss))
}

fn may_staff(make_edit: fn(edit State)) -> Bool { is_allowed("sam", Role.staff.rank(), make_edit) }

test "only staff run a season" {
  changed = each(Season { ..running, title: "Easter" }, finished)
  expect may_staff(db => db.seasons.put("spring", changed))
  expect not is_allowed(each("ann", ""), db => db.seasons.put("spring", changed))
}

test "one season runs at a time" {
  for ends_spring in [true, false] {
    expect ends_spring == may_staff(db => {
      if ends_spring { db.seasons.put("spring", finished) }
      db.seasons.put("summer", running)
    })
  }
}

test "a season keeps its number of best rounds, and finishing it is final" {
  expect may_staff(db => db.seasons.put("winter", Season { ..finished, title: "Yule" }))
  expect not may_staff(db => db.seasons.put("spring", Season { ..running, best: 3 }))
  expect not may_staff(db => db.seasons.remove(each("spring", "winter")))
  expect not may_staff(db => {
    db.seasons.put("spring", finished)
    db.seasons.put("winter", running)
  })
}

fn force_round(edit db: State, id: Str, number: Int = 1, season_id: Str = "spring") {
  db.rounds.put(id, Round { season_id, number })
}

test "staff make a puzzle a round only while it's open and the season is running" {
  expect may_staff(db => force_round(edit db, "p"))
  expect not is_allowed("ann", db => force_round(edit db, "p"))
  expect not may_staff(db => force_round(edit db, each("old", "down", "none")))
  expect not may_staff(db => force_round(edit db, "p", season_id: each("winter", "none")))
  expect not is_allowed("sam", Role.staff.rank(), at: 1h, db => force_round(edit db, "p"))
  expect not is_allowed("ann", Role.staff.rank(), at: 5m, db => {
    force_round(edit db, "p")
    db.puzzles.put("p", closed_at(5m))
  })
}

// Returns whether the rules let Ann, who is staff, make this edit. Her open puzzles "1", "2" and so
// on are the rounds of "spring", and "p" and "q" aren't rounds.
fn is_allowed_with_rounds(count: Int, at: Duration = 0s, make_edit: fn(edit State)) -> Bool {
  var before = State {}, tx = saved_state.fake_tx("ann", Moment.epoch() + at, Role.staff.rank())
  before.seasons.put("spring", running)
  for id in ["p", "q"] { before.puzzles.put(id, puzzle_by("ann")) }
  for number in 1..=count {
    before.puzzles.put("{number}", puzzle_by("ann"))
    force_round(edit before, "{number}", number)
  }

  var after = copy before
  make_edit(edit after)
  saved_state.run_rules(before, after, edit tx)
  tx.broken_rule is none
}

test "a season's rounds are numbered from 1 to 30, and none is changed or removed" {
  expect is_allowed_with_rounds(29, db => force_round(edit db, "p", 30))
  expect not is_allowed_with_rounds(30, db => force_round(edit db, "p", 31))
  expect not is_allowed_with_rounds(2, db => force_round(edit db, "p", each(2, 4)))
  expect not is_allowed_with_rounds(2, db => for id in ["p", "q"] { force_round(edit db, id, 3) })
  expect not is_allowed_with_rounds(2, db => force_round(edit db, "1", 3))
  expect not is_allowed_with_rounds(2, db => db.rounds.remove("2"))
}

test "a round never closes early" {
  expect is_allowed_with_rounds(1, at: 1h, db => db.puzzles.put("1", closed_at(1h)))
  expect is_allowed_with_rounds(1, at: 5m, db => db.puzzles.put("p", closed_at(5m)))
  expect not is_allowed_with_rounds(1, at: 5m, db => db.puzzles.put("1", closed_at(5m)))
}

test "a season isn't finished while a round is open" {
  (round, is_fine) = each((closed_at(1h), true), (taken_down(), true), (puzzle_by("ann"), false))
  expect is_fine == is_allowed_with_rounds(1, at: 1h, db => {
    db.puzzles.put("1", round)
    db.seasons.put("spring", finished)
  })
}
