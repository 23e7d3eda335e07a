// Proves that no reply depends on someone else's private layout. Nothing calls this code. Each
// function makes a call twice, on data that differs only in a secret, and compares what comes back.
import calls { Edit, Seen }
import server/backend { Staff, Tx, User }
import server/private_rows { Private }
import ../share/outcome
import ../share/parts { Part }
import ../share/term { Term }
import ./account
import ./closing
import ./drafts { Design, Version }
import ./puzzles
import ./results
import ./seasons
import ./shots
import ./standings
import ./state { Draft, Layout, State }
import ./takedown

// A private row, and something else to put in it.
pub type Secret =
  | shot(puzzle_id: Text, player_id: Text, number: Int, other: Layout)
  | solution(puzzle_id: Text, other: Layout)
  | draft(setter_id: Text, id: Text, other: Draft)

// This doesn't ask access.stet, or a mistake there would change the rule along with the code.
fn is_hidden(db: State, user: User, secret: Secret) -> Bool {
  match secret {
    :shot(puzzle_id, player_id, number, _) => player_id != user.id
      and db.shots.get((puzzle_id, player_id, number))?.owner == player_id
      and db.puzzles.get(puzzle_id)?.is_closed == false
    :solution(puzzle_id, _) => db.solutions.get(puzzle_id) is some(stored)
      and stored.owner != user.id
      and db.puzzles.get(puzzle_id)?.is_closed == false
    :draft(setter_id, _, _) => setter_id != user.id
  }
}

fn with_other(original: State, secret: Secret) -> State {
  var db = copy original
  match secret {
    :shot(puzzle_id, player_id, number, other) =>
      db.shots.put((puzzle_id, player_id, number), Private(player_id, other))
    :solution(puzzle_id, other) => if db.solutions.get(puzzle_id) is some(stored) {
      db.solutions.put(puzzle_id, Private(stored.owner, other))
    }
    :draft(setter_id, id, other) => db.drafts.put((setter_id, id), Private(setter_id, other))
  }

  db
}

// A refusal can give a secret away too, so it's compared like any other reply.
type Reply<T, E> = sent(T) | refused(E)

fn reply<T, E>(call: fn() -> T fails E) -> Reply<T, E> {
  :sent(call() catch failure { return :refused(failure) })
}

// Whether the user gets the same reply once the secret has changed, if it's hidden from them.
fn keeps<T, E>(
  db: State,
  user: User,
  secret: Secret,
  ask: fn(State) -> T fails E,
) -> ProofOnly<Bool> {
  if not is_hidden(db, user, secret) { return proof_only(true) }
  other = with_other(db, secret)
  (a, b) = (reply(() => ask(db)), reply(() => ask(other)))
  proof_only(identical(a, b))
}

// ## Queries
// There's a function for each one that takes the State. Add another with each new query.

pub fn from_my_name(db: State, user: User, secret: Secret) -> ProofOnly<Bool> fails nothing {
  claim result

  keeps(db, user, secret, it => account.my_name(user, it))
}

pub fn from_draft_list(db: State, user: User, secret: Secret) -> ProofOnly<Bool> fails nothing {
  claim result

  keeps(db, user, secret, it => drafts.list(user, it))
}

pub fn from_draft(db: State, user: User, secret: Secret, id: Text) -> ProofOnly<Bool>
    fails nothing {
  claim result

  keeps(db, user, secret, it => drafts.one(user, it, id))
}

pub fn from_open_puzzles(db: State, user: User, secret: Secret, cursor: Text?) -> ProofOnly<Bool>
    fails nothing {
  claim result

  keeps(db, user, secret, it => puzzles.open(user, it, cursor))
}

pub fn from_closed_puzzles(db: State, user: User, secret: Secret, cursor: Text?) -> ProofOnly<Bool>
    fails nothing {
  claim result

  keeps(db, user, secret, it => puzzles.closed(user, it, cursor))
}

pub fn from_puzzle(db: State, user: User, secret: Secret, id: Text) -> ProofOnly<Bool>
    fails nothing {
  claim result

  keeps(db, user, secret, it => puzzles.one(user, it, id))
}

pub fn from_my_shots(db: State, user: User, secret: Secret, id: Text) -> ProofOnly<Bool>
    fails nothing {
  claim result

  keeps(db, user, secret, it => shots.mine(user, it, id))
}

pub fn from_results(db: State, user: User, secret: Secret, id: Text) -> ProofOnly<Bool>
    fails nothing {
  claim result

  proof if is_hidden(db, user, secret) and db.puzzles.row(id)?.is_closed == true {
    results.ignores_other_layouts(db, with_other(db, secret), user, id)
  }

  keeps(db, user, secret, it => results.of(user, it, id))
}

pub fn from_season(db: State, user: User, secret: Secret, id: Text) -> ProofOnly<Bool>
    fails nothing {
  claim result

  proof if is_hidden(db, user, secret) {
    standings.ignores_open_layouts(db, with_other(db, secret), user, id)
  }

  keeps(db, user, secret, it => standings.one(user, it, id))
}

pub fn from_current_season(db: State, user: User, secret: Secret) -> ProofOnly<Bool> fails nothing {
  claim result

  proof if is_hidden(db, user, secret) and standings.current_season(db) is some((id, _)) {
    standings.ignores_open_layouts(db, with_other(db, secret), user, id)
  }

  keeps(db, user, secret, it => standings.current(user, it))
}

pub fn from_finished_seasons(
  db: State,
  user: User,
  secret: Secret,
  cursor: Text?,
) -> ProofOnly<Bool> fails nothing {
  claim result

  keeps(db, user, secret, it => standings.finished(user, it, cursor))
}

// ## Mutations
// Each one for drafts, puzzles, shots and seasons has to give the same reply, and to leave the same
// data apart from the secret. So none can copy a secret to where a query would show it.

fn keeps_in_change<T, E>(
  db: State,
  user: User,
  tx: Tx,
  secret: Secret,
  change: fn(edit State, edit Tx) -> T fails E,
) -> ProofOnly<Bool> {
  if tx.user_id != user.id or not is_hidden(db, user, secret) { return proof_only(true) }
  (a, first) = run(db, tx, change)
  (b, second) = run(with_other(db, secret), tx, change)
  proof_only(identical(a, b) and differ_only_in(first, second, secret))
}

fn run<T, E>(
  db: State,
  tx: Tx,
  change: fn(edit State, edit Tx) -> T fails E,
) -> (Reply<T, E>, State) {
  var after = copy db, its_tx = copy tx

  // allow(lost-edit): nothing is saved in a proof.
  answer = reply(() => change(edit after, edit its_tx))
  (answer, after)
}

// Whether every row is the same in both, except perhaps the secret's.
spec fn differ_only_in(a: State, b: State, secret: Secret) -> Bool {
  // A new table won't compile until it's listed here.
  State {
    names,
    drafts: saved_drafts,
    puzzles: saved_puzzles,
    solutions,
    attempts,
    shots: saved_shots,
    seasons: saved_seasons,
    rounds,
  } = a

  have_same_rows = every id: Text {
    identical(names.row(id), b.names.row(id))
      and identical(saved_puzzles.row(id), b.puzzles.row(id))
      and identical(saved_seasons.row(id), b.seasons.row(id))
      and identical(rounds.row(id), b.rounds.row(id))
      and (identical(solutions.row(id), b.solutions.row(id))
        or (secret is :solution(at, _) and at == id))
  }

  have_same_pairs = every key: (Text, Text) {
    identical(attempts.row(key), b.attempts.row(key))
      and (identical(saved_drafts.row(key), b.drafts.row(key))
        or (secret is :draft(setter_id, id, _) and key == (setter_id, id)))
  }

  have_same_shots = every key: (Text, Text, Int) {
    identical(saved_shots.row(key), b.shots.row(key))
      or (secret is :shot(id, player_id, number, _) and key == (id, player_id, number))
  }

  have_same_rows and have_same_pairs and have_same_shots
}

pub fn from_firing(
  db: State,
  user: User,
  tx: Tx,
  secret: Secret,
  id: Text,
  layout: List<Part>,
) -> ProofOnly<Bool> fails nothing {
  claim result

  keeps_in_change(
    db,
    user,
    tx,
    secret,
    (it, its_tx) => shots.fire(user, edit it, edit its_tx, id, layout),
  )
}

pub fn from_closing(db: State, user: User, tx: Tx, secret: Secret, id: Text) -> ProofOnly<Bool>
    fails nothing {
  claim result

  keeps_in_change(
    db,
    user,
    tx,
    secret,
    (it, its_tx) => closing.close_early(user, edit it, edit its_tx, id),
  )
}

pub fn from_taking_down(
  db: State,
  staff: Staff,
  user: User,
  tx: Tx,
  secret: Secret,
  id: Text,
) -> ProofOnly<Bool> fails nothing {
  claim result

  keeps_in_change(db, user, tx, secret, (it, _) => takedown.take_down(staff, edit it, id))
}

pub fn from_publishing(
  db: State,
  user: User,
  tx: Tx,
  secret: Secret,
  id: Text,
  seen: Seen<Design>,
  term: Term,
) -> ProofOnly<Bool> fails nothing {
  claim result

  keeps_in_change(
    db,
    user,
    tx,
    secret,
    (it, its_tx) => puzzles.publish(user, edit it, edit its_tx, id, seen, term),
  )
}

pub fn from_creating(
  db: State,
  user: User,
  tx: Tx,
  secret: Secret,
  title: drafts.Title,
) -> ProofOnly<Bool> fails nothing {
  claim result

  keeps_in_change(db, user, tx, secret, (it, its_tx) => drafts.create(edit it, edit its_tx, title))
}

pub fn from_keeping(
  db: State,
  user: User,
  tx: Tx,
  secret: Secret,
  design: Design,
) -> ProofOnly<Bool> fails nothing {
  claim result

  keeps_in_change(
    db,
    user,
    tx,
    secret,
    (it, its_tx) => drafts.keep(user, edit it, edit its_tx, design),
  )
}

pub fn from_copying(db: State, user: User, tx: Tx, secret: Secret, id: Text) -> ProofOnly<Bool>
    fails nothing {
  claim result

  keeps_in_change(
    db,
    user,
    tx,
    secret,
    (it, its_tx) => drafts.copy_puzzle(user, edit it, edit its_tx, id),
  )
}

pub fn from_saving(
  db: State,
  user: User,
  tx: Tx,
  secret: Secret,
  id: Text,
  seen: Seen<Version>,
  version: Version,
) -> ProofOnly<Bool> fails nothing {
  claim result

  keeps_in_change(
    db,
    user,
    tx,
    secret,
    (it, its_tx) => drafts.save(user, edit it, edit its_tx, id, seen, version),
  )
}

pub fn from_deleting(
  db: State,
  user: User,
  tx: Tx,
  secret: Secret,
  id: Text,
  seen: Seen<Version>,
) -> ProofOnly<Bool> fails nothing {
  claim result

  keeps_in_change(
    db,
    user,
    tx,
    secret,
    (it, its_tx) => drafts.delete(user, edit it, edit its_tx, id, seen),
  )
}

pub fn from_starting(
  db: State,
  staff: Staff,
  user: User,
  tx: Tx,
  secret: Secret,
  title: seasons.Title,
  best: seasons.BestCount,
) -> ProofOnly<Bool> fails nothing {
  claim result

  keeps_in_change(
    db,
    user,
    tx,
    secret,
    (it, its_tx) => seasons.start(staff, edit it, edit its_tx, title, best),
  )
}

pub fn from_retitling(
  db: State,
  staff: Staff,
  user: User,
  tx: Tx,
  secret: Secret,
  id: Text,
  change: Edit<seasons.Title>,
) -> ProofOnly<Bool> fails nothing {
  claim result

  keeps_in_change(db, user, tx, secret, (it, _) => seasons.retitle(staff, edit it, id, change))
}

pub fn from_finishing(
  db: State,
  staff: Staff,
  user: User,
  tx: Tx,
  secret: Secret,
  id: Text,
) -> ProofOnly<Bool> fails nothing {
  claim result

  keeps_in_change(
    db,
    user,
    tx,
    secret,
    (it, its_tx) => seasons.finish(staff, edit it, edit its_tx, id),
  )
}

pub fn from_adding_a_round(
  db: State,
  staff: Staff,
  user: User,
  tx: Tx,
  secret: Secret,
  season_id: Text,
  id: Text,
) -> ProofOnly<Bool> fails nothing {
  claim result

  keeps_in_change(
    db,
    user,
    tx,
    secret,
    (it, its_tx) => seasons.add_round(staff, edit it, edit its_tx, season_id, id),
  )
}

// ## The owner's own changes
// A layout is saved in its private row, and leaves no trace elsewhere.

// Two misses leave the same data, and so do two solutions.
pub fn a_shot_leaves_no_hint(
  db: State,
  user: User,
  tx: Tx,
  id: Text,
  one: List<Part>,
  other: List<Part>,
) -> ProofOnly<Bool> fails nothing {
  claim result

  puzzle = db.puzzles.get(id) else return proof_only(true)
  if outcome.solves(puzzle.bench, one) != outcome.solves(puzzle.bench, other) {
    return proof_only(true)
  }

  (a, first) = run(db, tx, (it, its_tx) => shots.fire(user, edit it, edit its_tx, id, one))
  (b, second) = run(db, tx, (it, its_tx) => shots.fire(user, edit it, edit its_tx, id, other))
  if a is :refused(_) or b is :refused(_) { return proof_only(true) }
  secret =
    Secret.shot(id, tx.user_id, db.attempt(id, tx.user_id).shots + 1, Layout { parts: other })
  proof_only(differ_only_in(first, second, secret))
}

pub fn saving_leaves_no_hint(
  db: State,
  user: User,
  tx: Tx,
  id: Text,
  seen: Seen<Version>,
  version: Version,
) -> ProofOnly<Bool> fails nothing {
  claim result

  (_, after) =
    run(db, tx, (it, its_tx) => drafts.save(user, edit it, edit its_tx, id, seen, version))
  Design { title, note, setup } = version.design
  saved = Draft { title, note, setup, stamp: version.stamp }
  proof_only(differ_only_in(db, after, :draft(tx.user_id, id, saved)))
}

// Two drafts that differ only in their layouts make the same puzzle.
pub fn publishing_leaves_no_hint(
  db: State,
  user: User,
  tx: Tx,
  id: Text,
  one: Draft,
  other: Draft,
  term: Term,
) -> ProofOnly<Bool> fails nothing {
  claim result

  are_alike =
    one.title == other.title and one.note == other.note and one.setup.bench == other.setup.bench
  if tx.user_id != user.id or not are_alike { return proof_only(true) }
  (a, first) = run(
    with_other(db, :draft(user.id, id, one)),
    tx,
    (it, its_tx) => puzzles.publish(user, edit it, edit its_tx, id, Seen.of(Design.of(one)), term),
  )
  (b, second) = run(
    with_other(db, :draft(user.id, id, other)),
    tx,
    (it, its_tx) => puzzles.publish(
      user,
      edit it,
      edit its_tx,
      id,
      Seen.of(Design.of(other)),
      term,
    ),
  )
  (:sent(puzzle_id), :sent(_)) = (a, b) else return proof_only(true)
  proof_only(
    differ_only_in(first, second, :solution(puzzle_id, Layout { parts: other.setup.layout }))
  )
}
