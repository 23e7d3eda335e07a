// Proves that no reply depends on someone else's private layout. Nothing calls this code. Each
// function makes a call twice, on data that differs only in a secret, and compares what comes back.
import server/backend { User }
import server/private_rows { Private }
import ./account
import ./drafts
import ./puzzles
import ./results
import ./shots
import ./state { Draft, Layout, State }

// A private row, and something else to put in it.
pub type Secret =
  | shot(puzzle_id: Text, player_id: Text, number: Int, other: Layout)
  | solution(puzzle_id: Text, other: Layout)
  | draft(setter_id: Text, id: Text, other: Draft)

// This doesn't ask access.stet, or a mistake there would change the rule along with the code.
fn is_hidden(db: State, user: User, secret: Secret) -> Bool {
  match secret {
    :shot(puzzle_id, player_id, number, _) => db.shots.get((puzzle_id, player_id, number))?.owner
        == player_id
      and player_id != user.id
      and db.puzzles.get(puzzle_id)?.is_closed == false
    :solution(puzzle_id, _) => db.solutions.get(puzzle_id) is some(stored)
      and stored.owner != user.id
      and db.puzzles.get(puzzle_id)?.is_closed == false
    :draft(setter_id, _, _) => setter_id != user.id
  }
}

fn with_other(take db: State, secret: Secret) -> State {
  match secret {
    :shot(puzzle_id, player_id, number, other) =>
      db.shots.put((puzzle_id, player_id, number), Private(player_id, other))
    :solution(puzzle_id, other) => if db.solutions.get(puzzle_id) is some(stored) {
      db.solutions.put(puzzle_id, Private(stored.owner, other))
    }
    :draft(setter_id, id, other) => db.drafts.put((setter_id, id), Private(setter_id, other))
  }

  db
}

// A refusal can give a secret away too, so it's compared like any other reply.
type Reply<T, E> = sent(T) | refused(E)

fn reply<T, E>(call: fn() -> T fails E) -> Reply<T, E> {
  :sent(call() catch failure { return :refused(failure) })
}

// Whether the user gets the same reply once the secret has changed, if it's hidden from them.
fn keeps<T, E>(
  db: State,
  user: User,
  secret: Secret,
  ask: fn(State) -> T fails E,
) -> ProofOnly<Bool> {
  if not is_hidden(db, user, secret) { return proof_only(true) }
  other = with_other(copy db, secret)
  (a, b) = (reply(() => ask(db)), reply(() => ask(other)))
  proof_only(identical(a, b))
}

// ## Queries
// There's a function for each one that takes the State. Add another with each new query.

pub fn from_my_name(db: State, user: User, secret: Secret) -> ProofOnly<Bool> fails nothing {
  claim result

  keeps(db, user, secret, it => account.my_name(user, it))
}

pub fn from_draft_list(db: State, user: User, secret: Secret) -> ProofOnly<Bool> fails nothing {
  claim result

  keeps(db, user, secret, it => drafts.list(user, it))
}

pub fn from_draft(db: State, user: User, secret: Secret, id: Text) -> ProofOnly<Bool>
    fails nothing {
  claim result

  keeps(db, user, secret, it => drafts.one(user, it, id))
}

pub fn from_open_puzzles(db: State, user: User, secret: Secret) -> ProofOnly<Bool> fails nothing {
  claim result

  keeps(db, user, secret, it => puzzles.open(user, it))
}

pub fn from_closed_puzzles(db: State, user: User, secret: Secret, cursor: Text?) -> ProofOnly<Bool>
    fails nothing {
  claim result

  keeps(db, user, secret, it => puzzles.closed(user, it, cursor))
}

pub fn from_puzzle(db: State, user: User, secret: Secret, id: Text) -> ProofOnly<Bool>
    fails nothing {
  claim result

  keeps(db, user, secret, it => puzzles.one(user, it, id))
}

pub fn from_my_shots(db: State, user: User, secret: Secret, id: Text) -> ProofOnly<Bool>
    fails nothing {
  claim result

  keeps(db, user, secret, it => shots.mine(user, it, id))
}

pub fn from_results(db: State, user: User, secret: Secret, id: Text) -> ProofOnly<Bool>
    fails nothing {
  claim result

  proof if is_hidden(db, user, secret) and db.puzzles.row(id)?.is_closed == true {
    results.ignores_other_layouts(db, with_other(db, secret), user, id)
  }

  keeps(db, user, secret, it => results.of(user, it, id))
}
