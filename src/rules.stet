// The tests behind `State.rules`. Each compares the State before a change with the State after it.
import server/private_rows { Private }
import ../share/outcome
import ./state { Puzzle, State }

pub fn only_own_drafts(before: State, after: State, user_id: Str) -> Bool {
  after.drafts.all_changes(before.drafts, (key, _, draft) => {
    key.0 == user_id and (draft is none or draft?.owner == user_id)
  })
}

pub fn solved_by_setter(before: State, after: State, user_id: Str) -> Bool {
  after.puzzles.all_changes(before.puzzles, (id, old_puzzle, new_puzzle) => {
    if old_puzzle is not none { return true }
    puzzle = new_puzzle else return true
    stored = after.solutions.get(id) else return false
    solution = stored.read(private_rows.read_as(user_id)) else return false
    puzzle.setter_id == user_id and outcome.solves(puzzle.bench, solution.parts)
  })
}

pub fn puzzles_are_fixed(before: State, after: State) -> Bool {
  after.solutions.all_old_rows(before.solutions, _ => false)
    and after.puzzles.all_changes(before.puzzles, (_, old_puzzle, new_puzzle) => {
      was = old_puzzle else return true
      puzzle = new_puzzle else return false
      was == Puzzle { ..puzzle, closes_at: was.closes_at, is_closed: was.is_closed }
    })
}
